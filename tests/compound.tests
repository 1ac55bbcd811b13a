// Examples of keys that have several parts. Those of their prefixes are in prefixes.tests.

import multiindex { Collection, Conflict, Grouped, Range, TwoParts, Unique }
import multiindex { ascending, descending, pairwise }
import ./helpers { ignoring_case }

data Player { name: Text, team: Text, shirt: Int, goals: Int }

data Indexes {
  shirt: Unique<Player, (Text, Int), TwoParts<Text, Int>>,
  scorers: Grouped<Player, (Text, Int), TwoParts<Text, Int>>,
}

type League = Collection<Player, Indexes>

fn team_and_shirt(player: Player) -> (Text, Int) { (player.team, player.shirt) }
fn team_and_goals(player: Player) -> (Text, Int) { (player.team, player.goals) }

fn league() -> League {
  var players = League.new(Indexes {
    shirt: Unique.compound(team_and_shirt, TwoParts(ascending, ascending)),
    scorers: Grouped.compound(team_and_goals, TwoParts(ignoring_case, descending)),
  })

  _ = players.insert(Player { name: "a", team: "red", shirt: 9, goals: 2 })
  _ = players.insert(Player { name: "b", team: "blue", shirt: 9, goals: 7 })
  _ = players.insert(Player { name: "c", team: "red", shirt: 1, goals: Int.max_value() })
  _ = players.insert(Player { name: "d", team: "red", shirt: 4, goals: 2 })
  _ = players.insert(Player { name: "e", team: "white", shirt: 4, goals: 0 })
  players
}

fn names<K: Owned, P: Owned>(range: Range<Player, K, P>) -> Text {
  range.map(row => row.record.name).join("")
}

test "a compound key clashes only if all of its parts do" {
  var players = league()
  expect players.by.shirt.get(("blue", 9))?.record.name == "b"
  _ = players.insert(Player { name: "f", team: "blue", shirt: 1, goals: 0 })

  rival = Player { name: "g", team: "red", shirt: 1, goals: 0 }
  expect players.insert(rival) fails Conflict { index: "shirt", .. }
}

test "each part of a key can have its own ordering" {
  expect names(league().by.scorers.rows()) == "bcade"
}

data ByShirt { shirt: Unique<Player, (Text, Int)> }

test "`pairwise` orders a whole key by each of its two parts" {
  var players = Collection<Player, ByShirt>.new(ByShirt {
    shirt: Unique.new(team_and_shirt, pairwise(_, _, ignoring_case, descending)),
  })

  source = league()
  for row in source.rows() { _ = players.insert(row.record) }
  expect names(players.by.shirt.rows()) == "badce"
  expect names(players.by.shirt.rows().after(("RED", 9)).before(("RED", 1))) == "d"
}
