import multiindex { Collection, Conflict, Grouped, Range, Unique, ascending, descending, pairwise }
import sim
import tasks

data Player { name: Text, team: Text, shirt: Int, goals: Int }

data Indexes {
  shirt: Unique<Player, (Text, Int)>,
  scorers: Grouped<Player, (Text, Int)>,
  roster: Unique<Player, (Text, Int, Text)>,
}

type League = Collection<Player, Indexes>

fn team_and_shirt(player: Player) -> (Text, Int) { (player.team, player.shirt) }
fn team_and_goals(player: Player) -> (Text, Int) { (player.team, player.goals) }
fn roster_key(player: Player) -> (Text, Int, Text) { (player.team, player.goals, player.name) }
fn ignoring_case(a: Text, b: Text) -> Bool { a.lower_ascii() < b.lower_ascii() }

fn league() -> League {
  var players = League.new(Indexes {
    shirt: Unique.new(team_and_shirt, ascending),
    scorers: Grouped.new(team_and_goals, pairwise(_, _, ignoring_case, descending)),
    roster: Unique.new(roster_key, descending),
  })

  _ = players.insert(Player { name: "a", team: "red", shirt: 9, goals: 2 })
  _ = players.insert(Player { name: "b", team: "blue", shirt: 9, goals: 7 })
  _ = players.insert(Player { name: "c", team: "red", shirt: 1, goals: Int.max_value() })
  _ = players.insert(Player { name: "d", team: "red", shirt: 4, goals: 2 })
  _ = players.insert(Player { name: "e", team: "white", shirt: 4, goals: 0 })
  players
}

fn names<K: Owned>(range: Range<Player, K>) -> Text { range.map(row => row.record.name).join("") }

test "a compound key clashes only if all of its parts do" {
  var players = league()
  expect players.by.shirt.get(("blue", 9))?.record.name == "b"
  _ = players.insert(Player { name: "f", team: "blue", shirt: 1, goals: 0 })

  rival = Player { name: "g", team: "red", shirt: 1, goals: 0 }
  expect players.insert(rival) fails Conflict { index: "shirt", .. }
}

test "each part of a key can have its own ordering" {
  expect names(league().by.scorers.rows()) == "bcade"
}

test "a prefix matches by the index's ordering, and can be narrowed further" {
  players = league()
  red = players.by.scorers.rows().with_prefix(key => ("RED", key.1))
  expect names(red) == "cad" and names(red.after(("red", 5))) == "ad"
  expect names(players.by.shirt.rows().with_prefix(key => ("red", key.1))) == "cda"

  absent = each("", "green", "z")
  expect players.by.shirt.rows().with_prefix(key => (absent, key.1)).is_empty()
}

test "a prefix keeps the bounds and the direction of its range" {
  players = league()
  shirts = players.by.shirt.rows()
  expect names(shirts.after(("red", 1)).with_prefix(key => ("red", key.1))) == "da"
  expect names(shirts.before(("red", 9)).with_prefix(key => ("red", key.1))) == "cd"
  expect names(shirts.before(("red", 9)).with_prefix(key => ("white", key.1))) == ""
  expect names(shirts.reversed().with_prefix(key => ("red", key.1))) == "adc"
}

test "a prefix can have several parts" {
  players = league()
  expect names(players.by.roster.rows().with_prefix(key => ("red", 2, key.2))) == "da"
}

test "filling in a later part panics, in place of giving wrong rows" {
  sim.allow_panics(1)
  expect tasks.isolated(() => {
    players = league()
    players.by.shirt.rows().with_prefix(key => (key.0, 9)).size()
  }) fails tasks.StopReport { .. }
}

data ByShirt { shirt: Unique<Player, (Text, Int)> }

fn number_first(a: (Text, Int), b: (Text, Int)) -> Bool { (a.1, a.0) < (b.1, b.0) }

test "a later part is a prefix if the ordering compares it first" {
  var players =
    Collection<Player, ByShirt>.new(ByShirt { shirt: Unique.new(team_and_shirt, number_first) })

  source = league()
  for row in source.rows() { _ = players.insert(row.record) }
  expect names(players.by.shirt.rows().with_prefix(key => (key.0, 9))) == "ba"
}

data Shift { worker: Int, day: Int }

Shift is Ordered

data ByShift { shift: Unique<Shift, Shift> }

fn itself(shift: Shift) -> Shift { shift }

test "filling in a record's later field panics, even if only one row doesn't have it" {
  sim.allow_panics(1)
  expect tasks.isolated(() => {
    var shifts = Collection<Shift, ByShift>.new(ByShift { shift: Unique.new(itself, ascending) })
    for worker in 0..40 {
      _ = shifts.insert(Shift { worker, day: if worker == 7 { 4 } else { 3 } })
    }

    shifts.by.shift.rows().with_prefix(shift => Shift { ..shift, day: 3 }).size()
  }) fails tasks.StopReport { .. }
}
