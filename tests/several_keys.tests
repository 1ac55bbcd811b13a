// Examples of indexes in which a record has a list of keys.

import multiindex { Collection, Conflict, Grouped, Id, MultiGrouped, MultiUnique, Range, Unique }
import multiindex { Change, TwoParts, ascending, descending }
import ./helpers { ids, ignoring_case }

fn keyed<R: Owned>(range: Range<R, Text>) -> Text {
  range.with_keys().map(((key, row)) => "{key} {row.id}").join(", ")
}

fn by_key<R: Owned, K: Owned + Shown>(range: Range<R, K>) -> Text {
  range.groups().map(((key, rows)) => "{key} {ids(rows)}").join(", ")
}

data Article { tags: List<Text>, title: Text = "", day: Int = 0 }

data ArticleIndexes {
  tag: MultiGrouped<Article, Text>,
  latest: MultiGrouped<Article, (Text, Int), TwoParts<Text, Int>>,
  day: Grouped<Article, Int>,
}

type Articles = Collection<Article, ArticleIndexes>

fn tags_of(article: Article) -> List<Text> { article.tags }
fn dated_tags(article: Article) -> List<(Text, Int)> { article.tags.map(tag => (tag, article.day)) }
fn day_of(article: Article) -> Int { article.day }

fn no_articles() -> Articles {
  Articles.new(ArticleIndexes {
    tag: MultiGrouped.new(tags_of, ignoring_case),
    latest: MultiGrouped.compound(dated_tags, TwoParts(ignoring_case, descending)),
    day: Grouped.new(day_of, ascending),
  })
}

fn four_articles() -> Articles {
  var articles = no_articles()
  lists: List<List<Text>> = [["tea", "Jam"], ["jam", "JAM", "oat"], [], ["TEA"]]
  for at, tags in lists {
    expect articles.insert(Article { tags }) == Id<Article>(at + 1)
  }

  articles
}

test "an index has a row for each different tag of each article" {
  articles = four_articles()
  all = articles.by.tag.rows()
  expect articles.size() == 4 and all.size() == 5
  expect keyed(all) == "Jam 1, jam 2, oat 2, tea 1, TEA 4"
  expect ids(articles.by.tag.group("JAM")) == [1, 2] and ids(all.after("jam")) == [2, 1, 4]
  expect Articles.new(articles.by).by.tag.rows().is_empty()
}

test "each tag comes once, as its first row spells it" {
  articles = four_articles()
  var rows = articles.by.tag.rows()
  expect by_key(rows) == "Jam [1, 2], oat [2], tea [1, 4]"
  expect by_key(rows.reversed()) == "TEA [4, 1], oat [2], jam [2, 1]"
  _ = rows.next()
  expect by_key(rows) == "jam [2], oat [2], tea [1, 4]"
}

test "an edit adds the tags that are gained, frees those that are lost, and renews the rest" {
  var articles = four_articles()
  articles.replace(Id(2), Article { tags: ["Tea", "JAM", "jam"] })
  expect keyed(articles.by.tag.rows()) == "Jam 1, JAM 2, tea 1, Tea 2, TEA 4"
  expect by_key(articles.by.tag.rows()) == "Jam [1, 2], tea [1, 2, 4]"

  articles.update(Id(1), article => article.title = "new")
  expect articles.by.tag.rows().map(row => row.record.title) == ["new", "", "new", "", ""]

  _ = articles.remove(Id(1))
  articles.update(Id(2), article => article.tags.clear())
  expect keyed(articles.by.tag.rows()) == "TEA 4"
}

test "a prefix finds a tag's articles, latest first" {
  var articles = no_articles()
  _ = articles.insert(Article { tags: ["tea", "jam"], day: 5 })
  _ = articles.insert(Article { tags: ["tea"], day: 9 })
  _ = articles.insert(Article { tags: ["oat", "tea"], day: 5 })

  tea = articles.by.latest.rows().with_prefix("tea")
  expect ids(tea) == [2, 1, 3]
  expect tea.groups().map(((key, rows)) => "{key.0} {key.1} {ids(rows)}")
    == ["tea 9 [2]", "tea 5 [1, 3]"]
  expect by_key(articles.by.day.rows()) == "5 [1, 3], 9 [2]"
  expect tea.with_prefix("jam").groups().count() == 0
}

data Account { addresses: List<Text>, is_active: Bool = true }
data AccountIndexes { address: MultiUnique<Account, Text> }
type Accounts = Collection<Account, AccountIndexes>

fn active_addresses(account: Account) -> List<Text> {
  if account.is_active { account.addresses } else { [] }
}

fn two_accounts() -> Accounts {
  var accounts =
    Accounts.new(AccountIndexes { address: MultiUnique.new(active_addresses, ignoring_case) })
  expect accounts.insert(Account { addresses: ["a@x", "b@x", "A@X"] }) == Id<Account>(1)
  expect accounts.insert(Account { addresses: ["c@x"] }) == Id<Account>(2)
  accounts
}

fn give(id: Int, take addresses: List<Text>) -> Change<Account> {
  :replace(Id(id), Account { addresses })
}

// Checks that an edit is refused, and that the conflict names these records and this index.
fn expect_edit_to_clash<E: Shown>(records: Str, index: Str, attempt: fn() fails E) {
  attempt() catch problem {
    expect "{problem}" == "{records} would share a key in the index {index}"
    return
  }

  panic("the edit was accepted")
}

test "any of an account's addresses finds it, and no other account can take one" {
  var accounts = two_accounts()
  expect accounts.by.address.rows().size() == 3
    and accounts.by.address.get("B@X")?.id == Id<Account>(1)
  expect Accounts.new(accounts.by).by.address.rows().is_empty()

  expect_edit_to_clash("record 1 and a new record", "address", () => {
    _ = accounts.insert(Account { addresses: ["d@x", "B@x"] })
  })

  expect accounts.by.address.get("d@x") is none

  expect accounts.insert(Account { addresses: ["e@x", "c@x"], is_active: false }) == Id<Account>(3)
  expect_edit_to_clash("record 2 and record 3", "address", () => {
    accounts.update(Id(3), account => account.is_active = true)
  })

  expect accounts.by.address.get("e@x") is none
}

test "an address can pass between two accounts in a batch" {
  var accounts = two_accounts()
  _ = accounts.insert(Account { addresses: ["e@x", "c@x"], is_active: false })

  expect_edit_to_clash("record 1 and record 2", "address", () => {
    accounts.replace(Id(2), Account { addresses: ["c@x", "b@x"] })
  })

  _ = accounts.apply([give(2, ["c@x", "b@x"]), give(1, ["a@x"])])
  expect accounts.by.address.get("b@x")?.id == Id<Account>(2)

  expect_edit_to_clash("record 2 and record 1", "address", () => {
    _ = accounts.apply([give(2, ["b@x", "z@x"]), give(1, ["a@x", "Z@x"])])
  })

  expect accounts.by.address.get("c@x")?.id == Id<Account>(2)

  _ = accounts.apply([give(3, ["e@x", "c@x"]), :remove(Id(2))])
  expect keyed(accounts.by.address.rows()) == "a@x 1, c@x 3, e@x 3"
}

test "the clash that's named doesn't depend on the order of the list" {
  var accounts = two_accounts(), addresses: List<Text> = ["b@x", "c@x"]
  if each(false, true) { addresses.reverse() }
  expect_edit_to_clash("record 1 and a new record", "address", () => {
    _ = accounts.insert(Account { addresses })
  })
}

data Booking { code: Text, room: Int, nights: List<Int> }

data BookingIndexes {
  code: Unique<Booking, Text>,
  night: MultiUnique<Booking, (Int, Int), TwoParts<Int, Int>>,
}

fn code_of(booking: Booking) -> Text { booking.code }

fn room_nights(booking: Booking) -> List<(Int, Int)> {
  booking.nights.map(night => (booking.room, night))
}

test "a booking holds its room for each of its nights" {
  var bookings = Collection<Booking, BookingIndexes>.new(BookingIndexes {
    code: Unique.new(code_of, ascending),
    night: MultiUnique.compound(room_nights, TwoParts(ascending, ascending)),
  })

  first = bookings.insert(Booking { code: "A", room: 7, nights: [1, 2, 3] })
  _ = bookings.insert(Booking { code: "B", room: 7, nights: [4, 5] })
  expect_edit_to_clash("record 2 and record 1", "night", () => {
    bookings.update(first, booking => booking.nights = [2, 3, 4])
  })

  bookings.update(first, booking => booking.nights = [0, 1, 2])
  expect bookings.by.night.get((7, 3)) is none
  room = bookings.by.night.rows().with_prefix(7)
  expect ids(room) == [1, 1, 1, 2, 2]
  expect room.with_keys().map(((key, _)) => key.1) == [0, 1, 2, 4, 5]

  expect_edit_to_clash("record 1 and a new record", "code", () => {
    _ = bookings.insert(Booking { code: "A", room: 7, nights: [5] })
  })
}
