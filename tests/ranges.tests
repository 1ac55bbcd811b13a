import multiindex { Collection, Grouped, Id, Range, ascending, descending }

data Book { title: Text, year: Int, borrower: Text? = none }
data Indexes { year: Grouped<Book, Int>, newest: Grouped<Book, Int>, borrower: Grouped<Book, Text> }
type Library = Collection<Book, Indexes>

fn year_of(book: Book) -> Int { book.year }
fn borrower_of(book: Book) -> Text? { book.borrower }

fn library() -> Library {
  var books = Library.new(Indexes {
    year: Grouped.new(year_of, ascending),
    newest: Grouped.new(year_of, descending),
    borrower: Grouped.partial(borrower_of, ascending),
  })

  for (title, year) in [("d", 1990), ("b", 1980), ("a", 1970), ("c", 1980), ("e", 2000)] {
    _ = books.insert(Book { title, year })
  }

  books
}

fn titles<K: Owned>(range: Range<Book, K>) -> Text { range.map(row => row.record.title).join("") }

test "a group has every record with its key, in the order of insertion" {
  books = library()
  expect titles(books.by.year.group(1980)) == "bc" and books.by.year.group(1980).size() == 2
  expect titles(books.by.newest.group(1980)) == "bc"
  expect books.by.year.group(each(Int.min_value(), 1985, Int.max_value())).is_empty()
}

test "a record moves between groups, and in and out of a partial index" {
  var books = library()
  expect books.by.borrower.rows().is_empty()

  id = (try books.by.year.rows().first()).id
  books.replace(id, Book { title: "A", year: 1980, borrower: "ann" })
  expect titles(books.by.year.group(1980)) == "bAc" and books.by.year.group(1970).is_empty()
  expect titles(books.by.borrower.group("ann")) == "A"

  books.replace(id, Book { title: "a", year: 1980 })
  expect titles(books.by.year.group(1980)) == "bac" and books.by.borrower.rows().is_empty()
}

test "each bound includes or leaves out its key" {
  books = library()
  all = books.by.year.rows()
  expect titles(all.at_or_after(1980)) == "bcde" and titles(all.after(1980)) == "de"
  expect titles(all.at_or_before(1980)) == "abc" and titles(all.before(1980)) == "a"
  expect titles(all.after(1975).before(1995)) == "bcd"
}

test "a bound never widens a range, and bounds that cross leave nothing" {
  books = library()
  all = books.by.year.rows()
  expect titles(all.after(1980).after(1900)) == "de"
    and titles(all.before(1980).before(2100)) == "a"
  expect titles(all.after(1990).before(1980)) == "" and titles(all.before(1980).after(1990)) == ""
}

test "bounds go by the index's ordering, even in a reversed range" {
  books = library()
  expect titles(books.by.newest.rows().after(1990)) == "bca"
  expect titles(books.by.year.rows().reversed().before(1990)) == "cba"
}

test "a range that's partly read can still be measured, narrowed and reversed" {
  books = library()
  var rest = books.by.year.rows()
  expect rest.next()?.record.title == "a" and rest.size() == 4
  expect titles(rest.reversed()) == "edcb" and titles(rest.before(1990)) == "bc"
  expect titles(rest) == "bcde"
}

test "all the rows can be paged through by id" {
  books = library()
  expect titles(books.rows().after(Id(3))) == "ce"
}

test "each row's key can be read with it, in a loop or by position" {
  books = library()
  keyed = books.by.year.rows().before(1990).reversed().with_keys()
  var lines = List<Text>()
  for (year, row) in keyed { lines.push("{year} {row.record.title}") }
  expect lines == ["1980 c", "1980 b", "1970 a"]

  (year, row) = try keyed.get(1)
  expect year == 1980 and row.record.title == "b"
  expect keyed.get(each(Int.min_value(), -1, 3, Int.max_value())) is none
  expect books.rows().with_keys().all(((id, by_id)) => id == by_id.id)
}

test "a range can be gone through key by key" {
  books = library()
  var lines = List<Text>()
  for (year, rows) in books.by.newest.rows().after(2000).groups() {
    lines.push("{year} {titles(rows)}")
  }

  expect lines == ["1990 d", "1980 bc", "1970 a"]
  expect books.by.borrower.rows().groups().count() == 0
  expect books.rows().after(Id(3)).groups().map(((id, rows)) => "{id} {titles(rows)}")
    == ["4 c", "5 e"]
}
