import multiindex {
  Change, Claimant, Collection, Conflict, Grouped, Id, Missing, Unique, ascending,
}
import ./helpers { itself }

data Piece { owner: Text, square: Int }
data Indexes { owner: Grouped<Piece, Text>, square: Unique<Piece, Int> }
type Board = Collection<Piece, Indexes>
data OffTheBoard {}

fn owner_of(piece: Piece) -> Text { piece.owner }
fn square_of(piece: Piece) -> Int { piece.square }
fn white(square: Int) -> Piece { Piece { owner: "white", square } }
fn black(square: Int) -> Piece { Piece { owner: "black", square } }

const king = Id<Piece>(1)
const rook = Id<Piece>(2)

fn board() -> Board {
  var pieces = Board.new(Indexes {
    owner: Grouped.new(owner_of, ascending),
    square: Unique.new(square_of, ascending),
  })

  _ = pieces.apply([:insert(white(1)), :insert(black(2))]) catch _ { panic("these don't clash") }
  pieces
}

fn by_square(pieces: Board) -> List<Piece> { pieces.by.square.rows().map(row => row.record) }

test "two records can swap a unique key" {
  var pieces = board()
  _ = pieces.apply([:replace(king, white(2)), :replace(rook, black(1))])
  expect pieces.by.square.get(1)?.id == rook and pieces.by.square.get(2)?.id == king
}

test "a key can be taken before its holder is removed" {
  var pieces = board()
  inserted = pieces.apply([:insert(white(2)), :insert(white(0)), :remove(rook)])
  expect inserted.map(id => pieces.get(id)?.square) == [some(2), some(0)]
  expect by_square(pieces) == [white(0), white(1), white(2)]
  expect pieces.by.owner.group("black").is_empty()
}

test "only a record's last change counts" {
  var pieces = board()
  _ = pieces.apply([:replace(king, white(2)), :replace(king, white(3))])
  expect by_square(pieces) == [black(2), white(3)]
}

test "a record that's edited but keeps its key still holds it" {
  var pieces = board()
  expect pieces.apply([:replace(rook, white(2)), :replace(king, white(2))]) fails Conflict {
    first: Claimant { id: some(2), .. },
    second: Claimant { id: some(1), .. },
    ..,
  }
}

test "two new records can clash with each other" {
  var pieces = board()
  expect pieces.apply([:insert(white(5)), :insert(white(6)), :insert(black(5))]) fails Conflict {
    index: "square",
    first: Claimant { id: none, record: Piece { owner: "white", square: 5 } },
    second: Claimant { id: none, record: Piece { owner: "black", square: 5 } },
  }

  expect by_square(pieces) == by_square(board())
  expect pieces.insert(white(5)) == Id<Piece>(3)
}

test "a change to a record that's gone refuses the whole batch" {
  var pieces = board()
  last: Change<Piece> = each(:remove(rook), :replace(rook, black(4)), :remove(Id(9)))
  expect pieces.apply([:replace(king, white(3)), :remove(rook), last]) fails Missing { .. }
  expect by_square(pieces) == by_square(board())
}

test "an empty batch does nothing" {
  var pieces = board()
  expect pieces.apply([]).is_empty() and by_square(pieces) == by_square(board())
}

fn advance(edit piece: Piece, squares: Int) {
  piece.square += squares
  if piece.square > 8 { fail OffTheBoard {} }
}

test "an update is kept only if its closure and the indexes accept it" {
  var pieces = board()
  expect pieces.update(king, piece => advance(edit piece, 1)) fails Conflict { .. }
  expect pieces.update(king, piece => advance(edit piece, 8)) fails OffTheBoard {}
  expect pieces.update(Id(9), piece => advance(edit piece, 2)) fails Missing { .. }
  expect by_square(pieces) == by_square(board())

  pieces.update(king, piece => advance(edit piece, 2))
  expect by_square(pieces) == [black(2), white(3)]
}

data ByNumber { number: Unique<Int, Int> }

// Returns a collection whose record 1 is 10.
fn just_ten() -> Collection<Int, ByNumber> {
  var numbers = Collection<Int, ByNumber>.new(ByNumber { number: Unique.new(itself, ascending) })
  expect numbers.insert(10) == Id<Int>(1)
  numbers
}

test "a batch can change a record that it has inserted" {
  var numbers = just_ten()
  expect numbers.apply([:insert(20), :replace(Id(2), 10)]) fails Conflict(conflict)
    and "{conflict}" == "record 1 and a new record would share a key in the index number"
  expect numbers.apply([:insert(10), :remove(Id(9))]) fails Missing(missing)
    and "{missing}" == "there is no record 9"

  expect numbers.apply([:insert(10), :remove(Id(2))]) == [Id<Int>(2)] and numbers.size() == 1
  expect numbers.insert(20) == Id<Int>(3)
}
