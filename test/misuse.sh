#!/bin/sh
# Checks that the compiler refuses the mistakes that would put an index out of step, or make a
# lookup differ from a scan.
set -u
mkdir -p tmp

# Checks a small program that has this line in its main.
check() {
  cat > tmp/misuse.stet <<PROGRAM
import multiindex { Collection, MultiGrouped, MultiUnique, ThreeParts, TwoParts, Unique, ascending }

data Piece { square: Int }
data Indexes { square: Unique<Piece, Int> }
data OtherIndexes { size: Unique<Text, Int> }

type File = (Text, Int)
data FileIndexes {
  whole: Unique<File, File>,
  two: Unique<File, File, TwoParts<Text, Int>>,
  three: Unique<File, (Text, Int, Int), ThreeParts<Text, Int, Int>>,
}

fn square_of(piece: Piece) -> Int { piece.square }
fn any_square(_piece: Piece) -> Int { Random.below(64) }
fn any_order(_a: Int, _b: Int) -> Bool { Random.below(2) == 0 }
fn size_of(name: Text) -> Int { name.size }
fn indexes() -> Indexes { Indexes { square: Unique.new(square_of, ascending) } }
fn itself(file: File) -> File { file }
fn with_size(file: File) -> (Text, Int, Int) { (file.0, file.1, file.0.size) }
fn share_of(piece: Piece) -> F64 { 1.0 / F64(piece.square) }
fn version_first(a: File, b: File) -> Bool { (a.1, a.0) < (b.1, b.0) }

data Note { tags: List<Text> }
data NoteIndexes { tag: MultiGrouped<Note, Text> }

fn tags_of(note: Note) -> List<Text> { note.tags }
fn tag_sizes(note: Note) -> List<Int> { note.tags.map(tag => tag.size) }
fn any_tags(_note: Note) -> List<Text> { ["{Random.below(9)}"] }

fn main() {
  tagged = NoteIndexes { tag: MultiGrouped.new(tags_of, ascending) }
  files = Collection<File, FileIndexes>.new(FileIndexes {
    whole: Unique.new(itself, version_first),
    two: Unique.compound(itself, TwoParts(ascending, ascending)),
    three: Unique.compound(with_size, ThreeParts(ascending, ascending, ascending)),
  })

  var board = Collection<Piece, Indexes>.new(indexes())
  _ = board.insert(Piece { square: 1 })
  $1
}
PROGRAM
  stet check tmp/misuse.stet > tmp/misuse.txt 2>&1
}

fail() {
  echo "$1"
  cat tmp/misuse.txt
  exit 1
}

# Takes the code of the error, and the line that should cause it.
expect_refusal() {
  if check "$2" || ! grep -q "error: $1:" tmp/misuse.txt; then fail "No $1 error for: $2"; fi
}

check '_ = (board.by.square.get(1), files.by.two.rows().with_prefix("a"))' ||
  fail "The program without a mistake was refused."

expect_refusal effect-not-allowed '_ = Indexes { square: Unique.new(any_square, ascending) }'
expect_refusal effect-not-allowed '_ = Indexes { square: Unique.new(square_of, any_order) }'
expect_refusal type-mismatch '_ = board.by.square.get("e4")'
expect_refusal unmet-trait \
  '_ = Collection<Piece, OtherIndexes>.new(OtherIndexes { size: Unique.new(size_of, ascending) })'
expect_refusal unmet-trait '_ = Unique<Piece, F64>.new(share_of, ascending)'
expect_refusal private-field 'board.by = indexes()'
expect_refusal immutable 'if edit board.by.square.get(1) is some(row) { row.record.square = 2 }'
expect_refusal borrow-conflict 'for row in board.rows() { _ = board.remove(row.id) }'

# A search finds what a scan would only if the matches are consecutive. So a prefix has to be values
# of the first parts, in an index that's known to compare those first.
expect_refusal type-mismatch '_ = files.by.two.rows().with_prefix(key => ("a", key.1))'
expect_refusal type-mismatch \
  '_ = files.by.two.rows().with_prefix(key => (key.0.replace(".png", ".txt"), key.1))'
expect_refusal type-mismatch '_ = files.by.two.rows().with_prefix(7)'
expect_refusal type-mismatch '_ = files.by.three.rows().with_prefix_of_two("a", "b")'
expect_refusal unmet-trait '_ = files.by.two.rows().with_prefix_of_two("a", 1)'
expect_refusal unmet-trait '_ = files.by.three.rows().with_prefix_of_three("a", 1, 1)'
expect_refusal unmet-trait '_ = files.by.whole.rows().with_prefix(key => ("a", key.1))'
expect_refusal unmet-trait '_ = files.by.whole.rows().with_prefix("a")'
expect_refusal unmet-trait '_ = FileIndexes { ..files.by, two: Unique.new(itself, version_first) }'

check '_ = tagged.tag.group("tea")' || fail "A lookup by one tag was refused."
expect_refusal type-mismatch '_ = NoteIndexes { tag: MultiGrouped.new(tag_sizes, ascending) }'
expect_refusal effect-not-allowed '_ = NoteIndexes { tag: MultiGrouped.new(any_tags, ascending) }'
expect_refusal effect-not-allowed '_ = MultiUnique<Note, Text>.new(any_tags, ascending)'
expect_refusal type-mismatch '_ = tagged.tag.group(tags_of(Note { tags: ["tea"] }))'

rm tmp/misuse.stet tmp/misuse.txt
