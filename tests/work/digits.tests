// Each length of prefix, whichever parts of the key vary, for test/work.py to measure.

import multiindex { Collection, FourParts, Grouped, ThreeParts, TwoParts, ascending }
import ../helpers { itself }

type Digits = (Int, Int, Int, Int)

data DigitIndexes {
  two: Grouped<Digits, (Int, Int), TwoParts<Int, Int>>,
  three: Grouped<Digits, (Int, Int, Int), ThreeParts<Int, Int, Int>>,
  four: Grouped<Digits, Digits, FourParts<Int, Int, Int, Int>>,
}

type Numbers = Collection<Digits, DigitIndexes>

fn first_two(digits: Digits) -> (Int, Int) { (digits.0, digits.1) }
fn first_three(digits: Digits) -> (Int, Int, Int) { (digits.0, digits.1, digits.2) }

// How many values a part takes. It grows so that squaring the collection about squares each range
// that a later part is sought in, as test/work.py supposes, and doesn't far more than square it.
fn values_at(size: Size) -> Int { size.isqrt().isqrt() }

// Each of the four bits of `varied` says whether that part takes every value, or is always 1.
fn counted(size: Size, varied: Int) -> Numbers {
  var numbers = Numbers.new(DigitIndexes {
    two: Grouped.compound(first_two, TwoParts(ascending, ascending)),
    three: Grouped.compound(first_three, ThreeParts(ascending, ascending, ascending)),
    four: Grouped.compound(itself, FourParts(ascending, ascending, ascending, ascending)),
  })

  values = values_at(size)
  for n in 0..size {
    digits =
      [0, 1, 2, 3].map(at => if (varied >> at) % 2 == 1 { n / values.pow(at) % values } else { 1 })
    _ = numbers.insert((digits[0], digits[1], digits[2], digits[3])) catch _ {
      panic("no index is unique")
    }
  }

  numbers
}

type Prefix = one_of_two | one_of_three | two_of_three | one_of_four | two_of_four | three_of_four

fn count_ones(numbers: Numbers, prefix: Prefix) {
  (two, three, four) = (numbers.by.two.rows(), numbers.by.three.rows(), numbers.by.four.rows())
  count = match prefix {
    :one_of_two => two.with_prefix(1).size()
    :one_of_three => three.with_prefix(1).size()
    :two_of_three => three.with_prefix_of_two(1, 1).size()
    :one_of_four => four.with_prefix(1).size()
    :two_of_four => four.with_prefix_of_two(1, 1).size()
    :three_of_four => four.with_prefix_of_three(1, 1, 1).size()
  }

  // The matches grow with the collection, so visiting them would show.
  expect count >= numbers.size() / values_at(numbers.size()).pow(3)
}

test "each prefix that's measured finds its share of the rows" {
  count_ones(counted(81, each(0..16)), each(Prefix.all))
}
