// Finds the rows that match a prefix, and notices if what was given isn't one.
//
// A search only works if the matches are consecutive, and they aren't if `fill_in` skips a part
// that the ordering compares earlier. Both functions are the user's, so this learns what they do by
// trying them on keys that it makes from a few of the rows.

part of multiindex

// Lets `with_prefix` reach a key's parts. Every type that can be copied meets this by itself. The
// parts of a tuple or a `data` record are numbered from 0, going into nested ones. A refined or
// distinct type has the parts of the one beneath it, and any other type is one part.
pub trait KeyParts: Owned + Copy reads, builds {
  internal part_count() -> Int uses nothing

  // Returns a copy that has one of its parts from another key, or none if that would break a rule
  // of its type.
  internal with_part_of(self, other: Self, number: Int) -> Self? uses nothing
}

every record of KeyParts is KeyParts {
  fn part_count() -> Int {
    var count = 0
    for _part<F> in Self { count += F.part_count() }
    count
  }

  fn with_part_of(self, other: Self, number: Int) -> Self? {
    var end = 0
    Self {
      for part<F> => {
        start = end
        end += F.part_count()
        if start <= number < end {
          try self[part].with_part_of(other[part], number - start)
        } else {
          self[part]
        }
      }
    } catch _ {
      none
    }
  }
}

every wrapper of KeyParts is KeyParts {
  fn part_count() -> Int {
    var count = 0
    for _part<F> in Self { count += F.part_count() }
    count
  }

  fn with_part_of(self, other: Self, number: Int) -> Self? {
    Self { for part => try self[part].with_part_of(other[part], number) } catch _ { none }
  }
}

every other type is KeyParts {
  fn part_count() -> Int { 1 }
  fn with_part_of(self, other: Self, _number: Int) -> Self? { other }
}

// What `fill_in` does to a part. That's unknown if only one value of the part was there to try. A
// part is suspect if it's filled in after one that's kept, and the key's type doesn't allow the
// keys that would show which of them is compared first.
type Treatment = filled | kept | unknown | suspect

// Returns where the matches start and end, or none if `fill_in` turns out not to be a prefix.
fn SortedRows.find_prefix<R, K: KeyParts, P>(self, fill_in: pure fn(K) -> K) -> (Size, Size)? {
  claim if @is_valid() and @is_prefix(fill_in) {
    result is some((start, end)) and every at, entry in @items() {
      (start <= at < end) == @is_same_key(entry.key, fill_in(entry.key))
    }
  }

  low = @entries.partition_point(entry => @precedes(entry.key, fill_in(entry.key)))
  high = @entries.partition_point(entry => not @precedes(fill_in(entry.key), entry.key))

  var samples = List<K>()
  for at in [0, low - 1, low, high - 1, high, @entries.size - 1] {
    if 0 <= at < @entries.size { samples.push(@entries.at(at).key) }
  }

  (start, end) = match doubt_after(try @treatments(samples, fill_in)) {
    :nothing => return (low, high)
    :rows_found => (low, high)
    :all_rows => (0, @entries.size)
  }

  for at in start..end {
    if @matches(@entries.at(at).key, fill_in) != (low <= at < high) { return none }
  }

  (low, high)
}

fn SortedRows.matches(self, key: K, fill_in: pure fn(K) -> K) -> Bool {
  @is_same_key(key, fill_in(key))
}

// Returns how each part is treated, or none if some key that doesn't match sorts between two that
// do. If a part that's kept is compared before one that's filled in, changing the filled one gives
// such a key.
fn SortedRows.treatments<R, K: KeyParts, P>(
  self,
  samples: [K],
  fill_in: pure fn(K) -> K,
) -> List<Treatment>? {
  claim if @has_lawful_ordering() and @is_prefix(fill_in) { result is not none }

  var least = fill_in(samples.first() else return []), greatest = copy least
  for sample in samples[1..] {
    invariant any key: K { identical(least, fill_in(key)) }
    invariant any key: K { identical(greatest, fill_in(key)) }

    key = fill_in(sample)
    if @precedes(key, least) { least = key } else if @precedes(greatest, key) { greatest = key }
  }

  if samples.any(sample => @is_stray(sample, least, greatest, fill_in)) { return none }

  var treatments = List<Treatment>()
  for number in 0..K.part_count() {
    other = samples.first_where(key => @differ_in(number, least, key)) else {
      treatments.push(:unknown)
      continue
    }

    low = least.with_part_of(other, number)
    high = greatest.with_part_of(other, number)
    if [low, high].any(mixed => mixed is some(key) and @is_stray(key, least, greatest, fill_in)) {
      return none
    }

    treatments.push(
      if samples.any(key => @differ_in(number, least, fill_in(key))) {
        :kept
      } else if (low is none or high is none) and treatments.has(:kept) {
        :suspect
      } else {
        :filled
      }
    )
  }

  treatments
}

// If one key can't take the other's part, that part can't be what it has already.
fn SortedRows.differ_in<R, K: KeyParts, P>(self, number: Int, a: K, b: K) -> Bool {
  not @is_same_key(a, a.with_part_of(b, number) else return true)
}

fn SortedRows.is_stray(self, key: K, least: K, greatest: K, fill_in: pure fn(K) -> K) -> Bool {
  @precedes(least, key) and @precedes(key, greatest) and not @matches(key, fill_in)
}

// The rows that the search may have got wrong, and that have to be tried one by one.
type Doubt = nothing | rows_found | all_rows

// This takes the ordering to compare the parts from left to right. So the samples include the
// lowest and highest value of the first part, and if they agree on it then every row does.
fn doubt_after(treatments: [Treatment]) -> Doubt {
  // If a key is all one part, the samples can't show which pieces of it are filled in.
  if treatments.size == 1 or treatments.has(:suspect) { return :all_rows }

  first_known = treatments.find_where(treatment => treatment is not :unknown) else return :nothing
  for at in first_known + 1..treatments.size {
    if treatments[at] is not :unknown { continue }

    // If this part is kept, there may be matches that have other values of it.
    if treatments[at..].has(:filled) { return :all_rows }

    // If it's filled in, it comes after one that may be kept.
    if treatments[at - 1] is not :filled { return :rows_found }
  }

  :nothing
}
