// Compares a collection whose indexes have several keys with a plain list. The model finds ties by
// its own arithmetic, and not by the indexes' ordering.

import multiindex { Change, Claimant, Collection, Conflict, Id, Missing, Range, Row }
import multiindex { MultiGrouped, MultiUnique }
import random
import ./helpers { by_halves }

// The keys are few, and 0 ties with 1, 2 with 3 and so on.
type Small = Int where 0 <= it < 16

data Item { codes: List<Small>, tags: List<Small> }
data Indexes { tag: MultiGrouped<Item, Int>, code: MultiUnique<Item, Int> }
type Items = Collection<Item, Indexes>

fn codes_of(item: Item) -> List<Int> { item.codes.map(code => Int(code)) }
fn tags_of(item: Item) -> List<Int> { item.tags.map(tag => Int(tag)) }

// Id n is at position n - 1, and a removed record leaves none there.
type Model = List<Item?>

// Makes the changes with no regard for the indexes. It stops at an id that isn't there, and returns
// it.
fn make_changes(edit model: Model, changes: [Change<Item>]) -> Id<Item>? {
  for change in changes {
    match change {
      :insert(item) => model.push(item)
      :replace(id, _) | :remove(id) if model.get(Int(id) - 1) is not some(some(_)) => return id
      :replace(id, item) => model[Int(id) - 1] = item
      :remove(id) => model[Int(id) - 1] = none
    }
  }

  none
}

// Returns each two records that share a code, both ways round. Those after the first `known` are
// new, and have no id.
fn clashes_in(model: Model, known: Size) -> List<Conflict<Item>> {
  var claimants = List<Claimant<Item>>(), clashes = List<Conflict<Item>>()
  for at, slot in model {
    record = slot else continue
    claimants.push(Claimant { id: if at < known { Id<Item>(at + 1) } else { none }, record })
  }

  for i, first in claimants {
    for j, second in claimants {
      if i != j and first.record.codes.any(a => second.record.codes.any(b => a / 2 == b / 2)) {
        clashes.push(Conflict { index: "code", first, second })
      }
    }
  }

  clashes
}

data Line { key: Int, row: Row<Item> }

// Returns what an index should have for the keys 2 * half and 2 * half + 1.
fn scan(model: Model, half: Int, keys_of: fn(Item) -> List<Small>) -> List<Line> {
  var lines = List<Line>()
  for at, slot in model {
    if slot is some(record) and keys_of(record).first_where(key => key / 2 == half) is some(key) {
      lines.push(Line { key, row: Row { id: Id(at + 1), record } })
    }
  }

  lines
}

fn lines_of(range: Range<Item, Int>) -> List<Line> {
  range.with_keys().map(((key, row)) => Line { key, row })
}

fn expect_rows_and_keys(items: Items, model: Model) {
  expect items.rows().map(row => row.record) == model.filter_map(slot => slot)
  for at, slot in model { expect items.get(Id(at + 1)) == slot }

  var codes = List<Line>(), tags = List<Line>()
  for half in 0..8 {
    holders = scan(model, half, item => item.codes)
    tagged = scan(model, half, item => item.tags)
    expect items.by.code.get(2 * half) == holders.first()?.row
    expect lines_of(items.by.tag.group(2 * half + 1)) == tagged
    codes += holders
    tags += tagged
  }

  expect lines_of(items.by.code.rows()) == codes and lines_of(items.by.tag.rows()) == tags
}

// Makes a lone change through its own method, and any others as a batch.
fn send(edit items: Items, changes: [Change<Item>]) -> List<Id<Item>> {
  match changes {
    [:insert(item)] => return [items.insert(item)]
    [:replace(id, item)] => items.replace(id, item)
    [:remove(id)] => if items.remove(id) is none { fail Missing { id } }
    else => return items.apply(changes)
  }

  []
}

type Outcome = accepted | missing | clash

fn apply_to_both(edit items: Items, edit model: Model, changes: [Change<Item>]) -> Outcome {
  var next = copy model
  if make_changes(edit next, changes) is some(id) {
    expect send(edit items, changes) fails Missing(missing) and missing.id == id
    return :missing
  }

  clashes = clashes_in(next, model.size)
  if not clashes.is_empty() {
    expect send(edit items, changes) fails Conflict(conflict) and clashes.has(conflict)
    return :clash
  }

  expect send(edit items, changes)
    == List.filled_by(next.size - model.size, n => Id<Item>(model.size + n + 1))
  model = next
  :accepted
}

// A Small here picks one of the stored records, or if it's 0, the id that the next insert gets.
type Step = insert(Item) | replace(Small, Item) | remove(Small)

fn pick(model: Model, choice: Small) -> Id<Item> {
  stored = List.filled_by(model.size, at => at).filter(at => model[at] is not none)
  Id(1 + if choice == 0 or stored.is_empty() { model.size } else { stored[choice % stored.size] })
}

fn change_for(model: Model, step: Step) -> Change<Item> {
  match step {
    :insert(item) => :insert(item)
    :replace(choice, item) => :replace(pick(model, choice), item)
    :remove(choice) => :remove(pick(model, choice))
  }
}

fn run(batches: [List<Step>]) -> List<Outcome> {
  var model = Model(), outcomes = List<Outcome>()
  var items = Items.new(Indexes {
    tag: MultiGrouped.new(tags_of, by_halves),
    code: MultiUnique.new(codes_of, by_halves),
  })

  for steps in batches {
    changes = steps.map(step => change_for(model, step))
    outcomes.push(apply_to_both(edit items, edit model, changes))
    expect_rows_and_keys(items, model)
  }

  outcomes
}

test "single edits with several keys agree with a list" (steps: List<Step>) {
  _ = run(steps.map(step => [step].list()))
}

test "batches with several keys agree with a list" (batches: List<List<Step>>) { _ = run(batches) }

fn random_step(edit rng: random.Rng) -> Step {
  item = Item {
    codes: List<Small>.filled_by(rng.below(4), _ => rng.below(16)),
    tags: List<Small>.filled_by(rng.below(6), _ => rng.below(16)),
  }

  match rng.below(5) {
    0 | 1 => :insert(item)
    2 | 3 => :replace(rng.below(16), item)
    else => :remove(rng.below(16))
  }
}

// Generated lists are often long enough to clash, so this keeps them short.
test "a long run with several keys, which has every outcome often, agrees with a list" {
  var rng = random.new(each(1, 2, 3))
  batches = List.filled_by(400, _ => List.filled_by(1 + rng.below(3), _ => random_step(edit rng)))
  outcomes = run(batches)
  for outcome in Outcome.all { expect outcomes.count(other => other == outcome) >= 20 }
}
