// The rules for keys that are floats as a user would state them, proved for a sample collection.
// This isn't a pub module, so users can't import it.

import ./multiindex { Change, Collection, Grouped, Id, Range, Row, Unique }
import ./multiindex { ascending_float, descending_float }

pub data Reading { depth: F64, heat: F32 }

// Each size of float has each ordering.
pub data Indexes {
  shallowest: Unique<Reading, F64>,
  deepest: Grouped<Reading, F64>,
  coldest: Grouped<Reading, F32>,
  hottest: Grouped<Reading, F32>,
}

pub type Readings = Collection<Reading, Indexes>

fn depth_of(reading: Reading) -> F64 { reading.depth }
fn heat_of(reading: Reading) -> F32 { reading.heat }

fn indexes() -> Indexes {
  Indexes {
    shallowest: Unique.new(depth_of, ascending_float),
    deepest: Grouped.new(depth_of, descending_float),
    coldest: Grouped.new(heat_of, ascending_float),
    hottest: Grouped.new(heat_of, descending_float),
  }
}

spec fn are_sound(readings: Readings) -> Bool {
  readings.is_valid() and readings.has_indexes_like(indexes())
}

// This can only be proved if every ordering is consistent, whatever its keys are.
pub fn no_readings() -> Readings {
  claim are_sound(result)

  Readings.new(indexes())
}

pub fn edit_readings(edit readings: Readings, changes: [Change<Reading>]) {
  claim if are_sound(old readings) { are_sound(readings) }

  _ = readings.apply(changes)
}

// `==` already has 0.0 equal to -0.0.
spec fn ties<F: Number>(a: F, b: F) -> Bool { a == b or (a != a and b != b) }

// Every comparison with a NaN is false, and it counts as the highest value.
spec fn is_at_least<F: Number>(a: F, b: F) -> Bool { a >= b or a != a }

pub fn find_by_depth(readings: Readings, depth: F64) -> read Row<Reading>? {
  claim if are_sound(readings) {
    every id: Id<Reading> {
      (result?.id == id) == (readings.record_of(id) is some(reading) and ties(reading.depth, depth))
    }
  }

  readings.by.shallowest.get(depth)
}

pub fn at_heat(readings: Readings, heat: F32) -> Range<Reading, F32> {
  claim if are_sound(readings) {
    every id: Id<Reading> {
      result.includes(id) == (readings.record_of(id) is some(reading) and ties(reading.heat, heat))
    }
  }

  readings.by.hottest.group(heat)
}

pub fn as_hot_as(readings: Readings, heat: F32) -> Range<Reading, F32> {
  claim if are_sound(readings) {
    every id: Id<Reading> {
      result.includes(id)
        == (readings.record_of(id) is some(reading) and is_at_least(reading.heat, heat))
    }
  }

  readings.by.coldest.rows().at_or_after(heat)
}

pub fn as_deep_as(readings: Readings, depth: F64) -> Range<Reading, F64> {
  claim if are_sound(readings) {
    every id: Id<Reading> {
      result.includes(id)
        == (readings.record_of(id) is some(reading) and is_at_least(reading.depth, depth))
    }
  }

  readings.by.deepest.rows().at_or_before(depth)
}
