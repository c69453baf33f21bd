// Keeps one representative reading for each direction that the field has come from.

import vectors { vec3 }

import ./magnetic { Vector }
import ./tilt { Tilt }

// Each face of a cube is cut into 4 by 4 cells, which are about 22 degrees wide.
pub const direction_count = 96

pub type Direction = Int where 0 <= it < direction_count

// The tangent of 22.5 degrees, so that a face's cells take equal angles.
const cell_edge = 0.4142

// After this many reads, a reading gives way to any new one from its direction.
const stale_age = 50

pub fn direction_of(vector: Vector) -> Direction {
  axis = vector.dominant_axis()
  (depth, across, along) = match axis {
    0 => (vector.x, vector.y, vector.z)
    1 => (vector.y, vector.z, vector.x)
    else => (vector.z, vector.x, vector.y)
  }

  edge = depth.abs() * cell_edge
  face = axis * 2 + Int(depth < 0.0)
  face * 16 + quarter(across, edge) * 4 + quarter(along, edge)
}

fn quarter(position: F64, edge: F64) -> Int {
  Int(position > -edge) + Int(position > 0.0) + Int(position > edge)
}

pub type DirectionSet { words: [u64; 2] = [0, 0] }
  claim ones_in(@words) == directions_in(@words)

pub fn DirectionSet.new() -> DirectionSet {
  claim every direction: Direction { not result.has(direction) }

  DirectionSet {}
}

pub spec fn DirectionSet.has(self, direction: Int) -> Bool { has_bit(@words, direction) }

// Returns whether the direction is new.
pub fn DirectionSet.add(edit self, direction: Direction) -> Bool {
  claim result == not (old self).has(direction)
  claim every other: Direction { @has(other) == ((old self).has(other) or other == direction) }

  var words = @words
  words[direction / 64] |= u64(1) << (direction % 64)
  prove every other: Direction {
    has_bit(words, other) == (has_bit(@words, other) or other == direction)
  }

  prove ones_in(words) == ones_in(@words) + Int(not has_bit(@words, direction))
  proof one_more_counted(@words, words, direction)
  is_new = words[direction / 64] != @words[direction / 64]
  @words = words
  is_new
}

pub fn DirectionSet.size(self) -> Int {
  claim result == range_list(0, direction_count).count(direction => @has(direction))

  ones_in(@words)
}

fn ones_in(words: [u64; 2]) -> Int { Int(words[0].count_ones()) + Int(words[1].count_ones()) }

spec fn has_bit(words: [u64; 2], at: Int) -> Bool {
  if 0 <= at < direction_count { ((words[at / 64] >> (at % 64)) & 1) == 1 } else { false }
}

spec fn directions_in(words: [u64; 2]) -> Int {
  range_list(0, direction_count).count(at => has_bit(words, at))
}

proof fn one_more_counted(before: [u64; 2], after: [u64; 2], added: Direction) {
  require every at: Direction { has_bit(after, at) == (has_bit(before, at) or at == added) }
  claim directions_in(after) == directions_in(before) + Int(not has_bit(before, added))

  count_differs_at(
    range_list(0, direction_count),
    added,
    at => has_bit(after, at),
    at => has_bit(before, at),
  )
}

// The field is in µT, and still has the device's distortion.
pub data Sample { field: Vector, tilt: Tilt }

// `time` is the table's clock when the sample came.
pub data Entry { sample: Sample, time: u64 }

// Directions are seen from `center`, since the device's own field can be far stronger than the
// Earth's, and from zero all the readings would seem to point one way.
pub type Table {
  pub readonly center: Vector = vec3(0.0, 0.0, 0.0),
  pub readonly slots: [Entry?; direction_count] = [none; direction_count],

  // This counts the samples that were offered. It's only used for ages, so it may wrap.
  clock: u64 = 0,
}

pub fn Table.new() -> Table { Table {} }

pub fn Table.size(self) -> Int { @slots.count(slot => slot is not none) }

pub fn Table.offer(edit self, sample: Sample) {
  @clock = @clock +% 1
  @file(Entry { sample, time: @clock })
}

// Moves the center. Readings that now share a direction compete for its slot.
pub fn Table.recenter(edit self, center: Vector) {
  entries = replace(edit @slots, [none; direction_count])
  @center = center
  for slot in entries {
    if slot is some(entry) { @file(entry) }
  }
}

pub fn Table.drop_oldest(edit self) {
  var oldest: Direction = 0, greatest_age: u64 = 0
  for direction, slot in @slots {
    if slot is some(entry) and @age(entry) >= greatest_age {
      (oldest, greatest_age) = (direction, @age(entry))
    }
  }

  @slots[oldest] = none
}

fn Table.file(edit self, entry: Entry) {
  direction = direction_of(entry.sample.field - @center)
  if @slots[direction] is some(held) and not @is_better(entry, held) { return }
  @slots[direction] = entry
}

// Of two readings from one visit, the steadier represents the direction. A later visit always wins,
// so that a spoiled reading doesn't stay.
fn Table.is_better(self, entry: Entry, held: Entry) -> Bool {
  (age, held_age) = (@age(entry), @age(held))
  if max(age, held_age) - min(age, held_age) > stale_age { return age < held_age }
  entry.sample.tilt.shake < held.sample.tilt.shake
}

fn Table.age(self, entry: Entry) -> u64 { @clock -% entry.time }
