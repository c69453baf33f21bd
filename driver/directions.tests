import random

fn sample(field: Vector, shake: F64 = 0.0) -> Sample {
  Sample { field, tilt: Tilt { down: vec3(0.0, 0.0, 1.0), shake } }
}

fn random_unit(edit rng: random.Rng) -> Vector {
  vec3(rng.normal(), rng.normal(), rng.normal()).normalize_or_zero()
}

fn fields(readings: Table) -> List<Vector> { readings.slots.filter_map(slot => slot?.sample.field) }

test "the cells share the sphere about evenly, and none is wide" {
  var rng = random.new(1), cells = List.filled(direction_count, List<Vector>())
  for _ in 0..20_000 {
    unit = random_unit(edit rng)
    cells[direction_of(unit * 50.0)].push(unit)
  }

  // By their solid angles, a face's middle, edge and corner cells should get these many.
  shares = [233.9, 202.2, 195.0]
  for direction, cell in cells {
    share = shares[Int(direction % 4 is 0 | 3) + Int(direction / 4 % 4 is 0 | 3)]
    expect F64(cell.size).is_near(share, 4.0 * share.sqrt())
    expect cell.all(unit => unit.dot(cell[0]).min_ignoring_nan(1.0).acos().to_degrees() < 38.0)
  }
}

test "a DirectionSet agrees with a Set" (directions: List<Direction>) {
  var seen = DirectionSet(), model = Set<Int>()
  for direction in directions {
    expect seen.add(direction) == not model.has(direction)
    model.add(direction)
    expect seen.size() == model.size
  }
}

test "a direction keeps its steadiest reading, until a later visit" {
  var readings = Table()
  readings.offer(sample(vec3(50.0, 0.5, 0.0), shake: 0.1))
  readings.offer(sample(vec3(50.0, 1.0, 0.0), shake: 0.01))
  for _ in 0..stale_age { readings.offer(sample(vec3(50.0, 2.0, 0.0), shake: 0.2)) }
  expect fields(readings) == [vec3(50.0, 1.0, 0.0)]

  readings.offer(sample(vec3(50.0, 3.0, 0.0), shake: 0.2))
  expect fields(readings) == [vec3(50.0, 3.0, 0.0)]
}

test "the oldest reading is dropped first" {
  var readings = Table()
  readings.offer(sample(vec3(0.0, 50.0, 0.0)))
  readings.offer(sample(vec3(0.0, 0.0, 50.0)))
  readings.offer(sample(vec3(50.0, 0.0, 0.0)))
  readings.drop_oldest()
  expect fields(readings) == [vec3(50.0, 0.0, 0.0), vec3(0.0, 0.0, 50.0)]

  for _ in 0..3 { readings.drop_oldest() }
  expect readings.size() == 0
}

test "each reading is in its direction's slot, wherever the center moves" (seed: u16) {
  var rng = random.new(seed), readings = Table()
  for _ in 0..200 { readings.offer(sample(random_unit(edit rng) * 50.0)) }
  before = fields(readings)

  center = random_unit(edit rng) * 30.0
  readings.recenter(center)
  for direction, slot in readings.slots {
    if slot is some(entry) {
      expect direction_of(entry.sample.field - center) == direction
    }
  }

  expect readings.size() == Set.of(before.map(field => direction_of(field - center))).size
}
