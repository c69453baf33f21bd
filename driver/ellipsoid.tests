import random

import ../simulation { Attitude, Iron, earth_field }
import ./directions { Sample }
import ./tilt { Tilt }

const bent = Iron {
  hard: vec3(120.0, -45.0, 210.0),
  soft: [vec3(1.12, 0.06, -0.03), vec3(0.06, 0.91, 0.05), vec3(-0.03, 0.05, 0.98)],
}

// Exact readings of a device that faces every way, and tilts by up to `max_tilt` degrees.
fn table_of(iron: Iron, dip: F64, max_tilt: F64, seed: Int = 1) -> Table {
  var rng = random.new(seed), readings = Table()
  readings.recenter(iron.hard)
  for _ in 0..300 {
    attitude = Attitude {
      heading: rng.float() * 360.0,
      pitch: (rng.float() * 2.0 - 1.0) * max_tilt,
      roll: (rng.float() * 2.0 - 1.0) * max_tilt,
    }

    field = iron.distort(attitude.to_device(earth_field(50.0, dip)))
    down = attitude.to_device(vec3(0.0, 0.0, 1.0))
    readings.offer(Sample { field, tilt: Tilt { down, shake: 0.0 } })
  }

  readings
}

fn fit_of(readings: Table) -> Fit? { fit(readings, try rough_center(readings)) }

test "the fit undoes hard and soft iron, at any dip" (seed: u8) {
  dip = each(-65.0, 0.0, 60.0)
  readings = table_of(bent, dip, 70.0, seed)
  found = (fit_of(readings) else panic("no fit")).correction
  expect (found.offset - bent.hard).length() < 0.1

  scatter = scatter_of(readings, found)
  field = scatter.mean()
  expect scatter.error() < 0.02
  expect field.strength.is_near(50.0, 0.5)
  expect (field.vertical / field.strength).asin().to_degrees().is_near(dip, 0.2)

  for unit in [vec3(1.0, 0.0, 0.0), vec3(0.0, 1.0, 0.0), vec3(0.0, 0.0, 1.0)] {
    expect (found.apply(bent.distort(unit * 50.0)) / field.strength - unit).length() < 0.004
  }
}

test "the rough center is exact for a sphere" {
  center = rough_center(table_of(Iron { hard: bent.hard }, 60.0, 30.0)) else panic("no center")
  expect (center - bent.hard).length() < 0.01
}

test "a ring of level readings is a loose fit, and wide tilts are a tight one" {
  expect fit_of(table_of(bent, 0.0, 2.0)) is some(ring) and ring.looseness > 5.0
  expect fit_of(table_of(bent, 0.0, 70.0)) is some(wide) and wide.looseness < 1.0
}

test "an empty table has no fit" {
  expect rough_center(Table()) is none
  expect fit(Table(), vec3(0.0, 0.0, 0.0)) is none
}
