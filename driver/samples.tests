// Exact fields and readings, for the tests of the driver's parts.

import random
import vectors { vec3 }

import ../simulation { Attitude, earth_field }
import ./correction { Field }
import ./directions { Sample }
import ./magnetic { Vector }
import ./tilt { Tilt }

pub const earth = earth_field(50.0, 60.0)
pub const local = Field { strength: 50.0, vertical: earth.z }

// A reading at any attitude. `world` stays put, and `hard_iron` turns with the device.
pub fn any_sample(
  edit rng: random.Rng,
  world: Vector = earth,
  hard_iron: Vector = vec3(0.0, 0.0, 0.0),
  shake: F64 = 0.0,
) -> Sample {
  attitude = Attitude {
    heading: rng.float() * 360.0,
    pitch: rng.float() * 180.0 - 90.0,
    roll: rng.float() * 360.0,
  }

  down = attitude.to_device(vec3(0.0, 0.0, 1.0))
  Sample { field: attitude.to_device(world) + hard_iron, tilt: Tilt { down, shake } }
}

// The steel that adds these many µT to the Earth's strength, and to its vertical part.
pub fn steel_adding(strength: F64, vertical: F64 = 0.0) -> Vector {
  (total, down) = (local.strength + strength, local.vertical + vertical)
  vec3((total * total - down * down).sqrt(), 0.0, down) - earth
}

// The same, for one of the two, in either direction.
pub fn each_steel_of(microtesla: F64) -> Vector {
  change = each(microtesla, -microtesla)
  each(steel_adding(change), steel_adding(0.0, vertical: change))
}
