test "undoing a shape gives the vector back" {
  shape = Shape { xx: 1.1, yy: 0.8, zz: 1.1, xy: 0.1, xz: -0.2, yz: 0.05 }
  expect (shape.undo(shape.apply(vec3(3.0, -4.0, 5.0))) - vec3(3.0, -4.0, 5.0)).length() < 1e-12
}

test "the scatter agrees with two plain passes" (first: (u8, i8, u8), rest: List<(u8, i8, u8)>) {
  readings = ([first] + rest).map(((strength, vertical, shake)) => {
    tilt = Tilt { down: vec3(0.0, 0.0, 1.0), shake: F64(shake) / 500.0 }
    (Field { strength: F64(strength), vertical: F64(vertical) }, tilt)
  })

  var scatter = Scatter(), strengths = 0.0, verticals = 0.0, weights = 0.0, squares = 0.0
  for (field, tilt) in readings {
    scatter.add(field, tilt)
    strengths += field.strength
    verticals += field.vertical * vertical_weight(tilt)
    weights += vertical_weight(tilt)
  }

  mean = Field { strength: strengths / F64(readings.size), vertical: verticals / weights }
  for (field, tilt) in readings {
    squares += (field.strength - mean.strength).powi(2)
    squares += (field.vertical - mean.vertical).powi(2) * vertical_weight(tilt)
  }

  expect scatter.mean().strength.is_near(mean.strength, 1e-9)
  expect scatter.mean().vertical.is_near(mean.vertical, 1e-9)
  expect scatter.error().is_near((squares / F64(readings.size)).sqrt(), 1e-9)
}
