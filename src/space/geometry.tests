import vectors { vec3 }

test "a distance is exact at any scale" {
  unit = F64(1).ldexp(each(-1074, -1000, -500, -1, 0, 30, 500, 1000))
  expect distance(vec3(1.0, 1.0, 1.0) * unit, vec3(3.0, -2.0, 7.0) * unit) == 7.0 * unit
}

test "a distance that no float can hold is infinite" {
  far = vec3(F64.max_value(), 0.0, 0.0)
  expect distance(far, -far) == F64.infinity()
  expect distance(far, far) == 0.0
}

test "a length agrees with hypot" (x: F64, y: F64, z: F64) {
  expected = x.hypot(y).hypot(z)
  if expected.is_finite() {
    expect (length(vec3(x, y, z)) - expected).abs() <= expected * 1e-15 + 1e-323
  }
}

test "an area is exact at any scale, and for a triangle of any length" {
  (long, short) = each((-500, -500), (0, 0), (511, 511), (1023, -1000))
  (x, y) = (F64(1).ldexp(long), F64(1).ldexp(short))
  expect area([vec3(-x, 0.0, 0.0), vec3(x, 0.0, 0.0), vec3(0.0, 0.75 * y, y)]) == 1.25 * (x * y)
}
