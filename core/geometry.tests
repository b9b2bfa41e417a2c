import vectors { vec3 }

// Small whole numbers add up exactly, in any order.
test "a dot product counts each component of each atom once" {
  size = each(0..70)
  a = List.filled_by(size, atom => vec3(1.0, 2.0, 3.0) * F64(atom + 1))
  b = List.filled(size, vec3(100.0, -10.0, 1.0))
  expect dot(a, b) == F64(83 * size * (size + 1) / 2)
}

expect length([vec3(1.0, 2.0, 2.0), vec3(0.0, -4.0, 0.0)]) == 5.0
expect total([vec3(1.0, 2.0, 2.0), vec3(0.5, -4.0, 0.0)]) == vec3(1.5, -2.0, 2.0)
