import vectors { vec3 }
import ./space { System }

// Two atoms feel opposite forces of 1 in every image, and the second a further `net` in one.
fn is_unresisted_with(net: F64, pushed_image: Int, frozen: [Int]) -> Bool {
  (start, end) = (vec3(1.0, 0.0, 0.0), vec3(2.0, 0.0, 0.0))
  var chain =
    Chain.between(System { cell: [], frozen }, [Vector.zero(), start], [Vector.zero(), end], 4)
  chain.evaluate((image, _, edit forces) => {
    forces[0].x = -1.0
    forces[1] = vec3(1.0, if image == pushed_image { net } else { 0.0 }, 0.0)
    0.0
  })

  is_unresisted(chain)
}

test "a slide is resisted by a frozen atom, or by a net force in any image" {
  image = each(0..4)
  expect is_unresisted_with(each(0.0, 0.009), image, [])
  expect not is_unresisted_with(0.011, image, [])
  expect not is_unresisted_with(0.0, image, [0])
}

expect removed_from([vec3(3.0, 1.0, 5.0), vec3(1.0, -1.0, 5.0)])
  == [vec3(1.0, 1.0, 0.0), vec3(-1.0, -1.0, 0.0)]
