import random
import ../support/shapes { at, near, spanning }

test "a band runs along its path's longest edge, and is no wider than it has to be" {
  band = Band.around([at(2, 0), at(0, 0), at(90, 90), at(90, 93)])
  expect band.misses(spanning(at(53, 50), at(60, 40)).bounds())
  expect not band.misses(spanning(at(52, 50), at(60, 40)).bounds())
  expect band.misses(spanning(at(50, 54), at(40, 60)).bounds())
  expect not band.misses(spanning(at(50, 53), at(40, 60)).bounds())
}

test "a band never misses a target that its path meets" (seed: Int) {
  var rng = random.new(seed)
  reach = 1 << rng.below(34)
  path = List.filled_by(rng.between(2, 4), _ => near(edit rng, at(0, 0), reach))
  for _ in 0..50 {
    target = spanning(near(edit rng, at(0, 0), reach), near(edit rng, at(0, 0), reach)).bounds()
    if Band.around(path).misses(target) {
      for i in 1..path.size { expect not target.meets(path[i - 1], path[i]) }
    }
  }
}
