// Reserves with very many holes, for the tests of both answers and speed.

import reserves { Point, Reserve }

fn at(x: Int, y: Int) -> Point { Point { x: i32(x), y: i32(y) } }

// Each of its 2,000 thin holes goes `lean` to the east on its way north.
pub fn with_canals(lean: Int) -> Reserve {
  canals = List.filled_by(2000, i => {
    x = 4500 * i
    [at(x, 0), at(x + 450, 0), at(x + lean + 450, 9_000_000), at(x + lean, 9_000_000)].list()
  })

  (east, north) = (18_009_000, 9_009_000)
  Reserve([at(-9000, -9000), at(east, -9000), at(east, north), at(-9000, north)], canals)
}
