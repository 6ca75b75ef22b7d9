import random
import ./clipping { Clipped, Halves }
import ./lists
import ./matching { Match }
import ./outlines { Outlines }
import ../support/shapes { at, scribbles }

test "the groups that have a bit, or an odd number of them" (mask: u64, ends: u64) {
  var with_any: u64 = 0, with_odd: u64 = 0, count = 0
  for slot in 0..64 {
    count += Int((mask >> slot) & 1)
    if (ends >> slot) & 1 == 0 { continue }
    with_any |= u64(count > 0) << slot
    with_odd |= u64(count % 2) << slot
    count = 0
  }

  expect groups_with(mask, ends) == with_any and odd_groups(mask, ends) == with_odd
}

// The vertices and points crowd around a few places, so that many of them share a pixel.
test "a sketch finds the same polygons as the runs that it was drawn from" (seed: Int) {
  var rng = random.new(seed)
  (step, jitter) = (1 << rng.between(1, 26), 1 << rng.below(4))
  places = List.filled_by(400, _ => {
    at(rng.below(9) * step + rng.below(jitter), rng.below(9) * step + rng.below(jitter))
  })

  map = Outlines(scribbles(edit rng, (edit dice) => places[dice.below(places.size)]))
  var cell = map.extent(), clipped = Clipped { shapes: map.shapes }
  for _ in 0..min(cell.scale, 4) {
    var halves = List<Halves>(), in_quarter = Clipped {}
    quarter = rng.below(4)
    clipped.halve(cell, map, edit halves)
    in_quarter.clip(clipped, halves, cell, quarter, map)
    (cell, clipped) = (cell.quarter(quarter), in_quarter)

    var found = List<Run>(), bytes = [u8(0xaa); max_size]
    clipped.list_runs(proof_only(cell), map, edit found)
    if not has_room_for(0, found) { continue }
    _ = draw(cell, found, Span {}, [], map.vertices, edit bytes)
    sketch = Sketch { bytes }
    for point in places.filter(point => cell.holds(point)) {
      var expected = List<Match>(), given = List<Match>()
      runs.add_holders(found, map.vertices, map.lists, cell, point, edit expected)
      offset = map.extent().offset_of(point)
      view = sketch.view(pixel_at(offset.x, cell.scale), pixel_at(offset.y, cell.scale))
      tally = sketch.exact_tally(view, point, map.vertices)
      for slot in Bits(view.slots.holders(tally)) {
        polygon = u64(1) << slot
        is_on_boundary = view.slots.touched(tally) & polygon != 0
        lists.add(map.lists, sketch.own_reserves(polygon), is_on_boundary, edit given)
      }

      expect given == expected
    }
  }
}
