import ../support/shapes { at, least }

test "one test passes over many boxes that are far from the target" {
  boxes = List.filled_by(1000, x => Bounds.of_points([at(x, 0)]))
  tree = BoxTree(boxes)
  expect [0, 256, 512, 576, 592, 596, 600, 601].map(start => tree.skip(start, boxes[601]))
    == [256, 512, 576, 592, 596, 600, 601, 601]
}

test "the sort key goes through the map a quarter at a time, at any scale" {
  step = 1 << each(1..31)
  corners = List.filled_by(16, i => { at(least + step * (i % 4), least + step * (i / 4)) })

  order = List.filled_by(16, i => i).sorted_by(i => sort_key(Bounds.of_points([corners[i]])))
  expect order == [0, 1, 4, 5, 2, 3, 6, 7, 8, 9, 12, 13, 10, 11, 14, 15]
}
