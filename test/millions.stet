// Tags millions of observations against millions of vertices, and checks the answers.

import random
import reserves { Index, Rectangle, Reserve }
import ../support/observations
import ../support/world
import ../support/plain

fn main() {
  var rng = random.new(2)
  all = world.make_reserves(15_000, edit rng)
  index = Index(all)
  vertices = all.flat_map(reserve => reserve.polygons[0].outline)
  for points in [observations.make(all, 2_000_000, edit rng), rng.sample(vertices, 1_000_000)] {
    tags = index.tag(points)
    for i, point in points {
      if tags.at(i) != index.find(point) { panic("tag and find differ at {point}") }
    }

    // The exact test reads every vertex, so it only gets a sample.
    for i in 0..points.size by 10_000 {
      if tags.at(i) != plain.find(all, points[i]) { panic("the answer at {points[i]} is wrong") }
    }

    check_rectangles(all, index, observations.blur(points[..1_000_000], edit rng))
    check_rectangles(all, index, observations.blur_across(points[..200_000], edit rng))
  }
}

fn check_rectangles(all: [Reserve], index: Index, areas: [Rectangle]) {
  tags = index.tag_rectangles(areas)
  for i, area in areas {
    if tags.at(i) != index.find_rectangle(area) { panic("tag and find differ for rectangle {i}") }
    if i % 20_000 == 0 and tags.at(i) != plain.find_rectangle(all, area) {
      panic("the answer from {area.southwest} to {area.northeast} is wrong")
    }
  }
}
