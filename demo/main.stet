// A program that uses the package. It tags a few sightings against two overlapping reserves, one of
// which has a village cut out of it, and then draws the map by looking up every point.

import reserves { Index, Match, Point, Reserve }

const names: List<Text> = ["Alder Marsh", "Birch Ridge"]

fn at(x: i32, y: i32) -> Point { Point { x, y } }

fn main() {
  village = [at(4, 4), at(10, 4), at(10, 8), at(4, 8)]
  marsh = Reserve([at(0, 0), at(24, 0), at(24, 12), at(0, 12)], holes: [village])
  ridge = Reserve([at(14, 6), at(20, 0), at(32, 0), at(38, 6), at(32, 12), at(20, 12)])
  index = Index([marsh, ridge])

  sightings = [("otter", at(2, 2)), ("heron", at(20, 6)), ("lynx", at(24, 6)), ("cat", at(7, 6))]
  tags = index.tag(sightings.map(((_, place)) => place))
  for i, (animal, _) in sightings { Console.print("{animal}: {describe(tags.at(i))}") }

  Console.print("")
  for y in reverse 0..=12 {
    row = List.filled_by(39, x => symbol(index.find(at(i32(x), i32(y)))))
    Console.print(row.join("").trim_end())
  }
}

fn describe(matches: [Match]) -> Text {
  if matches.is_empty() { return "no reserve" }
  matches
    .map(found => names[found.reserve] + if found.is_on_boundary { " (boundary)" } else { "" })
    .join(", ")
}

// A point in one reserve is drawn as its initial, a point in both as X, and a boundary as a dot.
fn symbol(matches: [Match]) -> Text {
  if matches.any(found => found.is_on_boundary) { return "." }
  match matches {
    [] => " "
    [only] => names[only.reserve].first_bytes(1).lower_ascii()
    else => "X"
  }
}
