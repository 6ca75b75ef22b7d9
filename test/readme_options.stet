// Checks that each `Options { … }` in README.md and docs/costs.md is safe to copy: on a map like
// the large benchmark's, it tags about as fast as the defaults do.

import io
import random
import reserves { Index, Options, Point }
import ../support/measuring { best_time }
import ../support/observations
import ../support/world

const max_slowdown = 5

fn main() {
  var rng = random.new(1)
  all = world.make_reserves(15_000, edit rng)
  points = observations.make(all, 4000, edit rng)
  usual = Index(all)

  for example in examples_in("README.md") + examples_in("docs/costs.md") {
    options = parse_fields(example)
    (time, usual_time) = (time_to_tag(Index(all, options), points), time_to_tag(usual, points))
    if time > usual_time * max_slowdown { panic("{options} takes {time}, against {usual_time}") }
  }
}

// Returns what's between the braces of each example.
fn examples_in(page: Path) -> List<Text> {
  pieces = io.read(page).utf8_lossy().split_text("Options \{").map(text => Text(text.cut('}').0))
  if pieces.size < 2 { panic("{page} has no example of options") }
  pieces[1..]
}

fn parse_fields(fields: Str) -> Options {
  var options = Options {}
  for field in fields.split(',') {
    (name, rest) = field.cut(':')
    value = (rest else "").trim().to_int() else panic("{field} has no number")
    match name.trim() {
      "max_edges" => options.max_edges = value
      "max_depth" => options.max_depth = value
      "long_edge_depth" => options.long_edge_depth = value
      else => panic("{field} isn't an option")
    }
  }

  options
}

fn time_to_tag(index: Index, points: [Point]) -> Duration {
  best_time(50, () => {
    if index.tag(points).size != points.size { panic("a point has no tag") }
  })
}
