// Makes up observations in and around some reserves.

import math { tau }
import random { Rng }
import reserves { Point, Rectangle, Reserve }
import ./world { Spot, meter }

const track_size = 500

// Returns points of which the first half follow GPS tracks, and the rest are in no order. A tenth
// of each half is within a few meters of a border.
pub fn make(all: [Reserve], count: Size, edit rng: Rng) -> List<Point> {
  var points = List<Point>()
  points.reserve_exact(count + track_size)
  while points.size < count / 2 { add_track(any_outline(all, edit rng), edit points, edit rng) }
  points.truncate(count / 2)
  while points.size < count {
    outline = any_outline(all, edit rng)
    spot = if rng.chance(0.1) {
      beside(outline, rng.float() * F64(outline.size), edit rng)
    } else {
      around(outline, edit rng)
    }

    points.push(spot.point())
  }

  points
}

// Gives each point margins, which make it anything up to a kilometer wide and high.
pub fn blur(points: [Point], edit rng: Rng) -> List<Rectangle> {
  widest = (500.0 * meter).to_int() else panic("it's finite")
  points.map(point => Rectangle.around(point, rng.between(0, widest), rng.between(0, widest)))
}

// The same, but each rectangle is given a meridian of its own, which is near enough for it to
// cross.
pub fn blur_across(points: [Point], edit rng: Rng) -> List<Rectangle> {
  widest = (500.0 * meter).to_int() else panic("it's finite")
  points.map(point => {
    east_west = rng.between(2, widest)
    meridian = i32(Int(point.x).abs() + rng.between(1, east_west - 1))
    Rectangle.around(point, east_west, rng.between(0, widest), meridian)
  })
}

fn any_outline(all: [Reserve], edit rng: Rng) -> [Point] {
  from all

  all[rng.below(all.size)].polygons[0].outline
}

// A track either patrols a border, or wanders with a fix every 5 to 50 meters.
fn add_track(outline: [Point], edit points: List<Point>, edit rng: Rng) {
  if rng.chance(0.1) {
    start = rng.float() * F64(outline.size)
    for i in 0..track_size {
      points.push(beside(outline, start + 0.2 * F64(i), edit rng).point())
    }

    return
  }

  var spot = around(outline, edit rng), heading = rng.float() * tau
  stride = (5.0 + 45.0 * rng.float()) * meter
  for _ in 0..track_size {
    points.push(spot.point())
    heading += rng.float() - 0.5
    spot = spot.moved(stride, heading)
  }
}

// Returns a spot near the border, after going along it for a number of edges.
fn beside(outline: [Point], edges: F64, edit rng: Rng) -> Spot {
  passed = edges.floor().to_int() else panic("an outline is finite")
  (from, to) = (outline[passed % outline.size], outline[(passed + 1) % outline.size])
  Spot.of(from).toward(Spot.of(to), edges - edges.floor()).scattered(3.0 * meter, edit rng)
}

// Returns a spot in a square that's half as wide again as the outline.
fn around(outline: [Point], edit rng: Rng) -> Spot {
  (near, far) = (Spot.of(outline[0]), Spot.of(outline[outline.size / 2]))
  width = max((far.x - near.x).abs(), (far.y - near.y).abs())
  near.toward(far, 0.5).scattered(0.75 * width, edit rng)
}
