// Puts sections in an order that's quick to search. Any order gives the right answers.

import ./axis { Axis }
import ./box_tree { sort_key }
import ./clusters
import ./sections { Section }

// They'll be in a tree from the position `start` on. Those that need bands come first.
pub fn arrange(edit all: [Section], start: Size) {
  claim is_permutation(all, old all)

  all.sort_by_int(section => if section.needs_band() { -1 } else { sort_key(section.bounds) })
  count = all.count(section => section.needs_band())
  line_up(edit all[..count], start)
}

// Puts sections next to those that run close beside them, so that each cluster's band is narrow.
fn line_up(edit crowd: [Section], start: Size) {
  claim is_permutation(crowd, old crowd)

  if crowd.size <= 4 { return }
  axes = crowd.map(section => section.require_strip().axis)
  mean = Axis.mean(axes)
  widest = Stray.all.max_by(stray => stray.spread(axes, mean)) else panic("there are three")
  crowd.sort_by(section => widest.of(section.require_strip().axis, mean))

  split = clusters.dividing_position(start, start + crowd.size)

  // allow(may-not-terminate): the split leaves fewer sections on each side.
  line_up(edit crowd[..split - start], start)
  line_up(edit crowd[split - start..], split)
}

// The ways in which one axis may stray from another.
type Stray = aside | ahead | tilt

fn Stray.of(self, own: Axis, mean: Axis) -> i128 {
  Axis { from, to } = own.facing(mean)
  match self {
    :aside => mean.aside(from) + mean.aside(to)
    :ahead => mean.ahead(from) + mean.ahead(to)
    :tilt => mean.aside(to) - mean.aside(from)
  }
}

// How much there is to gain by dividing some axes in this way.
fn Stray.spread(self, axes: [Axis], mean: Axis) -> i128 {
  var least = @of(axes[0], mean)
  var most = least
  for own in axes {
    (least, most) = (min(least, @of(own, mean)), max(most, @of(own, mean)))
  }

  // One that's ahead of another by less than its length is still beside it.
  most - least - if self == :ahead { 2 * mean.ahead(mean.to) } else { 0 }
}
