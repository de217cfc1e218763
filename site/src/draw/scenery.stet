// Where things stand beside a road. Only the lampposts are evenly spaced, so that they're the one
// ruler that she has.
import random { Rng }

import ../rules/score { dash_length }
import ../rules/sight { farthest_mark, focal_length, widest_column }
import ../worksite { Worksite }
import ./land
import ./space { Point, meters, mix }

// There's a pair of lampposts at the start of every other dash, from the crew's second one on.
const lamp_spacing = 4 * dash_length
const lamp_pairs = 22

pub type Kind = tree(size: F64) | tuft(size: F64) | lamppost(along: F64, side: F64)

pub data Prop { foot: Point, kind: Kind }

// The props are listed from far to near, which is the order to draw them in.
pub fn arrange(site: Worksite) -> List<Prop> {
  var rng = random.new(site.stop.number)
  props = trees(site, edit rng) + tufts(site, edit rng) + lampposts(site)
  props.sorted_by(prop => -(prop.foot.ahead * 100.0).to_int_clamped())
}

fn lampposts(site: Worksite) -> List<Prop> {
  var posts = List<Prop>()
  if not site.stop.is_lit { return posts }
  for pair in 0..lamp_pairs {
    along = site.along(pair * lamp_spacing - dash_length)
    for side in [-1.0, 1.0] {
      foot = site.point(along, across: side * (land.half_width + 0.35))
      posts.push(Prop { foot, kind: :lamppost(along, side) })
    }
  }

  posts
}

fn trees(site: Worksite, edit rng: Rng) -> List<Prop> {
  var found = List<Prop>()
  for _ in 0..170 {
    size = mix(1.4, 3.0, rng.float())
    foot = scatter(site, edit rng, mix(-30.0, 280.0, rng.float()), 11.0, 110.0)
    if not could_hide_paint(site, foot, size) { found.push(Prop { foot, kind: :tree(size) }) }
  }

  found
}

fn tufts(site: Worksite, edit rng: Rng) -> List<Prop> {
  var found = List<Prop>()
  for _ in 0..700 {
    foot = scatter(site, edit rng, mix(-8.0, 85.0, rng.float()), land.half_width + 0.5, 26.0)
    found.push(Prop { foot, kind: :tuft(mix(0.12, 0.4, rng.float())) })
  }

  found
}

// A place on either side of the road, which is likelier to be close to it.
fn scatter(site: Worksite, edit rng: Rng, along: F64, closest: F64, farthest: F64) -> Point {
  side = if rng.chance(0.5) { -1.0 } else { 1.0 }
  place = site.point(along, across: side * mix(closest, farthest, rng.float().powi(2)))
  site.ground(place.right, place.ahead)
}

// Whether a tree would stand in the part of the windshield where marks can go.
fn could_hide_paint(site: Worksite, foot: Point, size: F64) -> Bool {
  clear_width = F64(widest_column + 40) / F64(focal_length) * foot.ahead
  foot.ahead < (site.crest() else meters(farthest_mark)) + 10.0
    and foot.right.abs() - 1.5 * size < clear_width
}
