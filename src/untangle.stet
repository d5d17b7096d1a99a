// Enlarges loops and turns their branches, so that the parts of a drawing keep clear of each other.
import math { pi }
import vectors { Vec2, vec2 }
import ./layout { Frame }
import ./packing { Limb, Limbs, Packing, pack }
import ./shape { Shape, least_angles, rung_length }
import ./structure { Loop }

// How many times its natural size a loop may become.
pub type Growth = Int where it >= 1

// A search for a radius stops when it's within this ratio of the smallest that works.
const precision = 1.04

pub fn untangle(loops: [Loop], natural: [Shape], max_growth: Growth) -> List<Shape> {
  spread(loops, natural, max_growth)
}

// Works from the hairpins toward the exterior loop. Each loop keeps its branches apart, and ahead
// of the line where its stem begins, so they can't hit the loop before it however large that
// becomes.
fn spread(loops: [Loop], natural: [Shape], max_growth: Growth) -> List<Shape> {
  var shapes = copy natural
  for index, ring in reverse loops {
    if ring.branches.is_empty() { continue }

    largest = natural[index].radius * F64(max_growth)
    aim = straightened(ring, natural[index], largest)
    shapes[index] = grow(ring, branch_limbs(loops, shapes, ring), aim, largest)
  }

  shapes
}

// Returns the smallest shape whose branches clear each other and the wall, or else the largest.
fn grow(ring: Loop, take branches: List<Limb>, aim: Shape, largest: F64) -> Shape {
  var limbs = Limbs { behind: [], branches }, too_small = aim.radius, radius = aim.radius
  loop {
    limbs.behind = wall(ring, limbs.branches, radius)
    Packing { form, is_clear } = pack(ring, limbs, radius, aim.headings)
    if is_clear {
      return shrink(ring, limbs, form, Shape { ..aim, radius: too_small })
    }

    if radius >= largest { return form }

    (too_small, radius) = (radius, min(2.0 * radius, largest))
  }
}

// Straightens a bulge or an internal loop, since a straight branch takes the least room beside
// others.
fn straightened(ring: Loop, natural: Shape, largest: F64) -> Shape {
  if ring.kind() is not (:bulge | :interior) { return natural }

  var radius = natural.radius
  while radius < largest and least_angles(ring, radius).any(angle => angle > pi) {
    radius = min(radius * precision, largest)
  }

  Shape { radius, headings: [pi] }
}

// Returns the clear shape that's nearest to `aim`, given one that's clear and at least as large.
fn shrink(ring: Loop, limbs: Limbs, clear: Shape, aim: Shape) -> Shape {
  var best = clear, too_small = aim.radius
  while best.radius > too_small * precision {
    radius = (too_small * best.radius).sqrt()
    packing = pack(ring, limbs, radius, aim.headings)
    if packing.is_clear { best = packing.form } else { too_small = radius }
  }

  best
}

fn branch_limbs(loops: [Loop], shapes: [Shape], ring: Loop) -> List<Limb> {
  level = Frame { origin: Vec2.zero(), axis: vec2(1.0, 0.0) }
  ring.branches.map(branch => layout.trace(loops, shapes, branch, level).map(point => point.at))
}

// The loop's own stem, with a line across its far end that no branch can reach around.
fn wall(ring: Loop, branches: [Limb], radius: F64) -> Limb {
  if ring.kind() is :exterior { return [] }

  reach = branches.flat_map(limb => limb.map(point => point.length_squared())).max() else 0.0
  steps = (reach.sqrt() + radius).ceil().to_int() else panic("a branch is finite")
  length = layout.stem_length(ring)
  var side = Limb()
  for x in 0..max(ring.rungs - 1, 1) { side.push(vec2(F64(x), rung_length / 2.0)) }
  for y in 0..=steps { side.push(vec2(length, rung_length / 2.0 + F64(y))) }

  side.reversed().map(point => vec2(point.x, -point.y)) + side
}
