import math { pi }
import vectors { vec2 }
import ./layout

const fork = Loop { from: 3, to: 23, rungs: 3, branches: [2, 3], gaps: [0, 0, 0] }

// A stem that's three steps long, with a bar across its end that reaches `left` and `right`.
fn hammer(left: Int, right: Int) -> Limb {
  var limb = List<Vec>()
  for x in 0..3 { limb.push(vec2(F64(x), -0.85)) }
  for y in -left..=right { limb.push(vec2(3.0, F64(y))) }
  for x in reverse 0..3 { limb.push(vec2(F64(x), 0.85)) }
  limb
}

fn distance_between(limbs: Limbs, form: Shape) -> F64 {
  placed = List.filled_by(2, at => {
    limbs.branches[at].map(point => {
      (point + vec2(rung_distance(form.radius), 0.0)).rotate(layout.direction(form.headings[at]))
    })
  })

  placed[0].flat_map(a => placed[1].map(b => (a - b).length())).min() else panic("no points")
}

test "branches that have room stay where they are" {
  start = shape.natural(fork)
  limbs = Limbs { behind: hammer(1, 1), branches: [hammer(1, 1), hammer(1, 1)] }
  packing = pack(fork, limbs, start.radius, start.headings)
  expect packing.is_clear
  for at in 0..2 {
    expect packing.form.headings[at].is_near(start.headings[at], 1e-6)
  }
}

test "two branches that collide swing apart by the same amount" {
  limbs = Limbs { behind: hammer(1, 1), branches: [hammer(1, 9), hammer(9, 1)] }
  Packing { form, is_clear } = pack(fork, limbs, 4.0, [pi - 0.5, pi + 0.5])
  expect is_clear and distance_between(limbs, form) > 1.0
  expect (pi - form.headings[0]).is_near(form.headings[1] - pi, 1e-6)
}

test "wide branches need a larger loop" {
  limbs = Limbs { behind: hammer(12, 12), branches: [hammer(12, 12), hammer(12, 12)] }
  start = shape.natural(fork)
  expect not pack(fork, limbs, start.radius, start.headings).is_clear
  expect pack(fork, limbs, 8.0, start.headings).is_clear
}

test "a packing that's called clear is, and each leaves room for the letters" (
  widths: [u8; 4],
  growth: u8,
) {
  [a, b, c, d] = widths
  limbs = Limbs { behind: hammer(1, 1), branches: [hammer(a % 30, b % 30), hammer(c % 30, d % 30)] }
  start = shape.natural(fork)
  Packing { form, is_clear } = pack(fork, limbs, start.radius + F64(growth) / 50.0, start.headings)
  if is_clear { expect distance_between(limbs, form) > 0.9 }

  edges = [0.0, form.headings[0], form.headings[1], tau]
  for gap, least in least_angles(fork, form.radius) {
    expect edges[gap + 1] - edges[gap] > least - 1e-6
  }
}
