// Finds overlaps afresh, by comparing every two pieces of ink in a finished picture. It shares no
// code with overlaps.stet, and takes the ink's widths from the picture's own style sheet.
import vectors { vec2 }
import ./strand { Pair }
import ./viewer { Line, Picture, Spot }

// Two pieces of ink are joined if this many pixels of backbone, or fewer, lie between them. That's
// half a step, and just over a letter's radius.
const joint = 12.0

// A stretch of the backbone, in pixels from its 5' end.
data Stretch { from: F64, to: F64 }

// All that's within `radius` of a line. A rung meets the backbone twice, and the others once.
data Ink { line: Line, radius: F64, letters: [Size; 2], stretches: [Stretch; 2] }

// Two pieces of ink that aren't joined. The gap is negative if they overlap.
pub data Contact { gap: F64, letters: List<Size> }

// Returns the contacts whose gap is under `reach`. `stops` has each letter's point on the backbone.
pub fn contacts(picture: Picture, stops: [Size], rungs: [Pair], reach: F64) -> List<Contact> {
  inks = inks_of(picture, stops, rungs)
  var found = List<Contact>()
  for index, one in inks {
    for other in inks[..index] {
      widths = one.radius + other.radius
      if are_far(one.line, other.line, widths + reach) or are_joined(one, other) { continue }

      gap = distance(one.line, other.line) - widths
      if gap < reach {
        found.push(Contact { gap, letters: one.letters[..] + other.letters[..] })
      }
    }
  }

  found
}

fn inks_of(picture: Picture, stops: [Size], rungs: [Pair]) -> List<Ink> {
  points = picture.backbone
  var along: List<F64> = [0.0], inks = List<Ink>()
  for next in 1..points.size {
    along.push(along[next - 1] + (points[next] - points[next - 1]).length())
  }

  meets = stops.map(stop => Stretch { from: along[stop], to: along[stop] })
  for index, letter in picture.letters {
    line = Line { from: letter.at, to: letter.at }
    inks.push(Ink {
      line,
      radius: letter.radius,
      letters: [index; 2],
      stretches: [meets[index]; 2],
    })
  }

  for letter in 1..stops.size {
    for point in stops[letter - 1]..stops[letter] {
      inks.push(Ink {
        line: Line { from: points[point], to: points[point + 1] },
        radius: picture.backbone_width / 2.0,
        letters: [letter - 1, letter],
        stretches: [Stretch { from: along[point], to: along[point + 1] }; 2],
      })
    }
  }

  for pair in rungs {
    inks.push(Ink {
      line: Line { from: picture.letters[pair.left].at, to: picture.letters[pair.right].at },
      radius: picture.rung_width / 2.0,
      letters: [pair.left, pair.right],
      stretches: [meets[pair.left], meets[pair.right]],
    })
  }

  inks
}

fn are_joined(one: Ink, other: Ink) -> Bool {
  one.stretches.any(a => other.stretches.any(b => max(a.from - b.to, b.from - a.to) < joint - 0.2))
}

// This only saves time.
fn are_far(a: Line, b: Line, limit: F64) -> Bool {
  min(a.from.x, a.to.x) - max(b.from.x, b.to.x) > limit
    or min(b.from.x, b.to.x) - max(a.from.x, a.to.x) > limit
}

// Unless the lines cross, one of them is nearest to the other at an end.
fn distance(a: Line, b: Line) -> F64 {
  (u, v, offset) = (a.to - a.from, b.to - b.from, b.from - a.from)
  determinant = u.cross(v)
  if determinant.abs() > 1e-6
      and 0.0 <= offset.cross(v) / determinant <= 1.0
      and 0.0 <= offset.cross(u) / determinant <= 1.0 {
    return 0.0
  }

  min(min(to_spot(a, b.from), to_spot(a, b.to)), min(to_spot(b, a.from), to_spot(b, a.to)))
}

fn to_spot(line: Line, at: Spot) -> F64 {
  along = line.to - line.from
  if (at - line.from).dot(along) <= 0.0 { return (at - line.from).length() }
  if (at - line.to).dot(along) >= 0.0 { return (at - line.to).length() }
  along.cross(at - line.from).abs() / along.length()
}

fn distance_from_ten_across(x1: F64, y1: F64, x2: F64, y2: F64) -> F64 {
  across = Line { from: vec2(0.0, 0.0), to: vec2(10.0, 0.0) }
  distance(across, Line { from: vec2(x1, y1), to: vec2(x2, y2) })
}

test "lines that cross, nearly meet, or run side by side" {
  expect distance_from_ten_across(5.0, -9.0, 6.0, 9.0) == 0.0
  expect distance_from_ten_across(5.0, 2.0, 6.0, 9.0) == 2.0
  expect distance_from_ten_across(-1.0, -9.0, -1.0, 9.0) == 1.0
  expect distance_from_ten_across(13.0, 4.0, 13.0, 4.0) == 5.0
  expect distance_from_ten_across(12.0, 0.0, 20.0, 0.0) == 2.0
  expect distance_from_ten_across(-9.0, 3.0, 20.0, 3.0) == 3.0
}
