// Judges a finished picture by the rules in NOTES.md. It shares no geometry with the program.
import math { tau }
import ./drawing
import ./nesting
import ./samples
import ./showing
import ./strand { Pair, Start, Strand }
import ./svg
import ./touching
import ./viewer { Disc, Line, Picture, Spot }

// The usual distance between neighboring letters, in pixels.
const step = 24.0

// Places are written to a tenth of a pixel, so a distance can be off by this much.
const rounding = 0.15

// `stderr` is what the command said as it drew the picture.
pub fn check(picture: Picture, stderr: Str, sample: Strand, start: Start) {
  expect picture.letters.map(letter => letter.name).join("") == sample.letters
  expect picture.letters.map(letter => letter.tooltip) == tooltips(sample, start)

  stops = stops_along_backbone(picture)
  expect stops.size == sample.size()
  expect stops.first() == 0 and stops.last() == picture.backbone.size - 1

  // A rung or an arc runs between each pair's letters, and there are no others.
  bows = picture.arcs.map(arc => Line { from: arc.from, to: arc.to })
  joins = sample.pairs().map(pair => join_of(picture, pair))
  expect picture.rungs.size + bows.size == joins.size
  expect joins.all(join => picture.rungs.has(join) or bows.has(join))

  // The size of the largest set is proved, so it's taken from the program.
  rungs = sample.pairs().filter(pair => picture.rungs.has(join_of(picture, pair)))
  expect rungs.size == nesting.split(sample).nested.size
  expect not rungs.any(a => rungs.any(b => a.left < b.left < a.right < b.right))

  expect keeps_branch_order(picture, rungs)
  check_overlaps(picture, stderr, touching.contacts(picture, stops, rungs, rounding), start)
  if picture.halos.is_empty() { check_arcs_show(picture, picture.labels) }
  check_frame(picture)
  check_labels(picture, start)
  check_labels_cover_nothing(picture)
  check_named_pairs(picture, sample.pairs().filter(pair => not rungs.has(pair)), start)
}

// Enough of each arc lies outside the letters and `labels`, all taken together.
pub fn check_arcs_show(picture: Picture, labels: [viewer.Label]) {
  for arc in picture.arcs {
    expect showing.pixels_of(arc, picture, labels) > 12.0 - showing.tolerance
  }
}

// No label covers a letter or another label. A number's white edge may graze a letter's outline.
pub fn check_labels_cover_nothing(picture: Picture) {
  for index, label in picture.labels {
    is_end = label.text.ends_with("′")
    covered = picture.letters.filter(letter => {
      label.distance_to(letter.at) < (if is_end { letter.radius } else { 0.4 * step }) - rounding
    })

    expect covered == []
    for other in picture.labels[..index] {
      apart = (label.center - other.center).abs() - label.half_size - other.half_size
      expect max(apart.x, apart.y) > -rounding
    }
  }
}

// Each tick leaves the letter that its label names, no label is repeated, and the numbers rise.
pub fn check_labels(picture: Picture, start: Start) {
  last = start + picture.letters.size - 1
  texts = picture.labels.map(label => label.text)
  expect texts[..2] == ["5′", "3′"] and Set.of(texts).size == texts.size
  expect texts[2..].filter_map(text => text.to_int()).is_sorted()

  for label in picture.labels {
    position = match label.text {
      "5′" => start
      "3′" => last
      else => label.text.to_int() else panic("{label.text} isn't a number")
    }

    letter = picture.letters[position - start]
    expect letter.radius - 1.5 < (label.tick.from - letter.at).length() < letter.radius

    // The tick ends at the text's edge, which is more than a step from the middle of a long number.
    digits = F64(label.text.char_count())
    expect (label.center - label.tick.to).length() < max(step, 3.5 * digits)
    expect any due in max(position - 3, start)..=min(position + 3, last) {
      due == start or due == last or due % 10 == 0
    }
  }
}

// The caption names the first 40 interlocked pairs.
fn check_named_pairs(picture: Picture, interlocked: [Pair], start: Start) {
  words = picture.caption.flat_map(row => row.text.words().list())
  expect words.filter(word => word.contains("–")).map(word => "{word.trim_suffix(",")}")
    == interlocked.first_items(40).map(pair => "{start + pair.left}–{start + pair.right}")
}

// The whole drawing is inside the frame and above the caption, which is inside the frame too. The
// viewer chooses the font, so a character is taken to be a little over half as wide as it's tall.
pub fn check_frame(picture: Picture) {
  Line { from: corner, to: far_corner } = picture.frame
  var bottom = far_corner.y
  for row in reverse picture.title + picture.caption {
    width = 0.56 * row.font_size * F64(row.text.char_count())
    expect corner.x < row.start.x and row.start.x + width < far_corner.x
    expect row.start.y + 0.25 * row.font_size < bottom
    bottom = row.start.y - 0.75 * row.font_size
  }

  points = picture.backbone + picture.arcs.flat_map(arc => points_on(arc))
  discs = picture.loops
    + picture.halos
    + picture.letters.map(letter => Disc { center: letter.at, radius: letter.radius })
    + points.map(center => Disc { center, radius: 1.0 })

  for Disc { center, radius } in discs {
    expect corner.x < center.x - radius and center.x + radius < far_corner.x
    expect corner.y < center.y - radius and center.y + radius < bottom
  }

  // A long number is wider, but no taller. Its type is 11 pixels high.
  for viewer.Label { text, center, .. } in picture.labels {
    half_width = max(5.5, 3.1 * F64(text.char_count()))
    expect corner.x < center.x - half_width and center.x + half_width < far_corner.x
    expect corner.y < center.y - 11.0 and center.y + 11.0 < bottom
  }
}

// An arc that's n pixels long strays about n / count² from the nearest of these.
fn points_on(arc: viewer.Curve) -> List<Spot> {
  count = (arc.to - arc.from).length().sqrt().to_int_clamped(2, 1 << 20)
  List.filled_by(count + 1, index => arc.spot_at(F64(index) / F64(count)))
}

fn check_overlaps(picture: Picture, stderr: Str, contacts: [touching.Contact], start: Start) {
  reports = stderr.lines().map(line => {
    line.strip_prefix("rnadraw: overlap remains at ") else panic("{line} isn't an overlap")
  })

  // All ink that touches is reported, and no other. Within rounding, it may go either way.
  reported = reports.flat_map(report => letters_in(report, start))
  touched = contacts.filter(contact => contact.gap < -rounding).flat_map(contact => contact.letters)
  expect touched.filter(letter => not reported.has(letter)) == []
  near = Set.of(contacts.flat_map(contact => contact.letters))
  expect reported.filter(letter => not near.has(letter)) == []
  expect Set.of(reported).size == reported.size

  // The picture marks the same letters, and lists the same places until it runs out of rows.
  expect picture.halos.map(halo => halo.center) == reported.map(at => picture.letters[at].at)
  whole = reports.map(report => "Overlap remains at {report}").join(" ")
  caption = picture.caption_rows()
  rows = caption[caption.find_where(row => row.starts_with("Overlap")) else caption.size..]
  if rows.size <= 12 {
    expect rows.join(" ") == whole
  } else {
    expect rows.size == 13 and rows[12].starts_with("and more, in {reports.size} place")
    expect whole.starts_with(rows[..12].join(" ") + " ")
  }
}

// Reads positions such as "12-18, 40", which count from `start`.
fn letters_in(positions: Str, start: Start) -> List<Size> {
  var letters = List<Size>()
  for run in positions.split(',') {
    ends = run.trim().split('-').map(end => end.to_int() else panic("{run} isn't a run"))
    for position in ends[0]..=ends[ends.size - 1] { letters.push(position - start) }
  }

  letters
}

fn tooltips(sample: Strand, start: Start) -> List<Text> {
  names = List.filled_by(sample.size(), at => "{sample.letters[at..at + 1]}{start + at}")
  List.filled_by(names.size, at => match sample.partners[at] {
    some(partner) => "{names[at]} pairs with {names[partner]}"
    none => names[at]
  })
}

// Follows the backbone, and returns the point at which it meets each letter in turn.
fn stops_along_backbone(picture: Picture) -> List<Size> {
  var stops = List<Size>()
  for index, point in picture.backbone {
    if picture.letters.get(stops.size)?.at == point { stops.push(index) }
  }

  stops
}

fn join_of(picture: Picture, pair: Pair) -> Line {
  Line { from: picture.letters[pair.left].at, to: picture.letters[pair.right].at }
}

// Whether each loop's letters and branches go around it just once, clockwise, in strand order.
fn keeps_branch_order(picture: Picture, rungs: [Pair]) -> Bool {
  closes_at = Map.of(rungs, pair => (pair.left, pair.right))
  innermost = rungs.filter(pair => closes_at.get(pair.left + 1) != pair.right - 1)
  if innermost.size != picture.loops.size { return false }

  for pair in innermost {
    rim = [picture.letters[pair.left].at]
      + rim_of(picture, closes_at, pair.left + 1, pair.right)
      + [picture.letters[pair.right].at]

    has_disc = picture.loops.any(disc => {
      rim.all(at => is_on_rim(at, disc)) and goes_around(rim, disc.center)
    })

    if not has_disc { return false }
  }

  exterior = rim_of(picture, closes_at, 0, picture.letters.size)
  first_stem = rungs.first() else return true
  goes_around(exterior, center_behind(join_of(picture, first_stem), exterior))
}

// Returns the loose letters in `from..to`, and the first pair of each branch there.
fn rim_of(picture: Picture, closes_at: Map<Size, Size>, from: Size, to: Size) -> List<Spot> {
  var rim = List<Spot>(), letter = from
  while letter < to {
    rim.push(picture.letters[letter].at)
    letter = closes_at.get(letter) else letter + 1
  }

  rim
}

// A neck holds a lone pair up to half a step outside the circle.
fn is_on_rim(at: Spot, disc: Disc) -> Bool {
  error = rounding + 0.05  // The radius is rounded too.
  -error < (at - disc.center).length() - disc.radius < step / 2.0 + error
}

fn goes_around(rim: [Spot], center: Spot) -> Bool {
  angles = rim.map(at => (at.y - center.y).atan2(at.x - center.x))
  turns = angles.map(angle => (angle - angles[0]).floor_mod(tau))
  every next in 1..turns.size { turns[next - 1] < turns[next] }
}

// The exterior loop has no tint to show its center. That lies behind any of its stems, and is as
// far from there as from the rest of the rim.
fn center_behind(rung: Line, rim: [Spot]) -> Spot {
  middle = rung.from.mix(rung.to, 0.5)
  inward = (rung.to - rung.from).perpendicular().normalize_or_zero()
  farthest = rim.map(at => at - middle).max_by(offset => offset.length()) else panic("no rim")
  middle + inward * (farthest.length_squared() / max(2.0 * farthest.dot(inward), 1.0))
}

test "the audit notices branches that have changed places, on any loop" {
  (brackets, one, other) =
    each(("((.((...)).((...)).))", 3, 11), ("((...)).((...)).((...))", 8, 16))
  sample = samples.from_brackets(brackets)
  var picture = viewer.view(svg.render(drawing.draw(sample)))
  expect keeps_branch_order(picture, sample.pairs())

  for offset in 0..7 { picture.letters.swap(one + offset, other + offset) }
  expect not keeps_branch_order(picture, sample.pairs())
}
