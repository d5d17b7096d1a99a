import random
import ./arcs { Arc }
import ./audit
import ./drawing { Drawing }
import ./samples
import ./showing
import ./sketches { coil_around, layout_of }
import ./strand { Pair, Strand }
import ./svg
import ./viewer
import ./widening

fn texts_for(brackets: Str) -> List<Text> {
  drawing.draw(samples.from_brackets(brackets)).labels.all().map(label => label.text)
}

expect texts_for(".") == ["5′", "3′", "1"]
expect texts_for("(((....)))") == ["5′", "3′", "1", "10"]
expect texts_for("..((((((.......))))))..") == ["5′", "3′", "1", "10", "20", "23"]

fn distance_to_box(label: Label, at: Vec) -> F64 {
  ((at - label.patch.center).abs() - label.patch.half_size).max(vec2(0.0, 0.0)).length()
}

test "each number is right, covers no letter or label, and is near the one before" (
  seed: u64,
  size: u8,
  far: Start,
) {
  start = each(1, far)
  picture = drawing.draw(samples.branched(3 * Int(size), seed), 100, start)
  letters = picture.layout.letters
  var previous = -1
  for label in picture.labels.numbers {
    expect label.text == "{start + label.letter}"
    expect (label.tick.from - letters[label.letter]).length().is_near(letter_radius, 1e-6)
    expect letters.all(at => distance_to_box(label, at) > letter_radius - 0.05)
    expect picture.labels.all().count(other => distance_to_box(label, other.patch.center) < 0.2)
      == 1
    expect previous < label.letter <= previous + 2 * interval
    previous = label.letter
  }

  expect previous >= letters.size - interval
}

const no_pairs = Split { nested: [], interlocked: [] }

// Lays the strand along a line, and winds its backbone around the letters whose numbers are
// `blocked`.
fn numbers_along_line(size: Size, blocked: [Size], start: Start = 1) -> List<Text> {
  letters = List.filled_by(size, at => (10.0 * F64(at), 0.0))
  bends = List<List<Vec>>.filled_by(size, at => {
    if blocked.has(start + at) { coil_around(letters[at].0, 0.0) } else { [] }
  })

  place(layout_of(letters, bends), no_pairs, none, start).numbers.map(label => label.text)
}

test "a number with no room moves to the nearest letter that has some, at most three along" {
  expect numbers_along_line(25, []) == ["1", "10", "20", "25"]
  expect numbers_along_line(25, [10]) == ["1", "11", "20", "25"]
  expect numbers_along_line(25, [10, 11]) == ["1", "9", "20", "25"]
  expect numbers_along_line(25, [9, 10, 11]) == ["1", "12", "20", "25"]
  expect numbers_along_line(25, [9, 10, 11, 12]) == ["1", "8", "20", "25"]
  expect numbers_along_line(25, [8, 9, 10, 11, 12]) == ["1", "13", "20", "25"]
  expect numbers_along_line(25, [8, 9, 10, 11, 12, 13]) == ["1", "7", "20", "25"]
  expect numbers_along_line(25, [7, 8, 9, 10, 11, 12, 13]) == ["1", "20", "25"]
}

test "a number doesn't move off the strand, or back as far as the number before it" {
  expect numbers_along_line(25, [1, 25]) == ["2", "10", "20", "24"]
  expect numbers_along_line(25, [1, 2, 3, 4, 22, 23, 24, 25]) == ["10", "20"]
  expect numbers_along_line(11, [11]) == ["1", "10"]
  expect numbers_along_line(11, [10]) == ["1", "11"]
  expect numbers_along_line(12, [12]) == ["1", "10", "11"]
  expect numbers_along_line(12, [11, 12]) == ["1", "10"]
  expect numbers_along_line(12, [10, 12]) == ["1", "11"]
  expect numbers_along_line(11, [9, 10, 11]) == ["1", "8"]
  expect numbers_along_line(3, [1, 3]) == ["2"]
}

test "the numbers rise, whichever of the last six letters have no room" {
  for size in 1..=24 {
    for crowding in 0..64 {
      blocked = List<Size>
        .filled_by(size, at => at + 1)
        .filter(position => ((crowding >> (size - position)) & 1) == 1)
      numbers = numbers_along_line(size, blocked).filter_map(text => text.to_int())
      expect every next in 1..numbers.size { numbers[next - 1] < numbers[next] }
    }
  }
}

test "the first, the last and each multiple of ten are numbered, from any start" (
  start: Start,
  extra: u8,
) {
  last = start + Int(extra) % 40
  var due = List<Text>()
  for number in start..=last {
    if number == start or number == last or "{number}".ends_with("0") { due.push("{number}") }
  }

  expect numbers_along_line(last - start + 1, [], start) == due
}

test "a number with no room moves or is left out alike from any start" {
  expect numbers_along_line(25, [1397, 1410], 1397) == ["1398", "1400", "1411", "1420", "1421"]
  expect numbers_along_line(25, [1407, 1408, 1409, 1410, 1411, 1412, 1413, 1421], 1397)
    == ["1397", "1400", "1420"]
}

test "a first number that moves onto a multiple of ten serves for both" {
  expect numbers_along_line(15, [1399], 1399) == ["1400", "1410", "1413"]
  expect numbers_along_line(15, [1397, 1398, 1399], 1397) == ["1400", "1410", "1411"]
  expect numbers_along_line(15, [1400], 1399) == ["1399", "1401", "1410", "1413"]
  expect numbers_along_line(15, [1399, 1400], 1399) == ["1401", "1402", "1410", "1413"]
}

test "the numbers rise, and each that has room is shown, however crowded the first letters are" {
  (start, size) = (each(1396..=1400), each(3, 8))
  for crowding in 0..64 {
    all = List<Size>.filled_by(size, at => start + at)
    blocked = all.filter(number => ((crowding >> (number - start)) & 1) == 1)
    numbers = numbers_along_line(size, blocked, start).filter_map(text => text.to_int())
    expect every next in 1..numbers.size { numbers[next - 1] < numbers[next] }

    due = all.filter(number => number == start or number == 1400 or number == all.last())
    expect due.all(number => blocked.has(number) or numbers.has(number))
  }
}

// Ten starts in a row give each letter its turn to be numbered.
test "every arc shows in a picture with no overlap, however the strand is numbered" (
  size: u8,
  seed: u64,
  digits: u8,
) {
  set_time_limit(120s)
  sample = samples.huddled(Int(size) / 4 + 120, seed)
  first = 10.pow(digits % 9)
  for start in first..first + 10 {
    picture = viewer.view(svg.render(drawing.draw(sample, 100, start)))
    if picture.halos.is_empty() { audit.check_arcs_show(picture, picture.labels) }
  }
}

// Gives each two neighbors an arc, which only just shows, so that most labels have one in their
// way.
fn with_short_arcs(sample: Strand, start: Start) -> Drawing {
  var picture = drawing.draw(sample, 100, start)
  pairs = List.filled_by(sample.size() / 2, at => Pair { left: 2 * at, right: 2 * at + 1 })
  picture.arcs = widening.uncover(picture.layout, arcs.route(picture.layout, pairs))
  picture
}

test "labels give way to the arcs that they would hide, and to no others" (
  size: u8,
  seed: u64,
  digits: u8,
) {
  start = 10.pow(digits % 9)
  var picture = with_short_arcs(samples.branched(Int(size) / 8 + 10, seed), start)
  if not picture.overlaps.is_empty() { return }

  heedless = picture.labels.all()
  before = viewer.view(svg.render(picture))
  split = Split { nested: picture.rungs, interlocked: [] }
  picture.labels = place(picture.layout, split, Watch.new(picture.layout, picture.arcs), start)
  after = viewer.view(svg.render(picture))
  audit.check_arcs_show(after, after.labels)

  // The first label that has moved came within about two pixels of hiding an arc.
  heedful = picture.labels.all()
  moved = List.filled_by(heedless.size, at => at).first_where(at => heedful.get(at) != heedless[at])
    else return
  padded = before.labels[..moved + 1].map(label => viewer.Label {
    ..label,
    half_size: label.half_size + vec2(2.2, 0.6),
  })

  expect before.arcs.any(arc => showing.pixels_of(arc, before, padded) < 12.0 + showing.tolerance)
}

// The backbone is wound around the first letter, and an arc runs past where 5′ would go.
test "an end's label that has no room goes farther out, and doesn't hide an arc" {
  bends = [vec2(1.0, 0.0)] + coil_around(0.0, 0.0)
  placed = layout_of([(0.0, 0.0), (-1.0, -0.8), (-1.0, 0.8)], [bends])
  arc = Arc {
    pair: Pair { left: 1, right: 2 },
    from: placed.letters[1],
    control: vec2(-1.0, 0.0),
    to: placed.letters[2],
  }

  expect distance_to_box(place(placed, no_pairs, none, 1).five_prime, arc.control) == 0.0

  label = place(placed, no_pairs, Watch.new(placed, [arc]), 1).five_prime
  expect [-0.4, -0.2, 0.0, 0.2, 0.4].all(y => distance_to_box(label, vec2(-1.0, y)) > 0.0)
}

test "in any tangle, both ends are labeled inside the frame, and no label covers a letter" (
  family: samples.Family,
  size: u8,
  seed: u64,
  start: Start,
) {
  sample = samples.of_family(family, size, seed)
  picture = viewer.view(svg.render(drawing.draw(sample, each(none, 1), start)))
  audit.check_labels(picture, start)
  audit.check_frame(picture)
  audit.check_labels_cover_nothing(picture)
}

// Both ends are in the middle of the heap, and may be in just the same place.
test "the ends' labels get out of a heap of letters, and cover neither those nor each other" (
  size: u8,
  apart: u8,
  seed: u64,
) {
  var rng = random.new(seed)
  side = 0.5 * F64(size).sqrt()
  heap = List.filled_by(size, _ => ((rng.float() - 0.5) * side, (rng.float() - 0.5) * side))
  placed = layout_of([(0.0, 0.0)] + heap + [(F64(apart % 8) / 10.0, 0.0)])
  letters = placed.letters
  Labels { five_prime, three_prime, .. } = place(placed, no_pairs, none, 1)
  for (label, end) in [(five_prime, letters[0]), (three_prime, letters[letters.size - 1])] {
    expect letters.all(at => distance_to_box(label, at) >= letter_radius)
    expect (label.tick.from - end).length().is_near(letter_radius, 1e-6)
    expect distance_to_box(label, label.tick.to) < 1e-6
  }

  gap = (five_prime.patch.center - three_prime.patch.center).abs()
    - five_prime.patch.half_size
    - three_prime.patch.half_size
  expect max(gap.x, gap.y) >= 0.0
}

// Only the backbone is in the way, and the ends are too close for both labels to be beside them.
test "an end's label that has no room stays beside it, unless it would cover the other end's" {
  bends = [vec2(0.6, 0.0)] + coil_around(0.0, 0.0) + [vec2(0.6, 0.1)]
  placed = layout_of([(0.0, 0.0), (0.0, 0.1)], [bends])
  Labels { five_prime, three_prime, .. } = place(placed, no_pairs, none, 1)
  expect (five_prime.tick.to - five_prime.tick.from).length().is_near(tick_lengths[0], 1e-6)
  expect five_prime.patch.center.x < 0.0 and five_prime.patch.center.y == 0.0
  expect (three_prime.tick.to - three_prime.tick.from).length() > tick_lengths[0] + 0.1
  expect (three_prime.patch.center - five_prime.patch.center).length() > 0.6
}
