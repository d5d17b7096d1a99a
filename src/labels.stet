// Numbers the strand, and marks its ends, in places where the labels cover nothing.
import math { pi }
import vectors { vec2 }
import ./grid { Grid }
import ./ink { Patch }
import ./layout { Layout, Vec, letter_radius }
import ./nesting { Split }
import ./strand { Start }
import ./watch { Watch }

// The tick runs from the letter's edge to the text, which fills the patch.
pub data Label { text: Text, letter: Size, tick: (Vec, Vec), patch: Patch }

pub data Labels { five_prime: Label, three_prime: Label, numbers: List<Label> }

const interval = 10

// A number that has no room moves to a letter this far along, and changes to match.
const shifts = [0, 1, -1, 2, -2, 3, -3]

const tick_lengths = [0.3, 0.8, 1.4]
const turns_each_way = 12

// An end's mark that has no room nearby goes out by this much at each try.
const tick_growth = 0.6

// Things that a label has to keep clear of, as discs, and the arcs that it mustn't hide.
type Obstacles {
  discs: List<(Vec, F64)>,
  nearby: Grid,
  letters: List<(Vec, F64)>,  // These are the letters again, with their outlines and rings.
  arc_watch: Watch?,
}

// The label gives its own letter's number, which is at most three from the first letter's, the last
// letter's or a multiple of ten.
pub spec fn Label.is_true_number(self, strand_size: Int, start: Start) -> Bool {
  number = start + @letter
  nearest_ten = (number + 5) / 10 * 10
  @letter < strand_size
    and @text == signed_decimal(number)
    and (@letter <= 3 or @letter >= strand_size - 4 or (nearest_ten - number).abs() <= 3)
}

// Each number is farther along the strand than the one before it.
pub spec fn are_in_order(numbers: [Label]) -> Bool {
  every next in 1..numbers.size { numbers[next - 1].letter < numbers[next].letter }
}

// Places 5′, then 3′, and then the numbers in order, each in the room that those before it leave.
// Given a watch on the arcs, they leave enough of each to see.
pub fn place(placed: Layout, split: Split, take arc_watch: Watch?, start: Start) -> Labels {
  claim result.five_prime.text == "5′" and result.five_prime.letter == 0
  claim result.three_prime.text == "3′" and result.three_prime.letter == placed.letters.size - 1
  claim every label in result.numbers { label.is_true_number(placed.letters.size, start) }
  claim are_in_order(result.numbers)

  var obstacles = obstacles_of(placed, split, arc_watch)
  forward = directions_of_travel(placed)
  last = placed.letters.size - 1
  five_prime = obstacles.mark_end("5′", 0, placed.letters[0], -forward[0], [])
  obstacles.add_label(five_prime)
  three_prime = obstacles.mark_end("3′", last, placed.letters[last], forward[last], [five_prime])
  obstacles.add_label(three_prime)
  numbers = place_numbers(edit obstacles, placed.letters, forward, start)
  Labels { five_prime, three_prime, numbers }
}

pub fn Labels.all(self) -> List<Label> { [@five_prime, @three_prime] + @numbers }

fn place_numbers(
  edit obstacles: Obstacles,
  letters: [Vec],
  forward: [Vec],
  start: Start,
) -> List<Label> {
  claim every label in result { label.is_true_number(letters.size, start) }
  claim are_in_order(result)

  var numbers = List<Label>()
  for target in numbered_letters(letters.size, start) {
    first_free = if numbers.last() is some(previous) { previous.letter + 1 } else { 0 }
    if first_free == target + 1 { continue }  // The number before has moved to this letter.

    for shift in shifts {
      letter = target + shift
      if not (first_free <= letter < letters.size) { continue }

      // The strand runs clockwise, so its outside is on its left.
      outside = -forward[letter].perpendicular()
      label =
        obstacles.find_room("{start + letter}", letter, letters[letter], outside) else continue
      obstacles.add_label(label)
      numbers.push(label)
      break
    }
  }

  numbers
}

// The first letter, each whose number is a multiple of ten, and the last.
fn numbered_letters(size: Size, start: Start) -> List<Size> {
  List<Size>
    .filled_by(size, letter => letter)
    .filter(letter => letter == 0 or (start + letter) % interval == 0 or letter == size - 1)
}

// Returns a unit vector for each letter.
fn directions_of_travel(placed: Layout) -> List<Vec> {
  points = placed.backbone
  var directions = List<Vec>()
  for index, point in points {
    if not point.is_letter { continue }
    along = points[min(index + 1, points.size - 1)].at - points[max(index - 1, 0)].at
    directions.push(along.normalize() else vec2(1.0, 0.0))  // A lone letter has no direction.
  }

  directions
}

fn label_toward(text: Str, letter: Size, at: Vec, direction: Vec, tick_length: F64) -> Label {
  half_size = vec2(0.13 * F64(text.char_count()) + 0.05, 0.24)
  tip = at + direction * (letter_radius + tick_length)
  to_edge = min(half_size.x / direction.x.abs(), half_size.y / direction.y.abs())
  tick = (at + direction * letter_radius, tip)
  Label { text, letter, tick, patch: Patch { center: tip + direction * to_edge, half_size } }
}

fn Label.text_discs(self) -> List<(Vec, F64)> {
  reach = vec2(max(@patch.half_size.x - 0.15, 0.0), 0.0)
  List.filled_by(5, i => (@patch.center + reach * (F64(i) / 2.0 - 1.0), 0.3))
}

fn Label.tick_discs(self) -> List<(Vec, F64)> {
  count = ((@tick.1 - @tick.0).length() / 0.3).ceil().to_int() else panic("a tick is finite")
  pieces = max(count, 5)
  List.filled_by(pieces, i => (@tick.0.mix(@tick.1, F64(i + 1) / F64(pieces)), 0.03))
}

fn obstacles_of(placed: Layout, split: Split, take arc_watch: Watch?) -> Obstacles {
  letters = ink.letter_discs(placed, split.interlocked).map(disc => (disc.center, disc.radius))
  var obstacles = Obstacles { discs: [], nearby: Grid.new(1.0), letters, arc_watch }

  for at in placed.letters { obstacles.add(at, letter_radius) }
  for next in 1..placed.backbone.size {
    obstacles.add_line(placed.backbone[next - 1].at, placed.backbone[next].at)
  }

  for pair in split.nested {
    obstacles.add_line(placed.letters[pair.left], placed.letters[pair.right])
  }

  obstacles
}

fn Obstacles.add(edit self, at: Vec, radius: F64) {
  @nearby.add(at, @discs.size)
  @discs.push((at, radius))
}

fn Obstacles.add_line(edit self, from: Vec, to: Vec) {
  for i in 0..4 { @add(from.mix(to, (F64(i) + 0.5) / 4.0), 0.14) }
}

fn Obstacles.add_label(edit self, label: Label) {
  for (at, radius) in label.text_discs() + label.tick_discs() { @add(at, max(radius, 0.14)) }
  if edit @arc_watch is some(arcs) { arcs.add(label.patch) }
}

fn Obstacles.has_room(self, at: Vec, radius: F64) -> Bool {
  @nearby.find_near(at, index => (@discs[index].0 - at).length() < @discs[index].1 + radius) is none
}

fn Obstacles.hides_arc(self, patch: Patch) -> Bool {
  @arc_watch is some(arcs) and not arcs.allows(patch)
}

// Whether these discs of the label touch nothing, and it hides no arc.
fn Obstacles.fits(self, label: Label, discs: [(Vec, F64)]) -> Bool {
  discs.all(((center, radius)) => @has_room(center, radius)) and not @hides_arc(label.patch)
}

// Prefers a short tick, and then a direction that's near `preferred`.
fn Obstacles.find_room(self, text: Str, letter: Size, at: Vec, preferred: Vec) -> Label? {
  for tick_length in tick_lengths {
    for direction in directions_from(preferred) {
      label = label_toward(text, letter, at, direction, tick_length)
      if @fits(label, label.text_discs() + label.tick_discs()) { return label }
    }
  }

  none
}

// An end is marked even if there's no room nearby. Its mark may then lie on the strand's lines, but
// on no letter or `earlier` mark. Or else it goes farther out, on a tick that may cross the strand.
// Outside the drawing, there's always room.
fn Obstacles.mark_end(
  self,
  text: Str,
  letter: Size,
  at: Vec,
  away: Vec,
  earlier: [Label],
) -> Label {
  if @find_room(text, letter, at, away) is some(label) { return label }

  squeezed = label_toward(text, letter, at, away, tick_lengths[0])
  patch = squeezed.patch
  if not patch.touches_any(@letters)
      and not earlier.any(mark => patch.overlaps(mark.patch))
      and not @hides_arc(patch) {
    return squeezed
  }

  var tick_length = tick_lengths[1]
  loop {
    for direction in directions_from(away) {
      label = label_toward(text, letter, at, direction, tick_length)
      if @fits(label, label.text_discs())
          and not earlier.any(mark => mark.patch.touches_any(label.tick_discs())) {
        return label
      }
    }

    tick_length += tick_growth
  }
}

// Goes all around, by turning farther and farther to each side.
fn directions_from(preferred: Vec) -> List<Vec> {
  var directions = List<Vec>()
  for turn in 0..=turns_each_way {
    for side in [1.0, -1.0] {
      directions.push(
        preferred.rotate(layout.direction(side * pi * F64(turn) / F64(turns_each_way)))
      )
    }
  }

  directions
}
