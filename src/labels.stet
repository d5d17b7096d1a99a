// Labels the strand's ends with 5′ and 3′, and numbers its letters. Lengths are in steps.
//
// No label's text covers a letter or another label. A number's text keeps off the backbone and the
// rungs too, or the number is left out. An end is always labeled, so in a tangle its text may lie
// on those lines, or its tick may cross the strand. Any label may lie on part of an arc.
import math { pi }
import vectors { vec2 }
import ./ink { Patch, Tick }
import ./layout { Layout, Vec, letter_radius }
import ./nesting { Split }
import ./obstacles { Leeway, Obstacles }
import ./strand { Start }
import ./watch { Watch }

// The text fills the patch.
pub data Label { text: Text, letter: Size, tick: Tick, patch: Patch }

pub data Labels { five_prime: Label, three_prime: Label, numbers: List<Label> }

// A label that has yet to find its place. Its letter is `at` this spot, and it would best lie in
// the `preferred` direction from there.
data Request { text: Text, letter: Size, at: Vec, preferred: Vec }

const interval = 10

// A number that has no room moves to a letter this far along, and changes to match.
const shifts = [0, 1, -1, 2, -2, 3, -3]

// A label tries these ticks in turn, each in directions that are 15 degrees apart.
const tick_lengths = [0.3, 0.8, 1.4]
const turns_each_way = 12

// An end's label that has no room nearby goes out by this much at each try.
const tick_growth = 0.6

// These fit style.svg's type for labels, which is 11 pixels of Helvetica with a white edge. Each is
// about what its ink takes up, and the height has the edge in it.
const half_digit_width = 0.13
const white_edge = 0.05
const half_text_height = 0.24

// The label gives its own letter's number, which is at most three from the first letter's, the last
// letter's or a multiple of ten.
pub spec fn Label.is_true_number(self, strand_size: Int, start: Start) -> Bool {
  number = start + @letter
  nearest_ten = (number + 5) / 10 * 10
  @letter < strand_size
    and @text == signed_decimal(number)
    and (@letter <= 3 or @letter >= strand_size - 4 or (nearest_ten - number).abs() <= 3)
}

// Each number is farther along the strand than the one before it.
pub spec fn are_in_order(numbers: [Label]) -> Bool {
  every next in 1..numbers.size { numbers[next - 1].letter < numbers[next].letter }
}

// Places 5′, then 3′, and then the numbers in order, each in the room that those before it leave.
// Given a watch on the arcs, they leave enough of each to see.
pub fn place(placed: Layout, split: Split, take arc_watch: Watch?, start: Start) -> Labels {
  claim result.five_prime.text == "5′" and result.five_prime.letter == 0
  claim result.three_prime.text == "3′" and result.three_prime.letter == placed.letters.size - 1
  claim every label in result.numbers { label.is_true_number(placed.letters.size, start) }
  claim are_in_order(result.numbers)

  var obstacles = Obstacles.new(placed, split, arc_watch)
  forward = directions_of_travel(placed)
  last = placed.letters.size - 1
  five_prime = place_end(edit obstacles, Request {
    text: "5′",
    letter: 0,
    at: placed.letters[0],
    preferred: -forward[0],
  })

  three_prime = place_end(edit obstacles, Request {
    text: "3′",
    letter: last,
    at: placed.letters[last],
    preferred: forward[last],
  })

  numbers = place_numbers(edit obstacles, placed.letters, forward, start)
  Labels { five_prime, three_prime, numbers }
}

pub fn Labels.all(self) -> List<Label> { [@five_prime, @three_prime] + @numbers }

fn place_end(edit obstacles: Obstacles, request: Request) -> Label {
  label = request.try_nearby(obstacles)
    else request.try_beside_letter(obstacles)
    else request.go_farther_out(obstacles)
  obstacles.add_label(label.patch, label.tick)
  label
}

fn place_numbers(
  edit obstacles: Obstacles,
  letters: [Vec],
  forward: [Vec],
  start: Start,
) -> List<Label> {
  claim every label in result { label.is_true_number(letters.size, start) }
  claim are_in_order(result)

  var numbers = List<Label>()
  for target in numbered_letters(letters.size, start) {
    first_free = if numbers.last() is some(previous) { previous.letter + 1 } else { 0 }
    if first_free == target + 1 { continue }  // The number before has moved to this letter.

    for shift in shifts {
      letter = target + shift
      if not (first_free <= letter < letters.size) { continue }

      // The strand runs clockwise, so its outside is on its left.
      outside = -forward[letter].perpendicular()
      request = Request {
        text: "{start + letter}",
        letter,
        at: letters[letter],
        preferred: outside,
      }

      label = request.try_nearby(obstacles) else continue
      obstacles.add_label(label.patch, label.tick)
      numbers.push(label)
      break
    }
  }

  numbers
}

// The first letter, each whose number is a multiple of ten, and the last.
fn numbered_letters(size: Size, start: Start) -> List<Size> {
  List<Size>
    .filled_by(size, letter => letter)
    .filter(letter => letter == 0 or (start + letter) % interval == 0 or letter == size - 1)
}

// Returns a unit vector for each letter.
fn directions_of_travel(placed: Layout) -> List<Vec> {
  points = placed.backbone
  var directions = List<Vec>()
  for index, point in points {
    if not point.is_letter { continue }
    along = points[min(index + 1, points.size - 1)].at - points[max(index - 1, 0)].at
    directions.push(along.normalize() else vec2(1.0, 0.0))  // A lone letter has no direction.
  }

  directions
}

// Prefers a short tick, and then a direction that's near the preferred one.
fn Request.try_nearby(self, obstacles: Obstacles) -> Label? {
  for tick_length in tick_lengths {
    if @try_around(obstacles, tick_length, :strict) is some(label) { return label }
  }

  none
}

// Stays just where it would like to be, even on the strand's lines.
fn Request.try_beside_letter(self, obstacles: Obstacles) -> Label? {
  @try_toward(obstacles, @preferred, tick_lengths[0], :on_lines)
}

// Goes out on an ever longer tick. Outside the drawing, there's always room.
fn Request.go_farther_out(self, obstacles: Obstacles) -> Label {
  var tick_length = tick_lengths[1]
  loop {
    if @try_around(obstacles, tick_length, :crossing_tick) is some(label) { return label }
    tick_length += tick_growth
  }
}

// Tries all around the letter, by turning farther and farther to each side.
fn Request.try_around(self, obstacles: Obstacles, tick_length: F64, leeway: Leeway) -> Label? {
  for turn in 0..=turns_each_way {
    for side in [1.0, -1.0] {
      direction = @preferred.rotate(layout.direction(side * pi * F64(turn) / F64(turns_each_way)))
      if @try_toward(obstacles, direction, tick_length, leeway) is some(label) { return label }
    }
  }

  none
}

// Returns the label whose tick runs this way and ends on its patch's edge, if that has room.
fn Request.try_toward(
  self,
  obstacles: Obstacles,
  direction: Vec,
  tick_length: F64,
  leeway: Leeway,
) -> Label? {
  half_size = vec2(half_digit_width * F64(@text.char_count()) + white_edge, half_text_height)
  tick = Tick {
    from: @at + direction * letter_radius,
    to: @at + direction * (letter_radius + tick_length),
  }

  to_edge = min(half_size.x / direction.x.abs(), half_size.y / direction.y.abs())
  patch = Patch { center: tick.to + direction * to_edge, half_size }
  if not obstacles.has_room(patch, tick, leeway) { return none }
  Label { text: @text, letter: @letter, tick, patch }
}
