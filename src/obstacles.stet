// Says whether a label has room, among the strand and the labels before it. Lengths are in steps.
//
// A label has two shapes. Its patch is its ink, which says just what it would cover. Its discs are
// the room that it would like: a little more than its ink, and with round corners. The strand is
// made of discs too, and all are small, so a grid finds those that touch however long a number is.
import vectors { vec2 }
import ./grid { Grid }
import ./ink { Patch, Tick }
import ./layout { Circle, Layout, Vec, letter_radius }
import ./nesting { Split }
import ./watch { Watch }

// A label's text asks for a row of discs. They're a little taller than its patch, and the outer two
// are centered this far inside its ends, where they still take in its corners.
const discs_per_text = 5
const text_radius = 0.3
const text_inset = 0.15

// A tick asks only for about its own width, so that it can slip between things.
const tick_radius = 0.03
const max_tick_spacing = 0.3
const min_discs_per_tick = 5

// A line that's already drawn is a row of discs. They're wider than its ink, so that they just meet
// along the backbone's longest link.
const discs_per_line = 4
const line_radius = 0.14

// No two discs that touch have their centers farther apart than this.
const reach = 1.0

// What a label is allowed to lie on. None of these lets its text cover a letter or another label,
// or hide an arc that's watched.
pub type Leeway =
  | strict         // Its text and its tick keep clear of everything.
  | on_lines       // It may lie on the backbone, rungs and ticks.
  | crossing_tick  // Its text keeps clear, but its tick may cross anything but another's text.

// A letter's disc takes in its outline or its ring. The others are pieces of lines and labels.
type Obstacle = letter(Circle) | piece(Circle)

pub type Obstacles {
  all: List<Obstacle> = [],
  nearby: Grid = Grid.new(reach),
  labels: List<Patch> = [],
  arc_watch: Watch?,
}

// With no watch, labels pay no heed to the arcs.
pub fn Obstacles.new(placed: Layout, split: Split, take arc_watch: Watch?) -> Obstacles {
  var obstacles = Obstacles { arc_watch }
  for disc in ink.letter_discs(placed, split.interlocked) { obstacles.add(:letter(disc)) }
  for next in 1..placed.backbone.size {
    obstacles.add_line(placed.backbone[next - 1].at, placed.backbone[next].at)
  }

  for pair in split.nested {
    obstacles.add_line(placed.letters[pair.left], placed.letters[pair.right])
  }

  obstacles
}

pub fn Obstacles.has_room(self, patch: Patch, tick: Tick, leeway: Leeway) -> Bool {
  is_clear = match leeway {
    :strict => @are_clear_of(text_discs(patch)) and @are_clear_of(tick_discs(tick))
    :on_lines => not @would_cover(patch)
    :crossing_tick => @are_clear_of(text_discs(patch)) and not @would_strike_out(tick)
  }

  is_clear and (@arc_watch?.allows(patch) else true)
}

// The label must have room. Its tick is then a line like any other.
pub fn Obstacles.add_label(edit self, patch: Patch, tick: Tick) {
  for disc in text_discs(patch) { @add(:piece(disc)) }
  for disc in tick_discs(tick) { @add(:piece(Circle { ..disc, radius: line_radius })) }
  @labels.push(patch)
  if edit @arc_watch is some(arcs) { arcs.add(patch) }
}

fn Obstacles.add_line(edit self, from: Vec, to: Vec) {
  for i in 0..discs_per_line {
    center = from.mix(to, (F64(i) + 0.5) / F64(discs_per_line))
    @add(:piece(Circle { center, radius: line_radius }))
  }
}

fn Obstacles.add(edit self, obstacle: Obstacle) {
  @nearby.add(obstacle.body().center, @all.size)
  @all.push(obstacle)
}

// What a label's discs keep clear of. It leaves out a letter's outline, since a tick begins under
// that. So a number's white edge may graze one.
fn Obstacle.body(self) -> Circle {
  match self {
    :letter(disc) => Circle { ..disc, radius: letter_radius }
    :piece(disc) => disc
  }
}

fn Obstacles.are_clear_of(self, discs: [Circle]) -> Bool {
  discs.all(
    disc => @nearby.find_near(disc.center, index => @all[index].body().touches(disc)) is none
  )
}

// Whether the patch is on a letter, with its outline, or on a label. This and the next look through
// everything, since only the strand's two ends ask them.
fn Obstacles.would_cover(self, patch: Patch) -> Bool {
  @all.any(obstacle => obstacle is :letter(disc) and patch.touches(disc))
    or @labels.any(label => patch.overlaps(label))
}

// Whether the tick runs through a label's text.
fn Obstacles.would_strike_out(self, tick: Tick) -> Bool {
  @labels.any(label => tick_discs(tick).any(disc => label.touches(disc)))
}

fn text_discs(patch: Patch) -> List<Circle> {
  to_last = vec2(max(patch.half_size.x - text_inset, 0.0), 0.0)
  List.filled_by(discs_per_text, i => Circle {
    center: patch.center + to_last * (2.0 * F64(i) / F64(discs_per_text - 1) - 1.0),
    radius: text_radius,
  })
}

// The first disc is a little way along, since the tick begins on its own letter.
fn tick_discs(tick: Tick) -> List<Circle> {
  Tick { from, to } = tick
  needed = ((to - from).length() / max_tick_spacing).ceil().to_int() else panic("a tick is finite")
  count = max(needed, min_discs_per_tick)
  List.filled_by(count, i => Circle {
    center: from.mix(to, F64(i + 1) / F64(count)),
    radius: tick_radius,
  })
}
