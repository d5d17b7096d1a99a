// Finds where letters, the backbone and rungs run into each other.
import graph { UnionFind }
import ./grid { Grid }
import ./ink { backbone_radius, rung_radius }
import ./layout { Circle, Layout, Point, Vec }
import ./strand { Pair, Start }

// The letters from `first` to `last`, inclusive.
pub data Run { first: Size, last: Size }

// Stretches of the strand that run into each other, in strand order.
pub data Overlap { runs: List<Run> }

// Some ink: all that's within `radius` of a segment. It belongs to one letter, or joins two.
data Stroke { from: Vec, to: Vec, radius: F64, one: Size, other: Size }

pub fn find(placed: Layout, nested: [Pair], interlocked: [Pair] = []) -> List<Overlap> {
  strokes = strokes_of(placed, nested, interlocked)
  widest = strokes.map(stroke => (stroke.to - stroke.from).length() + 2.0 * stroke.radius).max()
  var nearby = Grid.new(widest else return [])
  for index, stroke in strokes { nearby.add(stroke.middle(), index) }

  // One collision is enough to report a stroke, which keeps a dense tangle from taking quadratic
  // time.
  var is_hit = List.filled(placed.letters.size, false), groups = UnionFind.new()
  for stroke in strokes {
    hit = nearby.find_near(stroke.middle(), index => stroke.collides(strokes[index])) else continue
    is_hit[stroke.one] = true
    is_hit[stroke.other] = true
    _ = groups.union(stroke.one, stroke.other)
    _ = groups.union(stroke.one, strokes[hit].one)
  }

  runs = runs_of(is_hit)
  for run in runs {
    for letter in run.first..run.last { _ = groups.union(letter, run.last) }
  }

  var overlaps = Map<Size, Overlap>()
  for run in runs {
    overlaps.get_or_insert(groups.find(run.first), Overlap { runs: [] }).runs.push(run)
  }

  overlaps.values()
}

// Lists the positions as a reader counts them, as in "12-18, 40".
pub fn Overlap.positions(self, start: Start) -> Text {
  @runs
    .map(run => if run.first == run.last {
      "{start + run.first}"
    } else {
      "{start + run.first}-{start + run.last}"
    })
    .join(", ")
}

fn runs_of(is_hit: [Bool]) -> List<Run> {
  var runs = List<Run>()
  for letter, hit in is_hit {
    if not hit { continue }
    if letter > 0 and is_hit[letter - 1] {
      runs[runs.size - 1].last = letter
    } else {
      runs.push(Run { first: letter, last: letter })
    }
  }

  runs
}

fn strokes_of(placed: Layout, nested: [Pair], interlocked: [Pair] = []) -> List<Stroke> {
  var strokes = List<Stroke>()
  for letter, Circle { center, radius } in ink.letter_discs(placed, interlocked) {
    strokes.push(Stroke { from: center, to: center, radius, one: letter, other: letter })
  }

  for next in 1..placed.backbone.size {
    Point { at, letter, .. } = placed.backbone[next - 1]
    to = placed.backbone[next].at
    strokes.push(Stroke { from: at, to, radius: backbone_radius, one: letter, other: letter + 1 })
  }

  for pair in nested {
    (from, to) = (placed.letters[pair.left], placed.letters[pair.right])
    strokes.push(Stroke { from, to, radius: rung_radius, one: pair.left, other: pair.right })
  }

  strokes
}

fn Stroke.middle(self) -> Vec { @from.mix(@to, 0.5) }

// Strokes that share a letter are meant to touch.
fn Stroke.collides(self, stroke: Stroke) -> Bool {
  if @one == stroke.one or @one == stroke.other or @other == stroke.one or @other == stroke.other {
    return false
  }

  limit = @radius + stroke.radius
  (@separates(stroke) and stroke.separates(self))
    or @distance_to(stroke.from) < limit
    or @distance_to(stroke.to) < limit
    or stroke.distance_to(@from) < limit
    or stroke.distance_to(@to) < limit
}

// Whether the other stroke's ends are on opposite sides of this one's line.
fn Stroke.separates(self, stroke: Stroke) -> Bool {
  along = @to - @from
  along.cross(stroke.from - @from) * along.cross(stroke.to - @from) < -1e-12
}

fn Stroke.distance_to(self, at: Vec) -> F64 {
  along = @to - @from
  if along.length_squared() == 0.0 { return (at - @from).length() }

  fraction = ((at - @from).dot(along) / along.length_squared()).clamp(0.0, 1.0)
  (at - @from.mix(@to, fraction)).length()
}
