// Routes the interlocked pairs, which can't be rungs, as arcs from one letter to the other.
import ./grid { Grid }
import ./layout { Layout, Vec, letter_radius }
import ./strand { Pair }

// A quadratic Bézier curve.
pub data Arc { pair: Pair, from: Vec, control: Vec, to: Vec }

pub spec fn Arc.joins_its_letters(self, placed: Layout) -> Bool {
  @pair.right < placed.letters.size
    and identical(@from, placed.letters[@pair.left])
    and identical(@to, placed.letters[@pair.right])
}

// How far an arc's control point may lie to the side, for each step between its letters.
const bows = [0.2, -0.2, 0.35, -0.35, 0.55, -0.55]

// An arc is judged at this many places, so a long one costs no more than a short one.
const probes = 40

// The pairs of one stem bow alike, so that they read as one ribbon.
pub fn route(placed: Layout, interlocked: [Pair]) -> List<Arc> {
  claim result.map(arc => arc.pair) == interlocked
  claim every arc in result { arc.joins_its_letters(placed) }

  var nearby = Grid.new(1.0)
  for letter, at in placed.letters { nearby.add(at, letter) }

  var arcs = List<Arc>(), bow = 0.0
  for index, pair in interlocked {
    if index == 0 or not stacks_on(interlocked[index - 1], pair) {
      bow = clearest_bow(placed, nearby, first_stem(interlocked[index..]))
    }

    arcs.push(arc_of(placed, pair, bow))
  }

  arcs
}

pub fn Arc.point_at(self, fraction: F64) -> Vec {
  @from.mix(@control, fraction).mix(@control.mix(@to, fraction), fraction)
}

// Returns the places where the arc turns back, across or down. With its ends, they bound it.
pub fn Arc.turning_points(self) -> List<Vec> {
  fractions = (@from - @control).over(@from - @control * 2.0 + @to)
  [fractions.x, fractions.y]
    .filter(fraction => 0.0 < fraction < 1.0)
    .map(fraction => @point_at(fraction))
}

// Returns places that are spread along the arc, without its ends.
fn Arc.samples(self) -> List<Vec> {
  List.filled_by(probes, index => @point_at(F64(index + 1) / F64(probes + 1)))
}

fn stacks_on(outer: Pair, inner: Pair) -> Bool {
  inner.left == outer.left + 1 and inner.right == outer.right - 1
}

fn first_stem(pairs: [Pair]) -> [Pair] {
  var size = 1
  while size < pairs.size and stacks_on(pairs[size - 1], pairs[size]) { size += 1 }
  pairs[..size]
}

// Returns the bow that passes under the fewest other letters.
fn clearest_bow(placed: Layout, nearby: Grid, stem: [Pair]) -> F64 {
  best =
    bows.min_by(bow => stem.sum(pair => hidden_part(placed, nearby, arc_of(placed, pair, bow))))
  best else panic("there are bows to choose from")
}

fn hidden_part(placed: Layout, nearby: Grid, arc: Arc) -> Int {
  arc.samples().count(at => {
    cover = nearby.find_near(at, letter => {
      is_own = letter == arc.pair.left or letter == arc.pair.right
      not is_own and (placed.letters[letter] - at).length() < 1.5 * letter_radius
    })

    cover is not none
  })
}

fn arc_of(placed: Layout, pair: Pair, bow: F64) -> Arc {
  (from, to) = (placed.letters[pair.left], placed.letters[pair.right])
  Arc { pair, from, control: from.mix(to, 0.5) + (to - from).perpendicular() * bow, to }
}
