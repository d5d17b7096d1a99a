// Decides everything that the picture shows, and where.
import ./arcs { Arc }
import ./labels { Labels }
import ./layout { Layout }
import ./nesting { Split }
import ./overlaps { Overlap }
import ./shape { Shape }
import ./strand { Pair, Start, Strand }
import ./structure { Loop }
import ./untangle { Growth }
import ./watch { Watch }
import ./widening

pub data Drawing {
  strand: Strand,
  start: Start,
  rungs: List<Pair>,
  arcs: List<Arc>,
  loops: List<Loop>,
  layout: Layout,
  overlaps: List<Overlap>,
  labels: Labels,
}

data Attempt { layout: Layout, overlaps: List<Overlap> }

// Untangles the drawing if it needs that, unless `max_growth` is none.
pub fn draw(strand: Strand, max_growth: Growth? = none, start: Start = 1) -> Drawing {
  proved require strand.size() > 0
  claim result.strand == strand and result.start == start

  // Each of the strand's pairs is a rung or an arc, and nothing else is.
  claim every pair: Pair {
    strand.has(pair) == (result.rungs.has(pair) or result.arcs.map(arc => arc.pair).has(pair))
  }

  claim every arc in result.arcs { not result.rungs.has(arc.pair) }

  // Each arc runs from its one letter to the other, however wide it bows.
  claim every arc in result.arcs { arc.joins_its_letters(result.layout) }

  // The rungs don't cross, and no larger set of the strand's pairs could be rungs. A tie goes to
  // the pairs that open first.
  claim nesting.nests(result.rungs)
  claim every rival: [Pair] {
    if nesting.nests(rival) and every pair in rival { strand.has(pair) } {
      rival.size < result.rungs.size
        or (rival.size == result.rungs.size and not nesting.opens_earlier(rival, result.rungs))
    }
  }

  // They're the pairs that dot-bracket writes as round brackets.
  claim result.rungs == nesting.split(strand).nested

  // The stems and loops fill the strand, and the stems hold just the rungs.
  claim structure.is_tree(result.loops) and result.loops[0].to == strand.size()
  claim every pair: Pair {
    result.rungs.has(pair) == any node in result.loops { node.has_rung(pair.left, pair.right) }
  }

  // The backbone passes each letter once, in strand order, and that's where the letter is drawn.
  claim result.layout.shows(strand.size())

  // The overlaps are those that are found in the layout that's drawn, and not in another attempt.
  claim result.overlaps
    == overlaps.find(result.layout, result.rungs, result.arcs.map(arc => arc.pair))

  claim result.labels.five_prime.text == "5′" and result.labels.three_prime.text == "3′"
  claim every label in result.labels.numbers { label.is_true_number(strand.size(), start) }
  claim labels.are_in_order(result.labels.numbers)

  split = nesting.split(strand)
  loops = structure.find_loops(strand.size(), split.nested)
  best = arrange(loops, split, max_growth)

  // Arcs are only kept in sight in a picture with no overlap.
  var bows = arcs.route(best.layout, split.interlocked), arc_watch: Watch? = none
  if best.overlaps.is_empty() {
    bows = widening.uncover(best.layout, bows)
    arc_watch = Watch.new(best.layout, bows)
  }

  Drawing {
    strand,
    start,
    rungs: split.nested,
    arcs: bows,
    loops,
    layout: best.layout,
    overlaps: best.overlaps,
    labels: labels.place(best.layout, split, arc_watch, start),
  }
}

// Renumbering a strand moves no letter, rung or arc, and changes no overlap.
pub proof fn renumbering_moves_nothing(strand: Strand, growth: Growth?, one: Start, other: Start) {
  require strand.size() > 0

  claim if draw(strand, growth, one) returns first and draw(strand, growth, other) returns second {
    identical(second, Drawing { ..first, start: other, labels: second.labels })
  }
}

// Keeps the natural shapes unless untangling leaves fewer letters in overlaps.
fn arrange(loops: [Loop], split: Split, max_growth: Growth?) -> Attempt {
  claim if structure.is_tree(loops) { result.layout.shows(loops[0].to) }
  claim if natural_shapes(loops) returns shapes and attempt(loops, shapes, split) returns plain {
    identical(result, plain)
      or (max_growth is not none
        and not plain.overlaps.is_empty()
        and letters_in(result.overlaps) < letters_in(plain.overlaps))
  }

  natural = natural_shapes(loops)
  plain = attempt(loops, natural, split)
  growth = max_growth else return plain
  if plain.overlaps.is_empty() { return plain }

  untangled = attempt(loops, untangle.untangle(loops, natural, growth), split)
  if letters_in(untangled.overlaps) < letters_in(plain.overlaps) { untangled } else { plain }
}

fn natural_shapes(loops: [Loop]) -> List<Shape> { loops.map(node => shape.natural(node)) }

fn attempt(loops: [Loop], shapes: [Shape], split: Split) -> Attempt {
  placed = layout.place(loops, shapes)
  Attempt { layout: placed, overlaps: overlaps.find(placed, split.nested, split.interlocked) }
}

fn letters_in(found: [Overlap]) -> Int {
  found.sum(overlap => overlap.runs.sum(run => run.last - run.first + 1))
}
