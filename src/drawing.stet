// Decides everything that the picture shows, and where.
import ./layout { Layout }
import ./nesting { Split }
import ./overlaps { Overlap }
import ./shape { Shape }
import ./strand { Strand }
import ./structure { Loop }
import ./untangle { Growth }

pub data Drawing {
  strand: Strand,
  split: Split,
  loops: List<Loop>,
  layout: Layout,
  overlaps: List<Overlap>,
}

// Untangles the drawing if it needs that, unless `max_growth` is none.
pub fn draw(strand: Strand, max_growth: Growth? = none) -> Drawing {
  split = nesting.split(strand)
  loops = structure.find_loops(strand.size(), split.nested)
  natural = loops.map(ring => shape.natural(ring))
  plain = draw_shapes(strand, split, loops, natural)
  growth = max_growth else return plain
  if plain.overlaps.is_empty() { return plain }

  untangled = draw_shapes(strand, split, loops, untangle.untangle(loops, natural, growth))
  if untangled.overlapping_letters() < plain.overlapping_letters() { untangled } else { plain }
}

fn draw_shapes(strand: Strand, split: Split, loops: [Loop], shapes: [Shape]) -> Drawing {
  placed = layout.place(loops, shapes)
  Drawing { strand, split, loops, layout: placed, overlaps: overlaps.find(placed, split.nested) }
}

fn Drawing.overlapping_letters(self) -> Int {
  @overlaps.sum(overlap => overlap.runs.sum(run => run.last - run.first + 1))
}
