// Decides everything that the picture shows, and where.
import ./layout { Layout }
import ./nesting { Split }
import ./overlaps { Overlap }
import ./shape
import ./strand { Strand }
import ./structure { Loop }

pub data Drawing {
  strand: Strand,
  split: Split,
  loops: List<Loop>,
  layout: Layout,
  overlaps: List<Overlap>,
}

pub fn draw(strand: Strand) -> Drawing {
  split = nesting.split(strand)
  loops = structure.find_loops(strand.size(), split.nested)
  placed = layout.place(loops, loops.map(ring => shape.natural(ring)))
  Drawing { strand, split, loops, layout: placed, overlaps: overlaps.find(placed, split.nested) }
}
