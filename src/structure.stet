// Breaks a nested set of pairs into a tree of loops that are joined by stems.
import ./strand { Pair }

pub table Kind | title: Str {
  exterior     | "exterior loop"
  hairpin      | "hairpin"
  bulge        | "bulge"
  interior     | "internal loop"
  branching    | "branching loop"
}

// A loop, with the stem that leads to it. The exterior loop holds the strand's ends, and has no
// stem.
pub data Loop {
  from: Size,  // The stem's innermost pair encloses `from..to`.
  to: Size,
  rungs: Size,
  branches: List<Size> = [],  // The loops that this one's other stems lead to, in strand order.
  gaps: List<Size> = [],  // How many unpaired letters come before each branch, and after the last.
}

// The loop's stem, and all that it leads to, are the letters in `start()..end()`.
pub fn Loop.start(self) -> Size { @from - @rungs }
pub fn Loop.end(self) -> Size { @to + @rungs }

pub fn Loop.kind(self) -> Kind {
  if @rungs == 0 { return :exterior }
  match @branches.size {
    0 => :hairpin
    1 => if @gaps.has(0) { :bulge } else { :interior }
    else => :branching
  }
}

// The exterior loop comes first, and each loop comes before its branches. The pairs have to nest.
pub fn find_loops(strand_size: Size, nested: [Pair]) -> List<Loop> {
  var closes_at = List<Size?>.filled(strand_size, none)
  for pair in nested { closes_at[pair.left] = pair.right }

  var loops: List<Loop> = [Loop { from: 0, to: strand_size, rungs: 0 }], index = 0
  while index < loops.size {
    var at = loops[index].from, unpaired = 0
    while at < loops[index].to {
      if closes_at[at] is some(right) {
        loops.push(follow_stem(closes_at, at, right))
        loops[index].branches.push(loops.size - 1)
        loops[index].gaps.push(unpaired)
        (at, unpaired) = (right + 1, 0)
      } else {
        (at, unpaired) = (at + 1, unpaired + 1)
      }
    }

    loops[index].gaps.push(unpaired)
    index += 1
  }

  loops
}

// Returns the loop at the end of the stem whose outermost pair is `left` and `right`.
fn follow_stem(closes_at: [Size?], left: Size, right: Size) -> Loop {
  var rungs = 1
  while closes_at[left + rungs] == right - rungs { rungs += 1 }
  Loop { from: left + rungs, to: right + 1 - rungs, rungs }
}
