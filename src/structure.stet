// Breaks a nested set of pairs into a tree of loops that are joined by stems.
import ./nesting
import ./strand { Pair }

part proofs/structure

pub table Kind | title: Str {
  exterior     | "exterior loop"
  hairpin      | "hairpin"
  bulge        | "bulge"
  interior     | "internal loop"
  branching    | "branching loop"
}

// A loop, with the stem that leads to it. The exterior loop holds the strand's ends, and has no
// stem. Since `loop` is a reserved word, a variable that holds one is called a `node` of the tree.
pub data Loop {
  from: Size,  // The stem's innermost pair encloses `from..to`.
  to: Size,
  rungs: Size,
  branches: List<Size> = [],  // The loops that this one's other stems lead to, in strand order.
  gaps: List<Size> = [],  // How many unpaired letters come before each branch, and after the last.
}

// The loop's stem, and all that it leads to, are the letters in `start()..end()`.
pub fn Loop.start(self) -> Size { @from - @rungs }
pub fn Loop.end(self) -> Size { @to + @rungs }

pub fn Loop.kind(self) -> Kind {
  if @rungs == 0 { return :exterior }
  match @branches.size {
    0 => :hairpin
    1 => if @gaps.has(0) { :bulge } else { :interior }
    else => :branching
  }
}

// The first letter after the loop's stem, or after the branch that comes before this gap.
pub spec fn gap_start(loops: [Loop], node: Loop, gap: Int) -> Int {
  if 0 < gap <= node.branches.size and node.branches[gap - 1] < loops.size {
    loops[node.branches[gap - 1]].to + loops[node.branches[gap - 1]].rungs
  } else {
    node.from
  }
}

// The loop's gaps and branches fill `from..to` in turn. No letter is skipped, or used twice.
pub spec fn is_tiled(loops: [Loop], node: Loop) -> Bool {
  node.gaps.size == node.branches.size + 1
    and gap_start(loops, node, node.branches.size) + node.gaps[node.branches.size] == node.to
    and every gap, branch in node.branches {
      branch < loops.size
        and loops[branch].rungs > 0
        and gap_start(loops, node, gap) + node.gaps[gap] == loops[branch].from - loops[branch].rungs
    }
}

// The exterior loop comes first, and each loop comes before its
// branches.
pub spec fn is_tree(loops: [Loop]) -> Bool {
  loops.size > 0 and loops[0].from == 0 and loops[0].rungs == 0 and every index, node in loops {
    node.rungs <= node.from <= node.to
      and is_tiled(loops, node)
      and every branch in node.branches { index < branch }
  }
}

// Whether the letters at `left` and `right` face each other across the loop's stem.
pub spec fn Loop.has_rung(self, left: Int, right: Int) -> Bool {
  @from - @rungs <= left < @from and left + right == @from + @to - 1
}

pub fn find_loops(strand_size: Size, nested: [Pair]) -> List<Loop> {
  proved require nesting.nests(nested), every pair in nested { pair.right < strand_size }
  claim is_tree(result) and result[0].to == strand_size

  // The stems hold just the nested pairs.
  claim every pair: Pair {
    nested.has(pair) == any node in result { node.has_rung(pair.left, pair.right) }
  }

  // A stem goes on for as long as its pairs stack.
  claim every node in result[1..] {
    every pair in nested { pair.left != node.from or pair.right != node.to - 1 }
  }

  closes_at = closing_positions(strand_size, nested)
  var loops: List<Loop> = [Loop { from: 0, to: strand_size, rungs: 0 }], index = 0
  while index < loops.size {
    // Each pair is in a stem already, or lies in a loop that has yet to be filled.
    invariant loses_no_pair(closes_at, loops, index, 0, 0)

    var at = loops[index].from, unpaired = 0
    while at < loops[index].to {
      invariant is_started(closes_at, loops) and is_filling(loops, index, at, unpaired)
      invariant loses_no_pair(closes_at, loops, index + 1, at, loops[index].to)

      if closes_at[at] is some(right) {
        loops.push(follow_stem(closes_at, at, right))
        loops[index].branches.push(loops.size - 1)
        loops[index].gaps.push(unpaired)
        (at, unpaired) = (right + 1, 0)
      } else {
        (at, unpaired) = (at + 1, unpaired + 1)
      }
    }

    loops[index].gaps.push(unpaired)
    index += 1
  }

  loops
}

// For each position that opens a pair, returns the position that closes it.
fn closing_positions(strand_size: Size, nested: [Pair]) -> List<Size?> {
  proved require nesting.nests(nested), every pair in nested { pair.right < strand_size }
  claim result.size == strand_size and is_nested(result)
  claim every pair: Pair {
    nested.has(pair) == (pair.left < strand_size and result[pair.left] == pair.right)
  }

  var closes_at = List<Size?>.filled(strand_size, none)
  for pair in nested {
    invariant every left, closing in closes_at {
      if closing is some(right) {
        any done in nested { done.left == left and done.right == right }
      }
    }

    closes_at[pair.left] = pair.right
  }

  closes_at
}

// Returns the loop at the end of the stem whose outermost pair is `left` and `right`.
fn follow_stem(closes_at: [Size?], left: Size, right: Size) -> Loop {
  proved require is_nested(closes_at), left < closes_at.size, closes_at[left] == right
  claim result.rungs > 0
    and result.from == left + result.rungs
    and result.to + result.rungs == right + 1
  claim result.from <= result.to and result.branches.is_empty() and result.gaps.is_empty()
  claim every at in left..result.from { closes_at[at] == left + right - at }
  claim closes_at[result.from] != result.to - 1
  claim is_closed(closes_at, result.from, result.to)
  claim every at in result.to..=right { closes_at[at] is none }

  var rungs = 1
  while closes_at[left + rungs] == right - rungs { rungs += 1 }

  Loop { from: left + rungs, to: right + 1 - rungs, rungs }
}
