// Why the loops fill the strand.
part of structure

// The pairs in a table of closing positions lie on the strand, and don't cross.
spec fn is_nested(closes_at: [Size?]) -> Bool {
  every left, closing in closes_at {
    if closing is some(right) {
      left < right < closes_at.size
        and closes_at[right] is none
        and is_closed(closes_at, left + 1, right)
    }
  }
}

// Each pair that opens in `from..to` closes there too.
spec fn is_closed(closes_at: [Size?], from: Int, to: Int) -> Bool {
  every left, closing in closes_at {
    if closing is some(right) and from <= left < to { right < to }
  }
}

spec fn branches_fit(loops: [Loop], node: Loop) -> Bool {
  node.gaps.size >= node.branches.size and every gap, branch in node.branches {
    branch < loops.size
      and loops[branch].rungs > 0
      and gap_start(loops, node, gap) + node.gaps[gap] == loops[branch].from - loops[branch].rungs
  }
}

// What's true of every loop that has been found, even before its branches are.
spec fn is_started(closes_at: [Size?], loops: [Loop]) -> Bool {
  loops.size > 0
    and loops[0].from == 0
    and loops[0].to == closes_at.size
    and loops[0].rungs == 0
    and every index, node in loops {
      node.rungs <= node.from <= node.to <= closes_at.size
        and is_closed(closes_at, node.from, node.to)
        and (index == 0 or (node.from < closes_at.size and closes_at[node.from] != node.to - 1))
        and (every left in node.from - node.rungs..node.from {
          closes_at[left] == node.from + node.to - 1 - left
        })
        and every branch in node.branches { index < branch }
    }
}

// The loops before `index` are done, that one is filled up to `at`, and the rest aren't begun.
spec fn is_filling(loops: [Loop], index: Int, at: Int, unpaired: Int) -> Bool {
  0 <= index < loops.size
    and (every i in 0..index { is_tiled(loops, loops[i]) })
    and (every i in index + 1..loops.size {
      loops[i].gaps.is_empty() and loops[i].branches.is_empty()
    })
    and loops[index].gaps.size == loops[index].branches.size
    and branches_fit(loops, loops[index])
    and unpaired >= 0
    and loops[index].from <= at <= loops[index].to
    and at == gap_start(loops, loops[index], loops[index].branches.size) + unpaired
}

// Each pair is in a stem, or has yet to be met: in `from..to`, or in a loop from `waiting` on.
spec fn loses_no_pair(closes_at: [Size?], loops: [Loop], waiting: Int, from: Int, to: Int) -> Bool {
  every left, closing in closes_at {
    if closing is some(right) {
      from <= left < to or any i in 0..loops.size {
        loops[i].has_rung(left, right) or (i >= waiting and loops[i].from <= left < loops[i].to)
      }
    }
  }
}
