// Why the nested set is as large as possible. The search reaches `most`, and no nested set beats
// it.
part of nesting

// The most pairs that can nest in `from..to`. The first position is either left out, or its pair
// divides the range into an inside and a rest.
spec fn most(strand: Strand, from: Int, to: Int) -> Int {
  decreases to - from
  claim result >= 0

  if not (0 <= from < to <= strand.partners.size) { return 0 }
  without = most(strand, from + 1, to)
  if strand.partners[from] is some(right) and from < right < to {
    max(without, 1 + most(strand, from + 1, right) + most(strand, right + 1, to))
  } else {
    without
  }
}

spec fn is_counted_from(strand: Strand, inside: [Int], from: Int) -> Bool {
  inside.size == strand.partners.size and every left, partner in strand.partners {
    if partner is some(right) and from <= left < right {
      inside[left] == most(strand, left + 1, right)
    }
  }
}

spec fn is_side_by_side(pairs: [Pair]) -> Bool {
  every i, a in pairs {
    every j, b in pairs {
      if i < j { a.right < b.left }
    }
  }
}

// Counts these pairs, and the most that can nest inside each.
spec fn worth(strand: Strand, pairs: [Pair]) -> Int {
  pairs.sum(pair => 1 + most(strand, pair.left + 1, pair.right))
}

spec fn count_within(pairs: [Pair], from: Int, to: Int) -> Int {
  pairs.count(pair => from <= pair.left and pair.right < to)
}

// If nothing crosses or touches `left` and `right`, each pair is inside them or after them.
proof fn count_divides(pairs: [Pair], left: Int, right: Int, to: Int) {
  require left < right < to
  require every pair in pairs { pair.left <= left or pair.right < right or right < pair.left }
  claim count_within(pairs, left + 1, to)
    == count_within(pairs, left + 1, right) + count_within(pairs, right + 1, to)
}

proof fn most_bounds(strand: Strand, rival: [Pair], from: Int, to: Int) {
  require nests(rival), every pair in rival { strand.has(pair) }
  require 0 <= from <= to <= strand.partners.size
  decreases to - from
  claim count_within(rival, from, to) <= most(strand, from, to)

  if from == to { return }
  if rival.find_where(pair => pair.left == from and pair.right < to) is some(index) {
    right = rival[index].right
    count_divides(rival, from, right, to)
    most_bounds(strand, rival, from + 1, right)
    most_bounds(strand, rival, right + 1, to)
  } else {
    most_bounds(strand, rival, from + 1, to)
  }
}

proof fn none_beats_most(strand: Strand) {
  claim every rival: [Pair] {
    if nests(rival) and (every pair in rival { strand.has(pair) }) {
      rival.size <= most(strand, 0, strand.partners.size)
    }
  } by {
    if nests(rival) and (every pair in rival { strand.has(pair) }) {
      most_bounds(strand, rival, 0, strand.partners.size)
    }
  }
}
