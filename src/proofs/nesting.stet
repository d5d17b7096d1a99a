// Why the nested set is as large as possible. The search reaches `most`, and no nested set beats
// it. It keeps all that `prefers` does, which settles a tie.
part of nesting

// The most pairs that can nest in `from..to`. The first position is either left out, or its pair
// divides the range into an inside and a rest.
spec fn most(strand: Strand, from: Int, to: Int) -> Int {
  decreases to - from
  claim result >= 0

  if not (0 <= from < to <= strand.partners.size) { return 0 }
  without = most(strand, from + 1, to)
  if strand.partners[from] is some(right) and from < right < to {
    max(without, 1 + most(strand, from + 1, right) + most(strand, right + 1, to))
  } else {
    without
  }
}

spec fn is_counted_from(strand: Strand, inside: [Int], from: Int) -> Bool {
  inside.size == strand.partners.size and every left, partner in strand.partners {
    if partner is some(right) and from <= left < right {
      inside[left] == most(strand, left + 1, right)
    }
  }
}

spec fn is_side_by_side(pairs: [Pair]) -> Bool {
  every i, a in pairs {
    every j, b in pairs {
      if i < j { a.right < b.left }
    }
  }
}

// Counts these pairs, and the most that can nest inside each.
spec fn worth(strand: Strand, pairs: [Pair]) -> Int {
  pairs.sum(pair => 1 + most(strand, pair.left + 1, pair.right))
}

spec fn count_within(pairs: [Pair], from: Int, to: Int) -> Int {
  pairs.count(pair => from <= pair.left and pair.right < to)
}

// If nothing crosses or touches `left` and `right`, each pair is inside them or after them.
proof fn count_divides(pairs: [Pair], left: Int, right: Int, to: Int) {
  require left < right < to
  require every pair in pairs { pair.left <= left or pair.right < right or right < pair.left }
  claim count_within(pairs, left + 1, to)
    == count_within(pairs, left + 1, right) + count_within(pairs, right + 1, to)
}

proof fn most_bounds(strand: Strand, rival: [Pair], from: Int, to: Int) {
  require nests(rival), every pair in rival { strand.has(pair) }
  require 0 <= from <= to <= strand.partners.size
  decreases to - from
  claim count_within(rival, from, to) <= most(strand, from, to)

  if from == to { return }
  if rival.find_where(pair => pair.left == from and pair.right < to) is some(index) {
    right = rival[index].right
    count_divides(rival, from, right, to)
    most_bounds(strand, rival, from + 1, right)
    most_bounds(strand, rival, right + 1, to)
  } else {
    most_bounds(strand, rival, from + 1, to)
  }
}

proof fn none_beats_most(strand: Strand) {
  claim every rival: [Pair] {
    if nests(rival) and (every pair in rival { strand.has(pair) }) {
      rival.size <= most(strand, 0, strand.partners.size)
    }
  } by {
    if nests(rival) and (every pair in rival { strand.has(pair) }) {
      most_bounds(strand, rival, 0, strand.partners.size)
    }
  }
}

// Whether `wanted` is kept in `from..to`, if each pair in turn is kept whenever that costs nothing.
spec fn prefers(strand: Strand, from: Int, to: Int, wanted: Pair) -> Bool {
  decreases to - from

  if not (0 <= from < to <= strand.partners.size) { return false }
  if strand.partners[from] is some(right)
      and from < right < to
      and most(strand, from, to)
        == 1 + most(strand, from + 1, right) + most(strand, right + 1, to) {
    (wanted.left == from and wanted.right == right)
      or prefers(strand, from + 1, right, wanted)
      or prefers(strand, right + 1, to, wanted)
  } else {
    prefers(strand, from + 1, to, wanted)
  }
}

// Whether `wanted` is one of these pairs, or is preferred inside one.
spec fn leads_to(strand: Strand, pairs: [Pair], wanted: Pair) -> Bool {
  any pair in pairs {
    pair == wanted or prefers(strand, pair.left + 1, pair.right, wanted)
  }
}

// A largest set that agrees with the preferred one up to `extra` can only have it if that does too.
proof fn is_preferred(strand: Strand, rival: [Pair], extra: Pair, from: Int, to: Int) {
  require nests(rival), every pair in rival { strand.has(pair) }
  require 0 <= from <= extra.left, extra.right < to <= strand.partners.size, rival.has(extra)
  require count_within(rival, from, to) == most(strand, from, to)
  require every pair: Pair {
    if prefers(strand, from, to, pair) and pair.left < extra.left { rival.has(pair) }
  }

  decreases to - from
  claim prefers(strand, from, to, extra)

  if rival.find_where(pair => pair.left == from and pair.right < to) is some(index) {
    right = rival[index].right
    count_divides(rival, from, right, to)
    most_bounds(strand, rival, from + 1, right)
    most_bounds(strand, rival, right + 1, to)
    prove count_within(rival, from, to) == 1 + count_within(rival, from + 1, to)
    if extra.left == from { return }
    if extra.left < right {
      is_preferred(strand, rival, extra, from + 1, right)
    } else {
      is_preferred(strand, rival, extra, right + 1, to)
    }
  } else {
    if strand.partners[from] is some(right) and from < right < to {
      prove not prefers(strand, from, to, Pair { left: from, right })
    }

    is_preferred(strand, rival, extra, from + 1, to)
  }
}

proof fn none_opens_earlier(strand: Strand, chosen: [Pair]) {
  require every pair: Pair {
    if prefers(strand, 0, strand.partners.size, pair) { chosen.has(pair) }
  }

  claim every rival: [Pair] {
    if nests(rival)
        and (every pair in rival { strand.has(pair) })
        and rival.size == most(strand, 0, strand.partners.size) {
      not opens_earlier(rival, chosen)
    }
  } by {
    if nests(rival)
        and (every pair in rival { strand.has(pair) })
        and rival.size == most(strand, 0, strand.partners.size) {
      prove every extra in rival {
        if every pair in chosen { pair.left >= extra.left or rival.has(pair) } { chosen.has(extra) }
      } by {
        is_preferred(strand, rival, extra, 0, strand.partners.size)
      }
    }
  }
}
