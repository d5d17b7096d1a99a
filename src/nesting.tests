import ./samples

fn crosses(a: Pair, b: Pair) -> Bool { (a.left < b.left < a.right) != (a.left < b.right < a.right) }

// Tries the first pair both in and out of the set.
fn most_by_trying_all(pairs: [Pair]) -> Int {
  first = pairs.first() else return 0
  rest = pairs[1..]
  max(most_by_trying_all(rest), 1 + most_by_trying_all(rest.filter(b => not crosses(first, b))))
}

fn interlocked_in(brackets: Str) -> List<(Int, Int)> {
  split(samples.from_brackets(brackets)).interlocked.map(pair => (pair.left, pair.right))
}

expect interlocked_in("....") == []
expect interlocked_in("((..)(..))") == []

test "the shorter stem of a pseudoknot is left out, whichever comes first" {
  expect interlocked_in("((([[)))]]") == [(3, 9), (4, 8)]
  expect interlocked_in("(([[[))]]]") == [(0, 6), (1, 5)]
}

test "a tie goes to the stem that opens first" {
  expect interlocked_in("(([[))]]") == [(2, 7), (3, 6)]
}

test "two short stems beat one longer stem that crosses both" {
  expect interlocked_in("(([[[))((]]]))") == [(2, 11), (3, 10), (4, 9)]
}

test "no subset of the pairs nests and is larger" (seed: u64, size: u8, pair_count: u8) {
  strand = samples.scrambled(size % 32, pair_count % 16, seed)
  Split { nested, interlocked } = split(strand)
  expect nested.size == most_by_trying_all(strand.pairs())
  expect nested.all(a => not nested.any(b => crosses(a, b)))
  expect (nested + interlocked).sorted_by(pair => pair.left) == strand.pairs()
}
