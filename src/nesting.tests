import ./samples
import ./slow_nesting { crosses, earliest_by_trying_all, most_by_trying_all }

fn interlocked_in(brackets: Str) -> List<(Int, Int)> {
  split(samples.from_brackets(brackets)).interlocked.map(pair => (pair.left, pair.right))
}

expect interlocked_in("....") == []
expect interlocked_in("((..)(..))") == []

test "the shorter stem of a pseudoknot is left out, whichever comes first" {
  expect interlocked_in("((([[)))]]") == [(3, 9), (4, 8)]
  expect interlocked_in("(([[[))]]]") == [(0, 6), (1, 5)]
}

test "a tie goes to the stem that opens first" {
  expect interlocked_in("(([[))]]") == [(2, 7), (3, 6)]
}

test "two short stems beat one longer stem that crosses both" {
  expect interlocked_in("(([[[))((]]]))") == [(2, 11), (3, 10), (4, 9)]
}

test "no subset of the pairs nests and is larger" (seed: u64, size: u8, pair_count: u8) {
  strand = samples.scrambled(size % 32, pair_count % 16, seed)
  Split { nested, interlocked } = split(strand)
  expect nested.size == most_by_trying_all(strand.pairs())
  expect nested.all(a => not nested.any(b => crosses(a, b)))
  expect (nested + interlocked).sorted_by(pair => pair.left) == strand.pairs()
}

test "of the largest sets, the one whose pairs open earliest is chosen" (
  seed: u64,
  loose: u8,
  pair_count: u8,
) {
  count = 2 + Int(pair_count) % 12
  strand = samples.scrambled(2 * count + Int(loose) % 8, count, seed)
  expect split(strand).nested.sorted_by(pair => pair.left) == earliest_by_trying_all(strand.pairs())
}

test "a tie is settled the same way inside a stem, and after one" {
  expect interlocked_in("((.([)].))") == [(4, 6)]
  expect interlocked_in("(.)([)]([)]") == [(4, 6), (8, 10)]
}
