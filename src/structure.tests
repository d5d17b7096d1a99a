import ./nesting
import ./samples

fn loops_in(brackets: Str) -> List<Loop> {
  find_loops(brackets.size, nesting.split(samples.from_brackets(brackets)).nested)
}

fn kinds_in(brackets: Str) -> List<Kind> { loops_in(brackets).map(node => node.kind()) }

expect kinds_in("...") == [:exterior]
expect kinds_in("()") == [:exterior, :hairpin]
expect kinds_in("((.((...))))") == [:exterior, :bulge, :hairpin]
expect kinds_in("((((...)).))") == [:exterior, :bulge, :hairpin]
expect kinds_in("((.((...))..))") == [:exterior, :interior, :hairpin]

test "a junction of three stems" {
  expect loops_in(".((.(...)((..))..))") == [
    Loop { from: 0, to: 19, rungs: 0, branches: [1], gaps: [1, 0] },
    Loop { from: 3, to: 17, rungs: 2, branches: [2, 3], gaps: [1, 0, 2] },
    Loop { from: 5, to: 8, rungs: 1, gaps: [3] },
    Loop { from: 11, to: 13, rungs: 2, gaps: [2] },
  ]
}

fn brackets_of(loops: [Loop], index: Size) -> Text {
  Loop { rungs, branches, gaps, .. } = loops[index]
  var text = "(".repeat(rungs) + ".".repeat(gaps[0])
  for at, branch in branches {
    text += brackets_of(loops, branch) + ".".repeat(gaps[at + 1])
  }

  text + ")".repeat(rungs)
}

test "the tree holds just the pairs that it was made from" (seed: u64, size: u8, pair_count: u8) {
  nested = nesting.split(samples.scrambled(size, pair_count, seed)).nested
  rebuilt = samples.from_brackets(brackets_of(find_loops(size, nested), 0))
  expect rebuilt.size() == size
  expect rebuilt.pairs() == nested.sorted_by(pair => pair.left)
}
