import ./samples

fn distinct_letters(found: [Overlap]) -> Int {
  var letters = Set<Size>()
  for run in found.flat_map(overlap => overlap.runs) {
    for letter in run.first..=run.last { _ = letters.add(letter) }
  }

  letters.size
}

// The attempt that `draw` either keeps or drops.
fn untangled(sample: Strand, growth: Growth) -> Attempt {
  split = nesting.split(sample)
  loops = structure.find_loops(sample.size(), split.nested)
  attempt(loops, untangle.untangle(loops, natural_shapes(loops), growth), split)
}

test "untangling is kept if it leaves fewer letters in overlaps, and is dropped if not" {
  var outcomes = Set<Int>()
  for seed in 0..300 {
    (sample, growth) = (samples.thorny(100, u64(seed)), 1 + seed % 3)
    (plain, tried, drawn) = (draw(sample), untangled(sample, growth), draw(sample, growth))
    gain = distinct_letters(plain.overlaps) - distinct_letters(tried.overlaps)
    expect drawn.layout == if gain > 0 { tried.layout } else { plain.layout }
    expect drawn.overlaps == if gain > 0 { tried.overlaps } else { plain.overlaps }
    if tried.layout != plain.layout { _ = outcomes.add(gain.sign()) }
  }

  // Both ways were tried. No strand is known that untangling makes worse, so that's left to the
  // proof.
  expect outcomes.has(0) and outcomes.has(1)
}
