import ./nesting
import ./samples
import ./strand { Strand }
import ./structure

fn natural_layout(strand: Strand, growth: F64 = 1.0) -> Layout {
  loops = structure.find_loops(strand.size(), nesting.split(strand).nested)
  shapes = loops.map(node => shape.natural(node))
  place(loops, shapes.map(form => Shape { ..form, radius: form.radius * growth }))
}

fn is_apart(a: Vec, b: Vec, distance: F64) -> Bool { (a - b).length().is_near(distance, 1e-6) }

test "a hairpin is an upright ladder under a circle, and runs clockwise" {
  Layout { letters, circles, .. } = natural_layout(samples.from_brackets("(((....)))"))
  for rung in 0..3 {
    expect is_apart(letters[rung], letters[0] + vec2(0.0, -F64(rung)), 0.0)
    expect is_apart(letters[9 - rung], letters[rung] + vec2(rung_length, 0.0), 0.0)
  }

  for at in 2..=7 {
    expect is_apart(letters[at], circles[1].center, circles[1].radius)
  }

  for at in 0..9 { expect is_apart(letters[at], letters[at + 1], 1.0) }
}

test "the backbone passes each letter once, in order, and has no breaks" (
  seed: u64,
  last: u8,
  pair_count: u8,
  growth: u8,
) {
  strand = samples.scrambled(Int(last) + 1, pair_count, seed)
  Layout { backbone, letters, .. } = natural_layout(strand, 1.0 + F64(growth) / 50.0)
  expect letters.size == strand.size()
  expect backbone[0].is_letter and backbone[0].letter == 0
  expect backbone[backbone.size - 1].is_letter
  for at in 1..backbone.size {
    expect backbone[at].letter == backbone[at - 1].letter + Int(backbone[at].is_letter)
    expect 0.4 < (backbone[at].at - backbone[at - 1].at).length() <= max_link
  }

  for pair in nesting.split(strand).nested {
    expect is_apart(letters[pair.left], letters[pair.right], rung_length)
  }
}
