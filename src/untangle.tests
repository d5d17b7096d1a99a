import math { tau }
import ./drawing { Drawing }
import ./samples { forks }

// Walks each loop's letters in strand order, and checks that they go around its center just once,
// clockwise. It looks only at where the letters ended up.
fn keeps_order(picture: Drawing) -> Bool {
  for index, node in picture.loops {
    var rim = List<Size>(), at = node.from
    if node.rungs > 0 { rim.push(node.from - 1) }
    while at < node.to {
      rim.push(at)
      is_stem = picture.rungs.any(pair => pair.left == at)
      at = if is_stem { picture.strand.partners[at] else panic("it's paired") } else { at + 1 }
    }

    if node.rungs > 0 { rim.push(node.to) }
    angles = rim.map(letter => {
      outward = picture.layout.letters[letter] - picture.layout.circles[index].center
      outward.y.atan2(outward.x)
    })

    turns = angles.map(angle => (angle - angles[0]).floor_mod(tau))
    for next in 1..turns.size {
      if turns[next] <= turns[next - 1] { return false }
    }
  }

  true
}

test "a stem that curls into itself is opened out" {
  curl = samples.from_brackets(samples.curl)
  expect not drawing.draw(curl).overlaps.is_empty()
  expect drawing.draw(curl, 2).overlaps.is_empty()
}

test "a drawing that has no overlap is left alone" {
  cloverleaf = samples.from_brackets("((((..(((.....))).(((.....)))...(((.....)))))))..")
  expect drawing.draw(cloverleaf, 9).layout == drawing.draw(cloverleaf).layout
}

test "crowded forks come apart if loops may grow, and are reported if not" {
  crowded = samples.from_brackets(forks(5))
  expect drawing.draw(crowded, 20).overlaps.is_empty()
  expect not drawing.draw(crowded, 1).overlaps.is_empty()
}

test "with enough growth, no overlap remains" (seed: u64, size: u8, is_scrambled: Bool) {
  sample = if is_scrambled {
    samples.scrambled(Int(size) + 1, size, seed)
  } else {
    samples.branched(2 * Int(size), seed)
  }

  expect drawing.draw(sample, 1000).overlaps == []
}

test "branches keep their order, even where they don't fit" (seed: u64, size: u8, growth: u8) {
  limit = 1 + Int(growth) % 4
  sample = samples.branched(2 * Int(size), seed)
  plain = drawing.draw(sample)
  natural = plain.loops.map(node => shape.natural(node))
  shapes = untangle(plain.loops, natural, limit)
  expect keeps_order(Drawing { ..plain, layout: layout.place(plain.loops, shapes) })
  for index, form in shapes {
    expect natural[index].radius <= form.radius <= natural[index].radius * F64(limit)
  }
}

test "branches keep their order in the finished drawing, at any growth" (
  family: samples.Family,
  size: u8,
  seed: u64,
  growth: Growth,
) {
  expect keeps_order(drawing.draw(samples.of_family(family, size, seed), growth))
}

test "the check of order notices two branches that have changed places" {
  var picture = drawing.draw(samples.from_brackets("((.((...)).((...)).))"))
  expect keeps_order(picture)
  picture.layout.letters.swap(3, 11)
  picture.layout.letters.swap(9, 17)
  expect not keeps_order(picture)
}

test "settling never enlarges a loop, and shrinks the one that holds two crowded halves" {
  loops = drawing.draw(samples.from_brackets(forks(5))).loops
  natural = loops.map(node => shape.natural(node))
  spread_out = spread(loops, natural, 20)
  settled = untangle(loops, natural, 20)
  for index, form in settled { expect form.radius <= spread_out[index].radius }
  expect spread_out[1].radius > 4.0 * natural[1].radius
  expect settled[1].radius < 1.25 * natural[1].radius
}

test "a bulge that was straightened bends again if it has room" {
  loops = drawing.draw(samples.from_brackets("(((....(((....))))))")).loops
  natural = loops.map(node => shape.natural(node))
  expect spread(loops, natural, 20)[1].headings[0].is_near(pi, 1e-6)
  expect untangle(loops, natural, 20)[1].is_near(natural[1])
}

test "most of each family's strands need untangling, so the tests that draw them reach it" {
  family = each(samples.Family.all)
  tangled = List<u64>
    .filled_by(20, seed => u64(seed))
    .count(seed => not drawing.draw(samples.of_family(family, 0, seed)).overlaps.is_empty())
  expect tangled > 10
}
