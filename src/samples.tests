// Strands for the other modules' tests.
import random
import ./drawing
import ./strand { Pair, Start, Strand }

// Each bulge bends the stem the same way, until it runs into itself.
pub const curl: Text = "((((....".repeat(6) + "))))".repeat(6)

// Each stem ends in two more, with no letters between them.
pub fn forks(depth: Int) -> Text {
  if depth == 0 { "(((....)))" } else { "((({forks(depth - 1)}{forks(depth - 1)})))" }
}

// Matching brackets of any one kind pair up, so "([)]" has two pairs that cross.
pub fn from_brackets(brackets: Str) -> Strand {
  var strand = Strand.new(letters(brackets.size))
  for (open, close) in [('(', ')'), ('[', ']')] {
    var waiting = List<Size>()
    for at, mark in brackets.bytes {
      if Char(mark) == open { waiting.push(at) }
      if Char(mark) == close {
        strand.add(Pair { left: waiting.pop() else panic("unbalanced brackets"), right: at })
      }
    }
  }

  strand
}

// Pairs letters at random, so that many pairs cross.
pub fn scrambled(size: Size, pair_count: Size, seed: u64) -> Strand {
  var strand = Strand.new(letters(size)), rng = random.new(seed)
  var positions = List<Size>.filled_by(size, at => at)
  rng.shuffle(edit positions)
  for index in 0..min(pair_count, size / 2) {
    (one, other) = (positions[2 * index], positions[2 * index + 1])
    strand.add(Pair { left: min(one, other), right: max(one, other) })
  }

  strand
}

// Returns a strand of roughly this size that folds like a real one, with stems and small loops.
pub fn branched(size: Int, seed: u64) -> Strand {
  var rng = random.new(seed)
  from_brackets(loop_brackets(size, edit rng))
}

fn loop_brackets(size: Int, edit rng: random.Rng) -> Text {
  if size < 10 { return ".".repeat(3 + rng.below(5)) }

  branches = 1 + rng.below(3)
  var text = ".".repeat(rng.below(5))
  for _ in 0..branches {
    rungs = 1 + rng.below(6)
    inside = loop_brackets(size / branches - 2 * rungs - 2, edit rng)
    text += "(".repeat(rungs) + inside + ")".repeat(rungs) + ".".repeat(rng.below(3))
  }

  text
}

// Adds pairs at random between a folded strand's loose letters, as its pseudoknots.
pub fn knotted(size: Int, seed: u64) -> Strand {
  var strand = branched(size, seed), rng = random.new(seed)
  loose = List<Size>.filled_by(strand.size(), at => at).filter(at => strand.partners[at] is none)
  ends = rng.sample(loose, loose.size / 4)
  for index in 0..ends.size / 2 {
    (one, other) = (ends[2 * index], ends[2 * index + 1])
    strand.add(Pair { left: min(one, other), right: max(one, other) })
  }

  strand
}

// Returns a strand that no real one is like: lone pairs, paired neighbors and loops with no
// letters.
pub fn thorny(size: Int, seed: u64) -> Strand {
  var rng = random.new(seed), text = "", depth = 0
  while text.size + depth < size {
    step = rng.between(if depth == 0 { 0 } else { -1 }, 1)
    text += [")", ".", "("][step + 1]
    depth += step
  }

  from_brackets(text + ")".repeat(depth))
}

// Interlocks loose letters that are drawn within two steps of each other, so that their arcs are
// short. Each new pair crosses several others, so the layout seldom changes.
pub fn huddled(size: Int, seed: u64) -> Strand {
  nested = thorny(size, seed)
  places = drawing.draw(nested, 100).layout.letters
  var strand = nested
  for right in 0..strand.size() {
    for left in 0..right {
      if strand.partners[left] is none
          and strand.partners[right] is none
          and (places[left] - places[right]).length() < 2.0
          and nested.partners[left..right].count(
            at => at is some(other) and not (left < other < right)
          ) > 1 {
        strand.add(Pair { left, right })
      }
    }
  }

  strand
}

pub type Family = scrambled | branched | knotted | thorny

// Returns a strand of a few hundred letters. Most need untangling, even if `size` is small.
pub fn of_family(family: Family, size: u8, seed: u64) -> Strand {
  match family {
    :scrambled => scrambled(Int(size) + 350, Int(size) + 175, seed)
    :thorny => thorny(Int(size) + 100, seed)
    :branched => branched(Int(size) + 150, seed)
    :knotted => knotted(Int(size) + 150, seed)
  }
}

fn letters(size: Size) -> Text { "GCAUUGA".repeat(size).first_bytes(size) }

// Writes a strand as the program's input.
pub fn to_input(sample: Strand, start: Start = 1) -> Text {
  "{sample.letters}\n"
    + sample.pairs().map(pair => "{start + pair.left} {start + pair.right}\n").join("")
}
