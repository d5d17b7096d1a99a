// An RNA strand: its letters, and which of them pair up. Positions count from 0.

// The number that the reader gives the first letter, so that the letter at a position has the
// number `start + position`. The limit comes from the owner.
pub type Start = Int where 1 <= it <= 999_999_999

pub data Pair { left: Size, right: Size } where left < right

pub type Strand { pub readonly letters: Text, pub readonly partners: List<Size?> }
  claim @partners.size == @letters.size
  // A letter's partner is another letter, whose only partner is that letter.
  claim every at, partner in @partners {
    if partner is some(other) {
      other < @partners.size and other != at and @partners[other] == at
    }
  }

// The letter at `position` can't take a new partner, because it has `partner`.
pub data AlreadyPaired { position: Size, partner: Size }

// Each letter is A, C, G, U, T or N, in either case.
pub spec fn are_bases(letters: [u8]) -> Bool {
  every letter in letters {
    letter is 'A' | 'C' | 'G' | 'U' | 'T' | 'N' | 'a' | 'c' | 'g' | 'u' | 't' | 'n'
  }
}

// Returns a strand that has no pairs yet.
pub fn Strand.new(take letters: Text) -> Strand {
  claim result.letters == old letters
  claim every partner in result.partners { partner is none }

  partners = List<Size?>.filled(letters.size, none)
  Strand { letters, partners }
}

pub fn Strand.size(self) -> Size { @partners.size }

pub spec fn Strand.has(self, pair: Pair) -> Bool {
  pair.right < @partners.size and @partners[pair.left] == pair.right
}

// Adds a pair. Adding it a second time changes nothing.
pub fn Strand.add(edit self, pair: Pair) {
  require pair.right < @size()
  claim @letters == old @letters
  claim succeeds
    == ((old self).has(pair)
      or ((old @partners)[pair.left] is none and (old @partners)[pair.right] is none))
  claim every other: Pair {
    @has(other) == ((old self).has(other) or (succeeds and other == pair))
  }

  if @partners[pair.left] is some(partner) and partner != pair.right {
    fail AlreadyPaired { position: pair.left, partner }
  }

  if @partners[pair.right] is some(partner) and partner != pair.left {
    fail AlreadyPaired { position: pair.right, partner }
  }

  @partners[pair.left] = pair.right
  @partners[pair.right] = pair.left
}

pub fn Strand.remove_all(edit self, pairs: [Pair]) {
  proved require every pair in pairs { @has(pair) }
  claim @letters == old @letters
  claim every pair: Pair { @has(pair) == ((old self).has(pair) and not pairs.has(pair)) }

  for pair in pairs {
    @partners[pair.left] = none
    @partners[pair.right] = none
  }
}

// Returns each pair once, in the order in which they open.
pub fn Strand.pairs(self) -> List<Pair> {
  claim every pair: Pair { result.has(pair) == @has(pair) }
  claim every i in 0..result.size {
    every j in 0..i { result[j].left < result[i].left }
  }

  var pairs = List<Pair>()
  for left, partner in @partners {
    invariant every pair: Pair { pairs.has(pair) == (@has(pair) and pair.left < left) }

    if partner is some(right) and left < right { pairs.push(Pair { left, right }) }
  }

  pairs
}
