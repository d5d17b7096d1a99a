import ./samples
import ./slow_nesting { earliest_by_trying_all }

// The strand has nine letters, so none of these lines is a mark for each and then a bare energy.
fn marks_under_nine(content: Str) -> Text? { marks_in(content, 9, line: 2) }

test marks_under_nine {
  "((. .))\t[]"     => "((..))[]"
  "(...) ( -1.20)"  => "(...)"
  "(...)(-12)"      => "(...)"
  "..... (  0.00 )" => "....."
  "..(.)"           => "..(.)"
  "Aa<"             => "Aa<"
  "AAaa"            => none
  ")]}>"            => none
  "( -1.20)"        => none
  "GGG ( -1.20)"    => none
  "(1, 9)"          => none
  "(...) (2 4)"     => none
  "(...) (2-4)"     => none
  "(...) -1.20"     => none
  "(-1.20) (...)"   => none
}

// The partner of each mark, counted from 1, or the mistake.
fn partners_in(marks: Str, size: Size) -> Text {
  strand = read("A".repeat(size), marks, 1) catch e { return e.message }
  "{strand.partners.map(partner => (partner else -1) + 1)}"
}

test "each of the 30 kinds pairs only with itself" {
  marks = "([\{<ABCDEFGHIJKLMNOPQRSTUVWXYZ" + ")]}>abcdefghijklmnopqrstuvwxyz"
  expect read("A".repeat(60), marks, 1).pairs()
    == List.filled_by(30, left => Pair { left, right: left + 30 })
}

test "an unknown mark is refused first, then a wrong count, then an unmatched bracket" {
  expect partners_in("(.-é", 3) == "\"-\" at position 3 isn't a dot or a bracket"
  expect partners_in("(é-", 3) == "\"é\" at position 2 isn't a dot or a bracket"
  expect partners_in("(...", 3) == "expected 3 marks, one for each letter, but found 4"
  expect partners_in("(.", 3) == "expected 3 marks, one for each letter, but found 2"
  expect partners_in("(..", 3) == "\"(\" at position 1 has no partner"
}

// A slow model, which takes out two marks of a kind whenever no other of that kind is between them.
fn partners_by_erasing(marks: Str) -> Text {
  var remaining = marks.char_list(), partners = List.filled(marks.size, 0)
  for (open, close) in [('(', ')'), ('<', '>'), ('Z', 'z')] {
    for span in 1..marks.size {
      for left in 0..marks.size - span {
        right = left + span
        if (remaining[left], remaining[right]) == (open, close)
            and not remaining[left + 1..right].any(mark => mark == open or mark == close) {
          (remaining[left], remaining[right]) = ('.', '.')
          (partners[left], partners[right]) = (right + 1, left + 1)
        }
      }
    }
  }

  at = remaining.find_where(mark => mark != '.') else return "{partners}"
  "\"{remaining[at]}\" at position {at + 1} has no partner"
}

test "every short line of three kinds is read as the model reads it" {
  var shorter: List<Text> = [""]
  for size in 1..=5 {
    shorter = shorter.flat_map(start => ".()<>Zz".char_list().map(mark => "{start}{mark}"))
    for marks in shorter {
      expect partners_in(marks, size) == partners_by_erasing(marks)
    }
  }
}

test "each kind takes a largest nested set of the pairs that are left" (
  seed: u64,
  loose: u8,
  pair_count: u8,
) {
  count = 2 + Int(pair_count) % 11
  sample = samples.scrambled(2 * count + Int(loose) % 8, count, seed)
  var expected = List<u8>.filled(sample.size(), '.'), remaining = sample.pairs()
  for kind in "() [] \{} <> Aa Bb Cc Dd Ee Ff Gg Hh".words() {
    taken = earliest_by_trying_all(remaining)
    for pair in taken {
      (expected[pair.left], expected[pair.right]) = (kind[0], kind[1])
    }

    remaining.retain(pair => not taken.has(pair))
  }

  expect marks_of(sample) == expected
}
