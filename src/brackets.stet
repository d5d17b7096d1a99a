// Dot-bracket notation, which has a mark for each letter.
//
//     GGGAAGGACCCAACC
//     (((..[[.)))..]] ( -1.20)
import ./lines { InvalidInput }
import ./nesting
import ./strand { Pair, Strand }

// Some pairs were left over when every kind of bracket had been used.
pub data TooFewKinds {}

// The kinds of bracket, in order.
const openers: Str = "([\{<ABCDEFGHIJKLMNOPQRSTUVWXYZ"
const closers: Str = ")]}>abcdefghijklmnopqrstuvwxyz"

const mark_set = ascii_set_where(byte => byte == '.' or openers.has(byte) or closers.has(byte))

// Letters alone are more of the strand, so a line of marks needs one of these.
const telltale_set = ascii_set(".([\{<")

// Returns a line's marks without spaces or an energy, or none if it isn't a line of marks. It
// refuses one that would be, if only its energy were in round brackets.
pub fn marks_in(content: Str, strand_size: Size, line: Int) -> Text? {
  marks = without_energy(content)
  if look_like_marks(marks) { return marks.words().list().join("") }

  if without_bare_energy(content, strand_size) is some(rest) and look_like_marks(rest) {
    fail InvalidInput { line, message: "an energy goes in round brackets, such as (-1.20)" }
  }

  none
}

// An unknown mark doesn't rule a line out, so that `read` can say what's wrong with it.
fn look_like_marks(text: Str) -> Bool {
  not text.bytes.any(byte => byte.is_digit()) and text.find_in(telltale_set) is not none
}

fn without_energy(content: Str) -> Str {
  (marks, some(rest)) = content.cut_last('(') else return content
  if rest.strip_suffix(")")?.trim().to_float() is none { content } else { marks }
}

// If the line has a mark for each letter and then a number, bare or in square brackets, returns the
// marks. They're counted off, since a dot or a [ could belong to either.
fn without_bare_energy(content: Str, strand_size: Size) -> Str? {
  var end = 0, marks = 0
  while marks < strand_size {
    byte = try content.get(end)
    if mark_set.has(byte) { marks += 1 } else if not byte.is_space() { return none }
    end += 1
  }

  energy = content[end..].trim()
  number = energy.strip_prefix("[")?.strip_suffix("]") else energy
  if number.trim().to_float() is none { none } else { content[..end] }
}

// Pairs each closing mark with the nearest open one of its kind.
pub fn read(letters: Str, marks: Str, line: Int) -> Strand {
  claim if succeeds { result.letters == letters }

  check_marks(marks, letters.size, line)
  var strand = Strand.new(letters), waiting = List.filled(openers.size, List<Size>())
  for at, mark in marks.bytes {
    if openers.find(mark) is some(kind) { waiting[kind].push(at) }
    if closers.find(mark) is some(kind) and waiting[kind].pop() is some(left) {
      strand.add(Pair { left, right: at }) catch _ { panic("a mark was paired twice") }
    }
  }

  for at, mark in marks.bytes {
    if mark != '.' and strand.partners[at] is none {
      fail InvalidInput { line, message: "\"{Char(mark)}\" at position {at + 1} has no partner" }
    }
  }

  strand
}

fn check_marks(marks: Str, strand_size: Size, line: Int) {
  // The marks before the first unknown one are ASCII, so its byte is also its position.
  at = marks.skip(0, mark_set)
  if marks.decode_char(at) is some((unknown, _)) {
    message = "\"{unknown}\" at position {at + 1} isn't a dot or a bracket"
    fail InvalidInput { line, message }
  }

  if marks.size != strand_size {
    message =
      "expected {strand_size.with_noun("mark")}, one for each letter, but found {marks.size}"
    fail InvalidInput { line, message }
  }
}

pub fn to_text(strand: Strand, title: Str?) -> Text {
  heading = if title is some(name) { ">{name}\n" } else { "" }
  marks = marks_of(strand).into_text() else panic("a mark isn't ASCII")
  "{heading}{strand.letters}\n{marks}\n"
}

spec fn are_round(marks: [u8], pairs: [Pair]) -> Bool {
  every at, mark in marks {
    (mark == '(') == (any pair in pairs { pair.left == at })
      and (mark == ')') == (any pair in pairs { pair.right == at })
  }
}

// The pair's ends have the two marks of one of the first `kinds` kinds.
spec fn is_bracketed(marks: [u8], pair: Pair, kinds: Int) -> Bool {
  pair.right < marks.size and any kind in 0..openers.size {
    kind < kinds and marks[pair.left] == openers[kind] and marks[pair.right] == closers[kind]
  }
}

spec fn are_crossed(strand: Strand, a: Pair, b: Pair) -> Bool {
  strand.has(a) and strand.has(b) and a.left < b.left < a.right < b.right
}

// Each kind in turn takes a largest nested set of the pairs that are left, as the ladders do.
pub fn marks_of(strand: Strand) -> List<u8> {
  claim if succeeds { result.size == strand.size() }

  // The round brackets are at the ends of the pairs that are drawn as rungs, and nowhere else.
  claim if succeeds { are_round(result, nesting.split(strand).nested) }

  // No pair is lost or made up. A letter with no partner has a dot, and each pair's ends have
  // the two marks of one kind.
  claim if succeeds {
    every at, partner in strand.partners { partner is not none or result[at] == '.' }
  }

  claim if succeeds {
    every pair: Pair {
      if strand.has(pair) { is_bracketed(result, pair, 30) }
    }
  }

  // Pairs of one kind never cross, so a closing mark belongs to the nearest open one of its kind.
  claim if succeeds {
    every a: Pair {
      every b: Pair {
        if are_crossed(strand, a, b) { result[a.left] != result[b.left] }
      }
    }
  }

  var marks = List<u8>.filled(strand.size(), '.'), unmarked = strand
  for kind in 0..openers.size {
    invariant if kind == 0 {
      unmarked == strand and every mark in marks { mark == '.' }
    } else {
      are_round(marks, nesting.split(strand).nested)
    }

    invariant every pair: Pair {
      if unmarked.has(pair) {
        strand.has(pair) and marks[pair.left] == '.' and marks[pair.right] == '.'
      }
    }

    invariant every at, partner in strand.partners { partner is not none or marks[at] == '.' }

    invariant every pair: Pair {
      if strand.has(pair) { unmarked.has(pair) or is_bracketed(marks, pair, kind) }
    }

    invariant every a: Pair {
      every b: Pair {
        if are_crossed(strand, a, b) {
          unmarked.has(a) or unmarked.has(b) or marks[a.left] != marks[b.left]
        }
      }
    }

    split = nesting.split(unmarked)
    prove every earlier in 0..kind { openers[earlier] != openers[kind] }

    spec before = marks
    put_marks(edit marks, split.nested, openers[kind], closers[kind])
    prove every pair: Pair {
      if strand.has(pair) and not split.nested.has(pair) {
        marks[pair.left] == before[pair.left] and marks[pair.right] == before[pair.right]
      }
    }

    prove if kind == 0 { are_round(marks, split.nested) }

    if split.interlocked.is_empty() { return marks }
    unmarked.remove_all(split.nested)
  }

  fail TooFewKinds {}
}

fn put_marks(edit marks: List<u8>, pairs: [Pair], opener: u8, closer: u8) {
  proved require nesting.nests(pairs), every pair in pairs { pair.right < marks.size }
  claim marks.size == old marks.size
  claim every pair in pairs { marks[pair.left] == opener and marks[pair.right] == closer }
  claim every at, mark in marks {
    mark == (old marks)[at] or any pair in pairs { pair.left == at or pair.right == at }
  }

  for pair in pairs {
    marks[pair.left] = opener
    marks[pair.right] = closer
  }
}
