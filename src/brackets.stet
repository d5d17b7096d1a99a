// Dot-bracket notation, which has a mark for each letter.
//
//     GGGAAGGACCCAACC
//     (((..[[.)))..]] ( -1.20)
import ./lines { InvalidInput }
import ./nesting
import ./strand { Pair, Strand }

// Some pairs were left over when every kind of bracket had been used.
pub data TooFewKinds {}

// The kinds of bracket, in order.
const openers: Str = "([\{<ABCDEFGHIJKLMNOPQRSTUVWXYZ"
const closers: Str = ")]}>abcdefghijklmnopqrstuvwxyz"

// Letters alone are more of the strand, so a line of marks needs one of these.
const telltale_set = ascii_set(".([\{<")

// Returns a line's marks without spaces or an energy, or none if it isn't a line of marks.
pub fn marks_in(content: Str) -> Text? {
  marks = without_energy(content)
  if marks.bytes.any(byte => byte.is_digit()) or marks.find_in(telltale_set) is none { return none }
  marks.words().list().join("")
}

fn without_energy(content: Str) -> Str {
  (marks, some(rest)) = content.cut_last('(') else return content
  if rest.strip_suffix(")")?.trim().to_float() is none { content } else { marks }
}

// Pairs each closing mark with the nearest open one of its kind.
pub fn read(letters: Str, marks: Str, line: Int) -> Strand {
  claim if succeeds { result.letters == letters }

  check_marks(marks, letters.size, line)
  var strand = Strand.new(letters), waiting = List.filled(openers.size, List<Size>())
  for at, mark in marks.bytes {
    if openers.find(mark) is some(kind) { waiting[kind].push(at) }
    if closers.find(mark) is some(kind) and waiting[kind].pop() is some(left) {
      strand.add(Pair { left, right: at }) catch _ { panic("a mark was paired twice") }
    }
  }

  for at, mark in marks.bytes {
    if mark != '.' and strand.partners[at] is none {
      fail InvalidInput { line, message: "\"{Char(mark)}\" at position {at + 1} has no partner" }
    }
  }

  strand
}

fn check_marks(marks: Str, strand_size: Size, line: Int) {
  for at, mark in marks.char_list() {
    if mark != '.' and not openers.contains("{mark}") and not closers.contains("{mark}") {
      message = "\"{mark}\" at position {at + 1} isn't a dot or a bracket"
      fail InvalidInput { line, message }
    }
  }

  if marks.size != strand_size {
    message =
      "expected {strand_size.with_noun("mark")}, one for each letter, but found {marks.size}"
    fail InvalidInput { line, message }
  }
}

pub fn to_text(strand: Strand, title: Str?) -> Text {
  heading = if title is some(name) { ">{name}\n" } else { "" }
  marks = marks_of(strand).into_text() else panic("a mark isn't ASCII")
  "{heading}{strand.letters}\n{marks}\n"
}

// Each kind in turn takes a largest nested set of the pairs that are left, as the ladders do.
pub fn marks_of(strand: Strand) -> List<u8> {
  var marks = List<u8>.filled(strand.size(), '.'), unmarked = strand
  for kind in 0..openers.size {
    split = nesting.split(unmarked)
    for pair in split.nested {
      marks[pair.left] = openers[kind]
      marks[pair.right] = closers[kind]
      unmarked.remove(pair)
    }

    if split.interlocked.is_empty() { return marks }
  }

  fail TooFewKinds {}
}
