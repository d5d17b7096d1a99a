// What every form of input shares: what it's read into, its lines and comments, its titles and
// positions, and the limit on letters.
import ./strand { Start, Strand, are_bases }

// One structure, as it was read.
pub data Input { title: Text?, strand: Strand }

pub data InvalidInput { line: Int, message: Text }

// A line that has more than spaces and a comment.
pub data Line {
  number: Int,
  text: Str,     // This has the comment too, since a title may hold a #.
  content: Str,  // This doesn't.
}

const base_set = ascii_set("ACGUTNacgutn")

// A line may end with LF, CR LF or CR.
pub fn with_line_feeds(text: Str) -> Text { text.replace("\r\n", "\n").replace("\r", "\n") }

// Splits text that `with_line_feeds` returned.
pub fn split(text: Str) -> List<Line> {
  var all = List<Line>()
  for index, whole in text.trim_prefix("\u{feff}").lines() {
    content = whole.cut('#').0.trim()
    if not content.is_empty() {
      all.push(Line { number: index + 1, text: whole.trim(), content })
    }
  }

  all
}

// Reads what follows a > or a CT heading's count. If that's blank, there's no title.
pub fn parse_title(rest: Str) -> Text? {
  title = rest.trim()
  if title.is_empty() { none } else { title }
}

pub fn check_bases(letters: Str, line: Int, any_letters: Bool) {
  claim succeeds == (any_letters or are_bases(letters))

  if not any_letters and letters.bytes.first_where(byte => not base_set.has(byte)) is some(stray) {
    message = "\"{Char(stray)}\" isn't one of A, C, G, U, T or N. "
      + "A title begins with >, and --any-letters allows other letters"
    fail InvalidInput { line, message }
  }
}

// Reads a position that counts from `start`, and returns it counted from 0.
pub fn parse_position(digits: Str, strand_size: Size, start: Start, line: Int) -> Size {
  claim if succeeds { result < strand_size and digits.to_int() == start + result }
  claim every position in 0..strand_size {
    if digits.to_int() == start + position { succeeds }
  }

  last = start + strand_size - 1
  if digits.to_int() is some(number) and start <= number <= last { return number - start }
  fail InvalidInput { line, message: "position {digits} isn't between {start} and {last}" }
}

// Reads the position that the letter `at` pairs with. Like the result, `at` counts from 0.
pub fn parse_partner(digits: Str, at: Size, strand_size: Size, start: Start, line: Int) -> Size {
  claim if succeeds {
    result != at and result < strand_size and digits.to_int() == start + result
  }

  partner = parse_position(digits, strand_size, start, line)
  if partner == at {
    fail InvalidInput { line, message: "position {start + at} can't pair with itself" }
  }

  partner
}
