// Reads the input, which is a table, or else an optional title, the letters, any marks, and then
// any pairs, which count from `start`. Marks and rows always count from 1.
//
//     > A hairpin
//     GGGAAACCC   # The letters may take several lines.
//     (.......)
//     2-8, (3, 7)
import scan
import ./brackets
import ./lines { Input, InvalidInput, Line }
import ./strand { AlreadyPaired, Pair, Start, Strand, are_bases }
import ./tables

const letter_set = ascii_set_where(byte => byte.is_letter())
const digit_set = ascii_set("0123456789")

// Returns each structure. Only CT can have more than one.
pub fn parse(text: Str, any_letters: Bool = false, start: Start = 1) -> List<Input> {
  claim if succeeds {
    every found in result { found.strand.size() > 0 }
  }

  claim if succeeds {
    any_letters or every found in result { are_bases(found.strand.letters) }
  }

  with_line_feeds = lines.with_line_feeds(text)
  all = lines.split(with_line_feeds)
  if tables.is_table(all) {
    tables.read(all, any_letters)
  } else {
    [parse_letters_first(all, any_letters, start)]
  }
}

fn parse_letters_first(all: [Line], any_letters: Bool, start: Start) -> Input {
  claim if succeeds { result.strand.size() > 0 }
  claim if succeeds { any_letters or are_bases(result.strand.letters) }

  (title, below_title) = split_title(all)
  var (strand, pair_lines) = parse_strand(below_title, any_letters)

  // A late title is reported ahead of any mistake in the pairs.
  for line in pair_lines { refuse_title(line) }
  for line in pair_lines { add_pairs(edit strand, line.content, start, line.number) }

  Input { title, strand }
}

// Returns any title, and the lines below it. A lone > uses up the title's line, but is no title.
fn split_title(all: [Line]) -> (Text?, [Line]) {
  name = all.first()?.text.strip_prefix(">") else return (none, all)
  (lines.parse_title(name), all[1..])
}

fn refuse_title(line: Line) {
  if line.text.starts_with(">") {
    fail InvalidInput { line: line.number, message: "there can be one title, before the letters" }
  }
}

// Reads the letters and any marks, and returns the lines below those too.
fn parse_strand(all: [Line], any_letters: Bool) -> (Strand, [Line]) {
  claim if succeeds { result.0.size() > 0 }
  claim if succeeds { any_letters or are_bases(result.0.letters) }

  var letters = "", rest = all
  while rest.first() is some(line) and letter_set.has(line.content[0]) {
    invariant any_letters or are_bases(letters)

    letters.add(parse_letters(line.content, line.number, any_letters))
    rest = rest[1..]

    // The next line may be marks even if it begins with a letter or a >.
    next = rest.first() else break
    if brackets.marks_in(next.content, letters.size, next.number) is some(marks) {
      return (brackets.read(letters, marks, next.number), rest[1..])
    }
  }

  if letters.is_empty() {
    if all.first() is some(line) { refuse_title(line) }
    fail InvalidInput { line: all.first()?.number else 1, message: "expected the strand's letters" }
  }

  (Strand.new(letters), rest)
}

fn parse_letters(content: Str, line: Int, any_letters: Bool) -> Text {
  claim if succeeds { any_letters or are_bases(result) }

  letters = content.words().list().join("")
  if not letters.bytes.all(byte => letter_set.has(byte)) {
    fail InvalidInput { line, message: "expected only letters. Pairs go on lines of their own" }
  }

  lines.check_bases(letters, line, any_letters)
  letters
}

fn add_pairs(edit strand: Strand, content: Str, start: Start, line: Int) {
  claim strand.letters == old strand.letters

  var scanner = scan.new(content)
  while scanner.skip_to_token() is not none {
    (first, second) = scan_pair(edit scanner)
      else fail InvalidInput { line, message: "expected pairs of positions, such as 1 9 or 1-9" }
    one = lines.parse_position(first, strand.size(), start, line)
    other = lines.parse_partner(second, one, strand.size(), start, line)
    strand.add(Pair { left: min(one, other), right: max(one, other) }) catch AlreadyPaired(e) {
      message = "position {start + e.position} is already paired with {start + e.partner}"
      fail InvalidInput { line, message }
    }
  }
}

// Reads `1 9`, `1-9` or `1,9`, which may be in parentheses and have a comma after it.
fn scan_pair(edit scanner: scan.Scanner) -> (Text, Text)? {
  is_in_parentheses = scanner.eat_token("(")
  first: Text = scanner.eat_word(digit_set)
  _ = scanner.eat("-") or scanner.eat_token(",")
  second: Text = scanner.eat_word(digit_set)
  if first.is_empty() or second.is_empty() { return none }
  if is_in_parentheses and not scanner.eat_token(")") { return none }

  _ = scanner.eat_token(",")
  (first, second)
}
