// BPSEQ and CT, which have a row for each letter. A CT structure has a heading above its rows.
//
//                3 A title
//     1 G 3      1 G 0 2 3 1
//     2 A 0      2 A 1 3 0 2
//     3 C 1      3 C 2 0 1 3
import ./lines { Input, InvalidInput, Line }
import ./strand { Pair, Start, Strand, are_bases }

table Form | row: Str {
  bpseq    | "a BPSEQ row: position, letter, and partner or 0"
  ct       | "a CT row: position, letter, previous, next, partner or 0, and original number"
}

// A row's fields, as they were written. Only CT has `previous` and `next`.
data Row {
  line: Int,
  position: Str,
  letter: Str,
  previous: Str? = none,
  next: Str? = none,
  partner: Str,
}

// The row on `line` says that a strand ends after this many letters, though more follow.
data Break { line: Int, after: Size }

// Letters, and the partners that their rows name, which may not name them back. Positions count
// from 0.
data Listing {
  title: Text?,
  letters: Text,
  partners: List<Size?>,
  line_numbers: List<Int>,
  first_break: Break?,
} where 0 < letters.size == partners.size, every at, partner in partners { partner != at }

const preamble_words: List<Text> = ["Filename", "Organism", "Accession", "Citation"]

fn is_number(field: Str) -> Bool { field.bytes.all(byte => byte.is_digit()) }

fn without_preamble(all: [Line]) -> [Line] {
  start = all.find_where(line => not preamble_words.any(word => line.content.starts_with(word)))
  all[(start else all.size)..]
}

pub fn is_table(all: [Line]) -> Bool {
  first = all.first() else return false
  has_preamble = without_preamble(all).size < all.size
  (has_preamble or first.content[0].is_digit()) and all.any(line => resembles_row(line))
}

// Takes in malformed rows too, but never listed pairs, where a digit or a comma follows the first
// number. Two fields, such as "2 hairpins", are more likely a name unless the second is one letter.
fn resembles_row(line: Line) -> Bool {
  fields = line.content.words().list()
  [position, letter, ..] = fields else return false
  is_number(position)
    and not (letter[0].is_digit() or letter[0] == ',')
    and (fields.size > 2 or letter.size == 1)
}

// Goes by most of the lines, since a heading may look like a row of either form, and a malformed
// row like one of the other. At least half of a CT file's lines are rows.
fn form_of(all: [Line]) -> Form {
  if without_preamble(all).size < all.size { return :bpseq }
  if 2 * all.count(line => line.content.words().count() > 4) >= all.size { :ct } else { :bpseq }
}

// Reads lines that `is_table` has accepted.
pub fn read(all: [Line], any_letters: Bool) -> List<Input> {
  claim if succeeds {
    every found in result { found.strand.size() > 0 }
  }

  claim if succeeds {
    any_letters or every found in result { are_bases(found.strand.letters) }
  }

  listings: List<Listing> = match form_of(all) {
    :bpseq => [listing_of(none, read_rows(without_preamble(all), :bpseq, any_letters))]
    :ct => read_ct_file(all, any_letters)
  }

  structures = listings.map(listing => Input { title: listing.title, strand: pair_up(listing) })

  // Every other mistake in the file is reported ahead of a break.
  for listing in listings {
    Break { line, after } = listing.first_break else continue
    message = "the strand breaks after position {after}, and only one strand can be read"
    fail InvalidInput { line, message }
  }

  structures
}

fn first_field(line: Line) -> Str { line.content.words().first() else panic("a line is blank") }

fn read_ct_file(all: [Line], any_letters: Bool) -> List<Listing> {
  claim if succeeds {
    any_letters or every listing in result { are_bases(listing.letters) }
  }

  var listings = List<Listing>(), rest = all
  while not rest.is_empty() {
    end = next_heading(rest)
    listings.push(read_ct(rest[0], rest[1..end], any_letters))
    rest = rest[end..]
  }

  listings
}

// Returns where the first structure ends. Any two of three signs make a heading, because each can
// mislead: a count may be wrong, a title may look like a row, and a row may be malformed.
fn next_heading(all: [Line]) -> Size {
  count = first_field(all[0]).to_int()
  for at in 1..all.size {
    signs = [
      count is some(rows) and at > rows,
      row_in(all[at], :ct) is none,
      at + 1 < all.size and row_in(all[at + 1], :ct)?.position.to_int() == 1,
    ]
    if is_number(first_field(all[at])) and signs.count(sign => sign) >= 2 { return at }
  }

  all.size
}

fn read_ct(heading: Line, body: [Line], any_letters: Bool) -> Listing {
  claim if succeeds { any_letters or are_bases(result.letters) }

  count = first_field(heading)
  if not is_number(count) {
    message = "expected a CT heading: the count of letters, and then any title"
    fail InvalidInput { line: heading.number, message }
  }

  rows = read_rows(body, :ct, any_letters)
  if rows.is_empty() {
    fail InvalidInput { line: heading.number, message: "the heading has no rows" }
  }

  if count.to_int() != rows.size {
    message = "the heading's count is {count}, but it has {rows.size.with_noun("row")}"
    fail InvalidInput { line: heading.number, message }
  }

  listing_of(lines.parse_title(heading.text.trim_prefix(count)), rows)
}

fn row_in(line: Line, form: Form) -> Row? {
  Line { number, content, .. } = line
  row = match (form, content.words().list()) {
    (:bpseq, [position, letter, partner]) => Row { line: number, position, letter, partner }
    (:ct, [position, letter, previous, next, partner, _]) => Row {
      line: number,
      position,
      letter,
      previous,
      next,
      partner,
    }
    else => return none
  }

  if not (is_number(row.position)
      and row.letter.size == 1
      and row.letter[0].is_letter()
      and is_number(row.partner)) {
    return none
  }

  row
}

fn read_rows(body: [Line], form: Form, any_letters: Bool) -> List<Row> {
  claim if succeeds {
    any_letters or every row in result { are_bases(row.letter) }
  }

  var rows = List<Row>()
  for index, line in body {
    row = row_in(line, form)
      else fail InvalidInput { line: line.number, message: "expected {form.row}" }
    if row.position.to_int() != index + 1 {
      fail InvalidInput {
        line: row.line,
        message: "expected position {index + 1}, but found {row.position}",
      }
    }

    lines.check_bases(row.letter, row.line, any_letters)
    rows.push(row)
  }

  rows
}

fn listing_of(title: Str?, rows: [Row]) -> Listing {
  claim if succeeds and every row in rows { are_bases(row.letter) } { are_bases(result.letters) }

  var letters = "", partners = List<Size?>()
  for at, row in rows {
    letters.add(row.letter)
    partners.push(partner_of(row, at, rows.size))
  }

  line_numbers = rows.map(row => row.line)
  Listing { title, letters, partners, line_numbers, first_break: first_break(rows) }
}

fn first_break(rows: [Row]) -> Break? {
  for after in 1..rows.size {
    if rows[after - 1].next?.to_int() == 0 { return Break { line: rows[after - 1].line, after } }
    if rows[after].previous?.to_int() == 0 { return Break { line: rows[after].line, after } }
  }

  none
}

fn partner_of(row: Row, at: Size, strand_size: Size) -> Size? {
  if row.partner.to_int() == 0 { return none }
  lines.parse_partner(row.partner, at, strand_size, start: 1, line: row.line)
}

fn pair_up(listing: Listing) -> Strand {
  claim if succeeds { result.letters == listing.letters }

  // Each letter gets just the partner that its row names, so a row that isn't named back is
  // refused.
  claim if succeeds { result.partners == listing.partners }

  var strand = Strand.new(listing.letters)
  for at, named in listing.partners {
    partner = named else continue
    if listing.partners[partner] != at {
      named_back = partner_number(listing.partners[partner])
      message = "position {at + 1} names {partner + 1}, but {partner + 1} names {named_back}"
      fail InvalidInput { line: listing.line_numbers[at], message }
    }

    if at < partner {
      strand.add(Pair { left: at, right: partner }) catch _ { panic("a row has two partners") }
    }
  }

  strand
}

// Counts from 1, with 0 for no partner.
fn partner_number(partner: Size?) -> Int {
  if partner is some(at) { at + 1 } else { 0 }
}

pub fn to_bpseq(strand: Strand) -> Text {
  var text = ""
  for at, partner in strand.partners {
    text.add("{at + 1} {Char(strand.letters[at])} {partner_number(partner)}\n")
  }

  text
}

// Only the original number counts from `start`. Rows have to run 1, 2, 3 to be read back.
pub fn to_ct(strand: Strand, title: Str?, start: Start) -> Text {
  var text = "{strand.size()}"
  if title is some(name) { text.add(" {name}") }
  text.add("\n")
  for at, partner in strand.partners {
    position = at + 1
    next = if position < strand.size() { position + 1 } else { 0 }
    letter = Char(strand.letters[at])
    original = start + at
    text.add("{position} {letter} {position - 1} {next} {partner_number(partner)} {original}\n")
  }

  text
}
