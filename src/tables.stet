// BPSEQ, which has a row for each letter: its position, the letter, and its partner or 0.
import ./lines { InvalidInput, Line }
import ./strand { Pair, Strand, are_bases }

// A row's fields, as they were written.
data Row { line: Int, position: Str, letter: Str, partner: Str }

// Letters whose partners are in range, but may not name each other. Positions count from 0.
data Listing { letters: Text, partners: List<Size?>, line_numbers: List<Int> }

const preamble_words: List<Text> = ["Filename", "Organism", "Accession", "Citation"]

fn is_number(field: Str) -> Bool { field.bytes.all(byte => byte.is_digit()) }

fn without_preamble(all: [Line]) -> [Line] {
  start = all.find_where(line => not preamble_words.any(word => line.content.starts_with(word)))
  all[(start else all.size)..]
}

// Even a malformed table is told from the other form. There, a line that begins with a number is
// listed pairs, so a digit or a comma comes next.
pub fn is_table(all: [Line]) -> Bool {
  first = all.first() else return false
  if without_preamble(all).size == all.size and not first.content[0].is_digit() { return false }
  all.any(
    line => line.content.words().list() is [position, letter, _, ..]
      and is_number(position)
      and not letter[0].is_digit()
      and letter[0] != ','
  )
}

pub fn read_bpseq(all: [Line], any_letters: Bool) -> Strand {
  claim if succeeds { any_letters or are_bases(result.letters) }

  rows = read_rows(without_preamble(all), any_letters)
  pair_up(listing_of(rows))
}

fn row_in(line: Line) -> Row? {
  [position, letter, partner] = line.content.words().list() else return none
  if not (is_number(position)
      and letter.size == 1
      and letter[0].is_letter()
      and is_number(partner)) {
    return none
  }

  Row { line: line.number, position, letter, partner }
}

fn read_rows(body: [Line], any_letters: Bool) -> List<Row> {
  claim if succeeds {
    any_letters or every row in result { are_bases(row.letter) }
  }

  var rows = List<Row>()
  for index, line in body {
    message = "expected a BPSEQ row: position, letter, and partner or 0"
    row = row_in(line) else fail InvalidInput { line: line.number, message }
    if row.position.to_int() != index + 1 {
      fail InvalidInput {
        line: row.line,
        message: "expected position {index + 1}, but found {row.position}",
      }
    }

    lines.check_bases(row.letter, row.line, any_letters)
    rows.push(row)
  }

  rows
}

fn listing_of(rows: [Row]) -> Listing {
  var letters = "", partners = List<Size?>()
  for at, row in rows {
    letters.add(row.letter)
    partners.push(partner_of(row, at, rows.size))
  }

  Listing { letters, partners, line_numbers: rows.map(row => row.line) }
}

fn partner_of(row: Row, at: Size, strand_size: Size) -> Size? {
  if row.partner.to_int() == 0 { return none }
  partner = lines.parse_position(row.partner, strand_size, row.line)
  if partner == at {
    fail InvalidInput { line: row.line, message: "position {at + 1} can't pair with itself" }
  }

  partner
}

fn pair_up(listing: Listing) -> Strand {
  claim if succeeds { result.letters == listing.letters }

  var strand = Strand.new(listing.letters)
  for at, named in listing.partners {
    partner = named else continue
    if listing.partners[partner] != at {
      named_back = (listing.partners[partner] else -1) + 1
      message = "position {at + 1} names {partner + 1}, but {partner + 1} names {named_back}"
      fail InvalidInput { line: listing.line_numbers[at], message }
    }

    if at < partner {
      strand.add(Pair { left: at, right: partner }) catch _ { panic("a row has two partners") }
    }
  }

  strand
}
