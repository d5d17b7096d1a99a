// These tests go through `input.parse`, so that they also show which form a text is taken for.
import ./readings { reading_of }

const bad_bpseq_row = "expected a BPSEQ row: position, letter, and partner or 0"

test "BPSEQ may have a preamble, comments, tabs and any line ending" {
  preamble = each("", "Filename: a\n# 1 G 0\nOrganism: b c\n\nAccession Number: 1\nCitation\n")
  text = "\u{feff}{preamble}  1\tG  3 # first\n\n2 a 0\n3 C 1"
  expect reading_of(text.replace("\n", each("\n", "\r\n", "\r"))) == "GaC 1-3"
}

expect reading_of("1 G 0") == "G"

test "a malformed BPSEQ row is refused, wherever it is" {
  row = each("N A", "N A 0 0", "N AA 0", "N ? 0", "N Ç 0", "N A -1", "N A x", "N A 1.0", "N 0 0")
  var rows: List<Text> = ["1 G 0", "2 A 0", "3 C 0"]
  at = each(0..3)
  rows[at] = row.replace("N", "{at + 1}")
  expect reading_of(rows.join("\n")) == "{at + 1}: {bad_bpseq_row}"
}

test "rows that all lack their partners are blamed, and not the preamble" {
  expect reading_of("Filename: a\n1 G\n2 C") == "2: {bad_bpseq_row}"
}

test "only the opening lines are skipped, and only for the four words" {
  expect reading_of("Filename: a\nSource: b\n1 G 0") == "2: {bad_bpseq_row}"
  expect reading_of("1 G 0\nCitation: a\n2 C 0") == "2: {bad_bpseq_row}"
}

test "positions run 1, 2, 3 with no gap" {
  expect reading_of("0 G 0\n1 C 0") == "1: expected position 1, but found 0"
  expect reading_of("1 G 0\n1 C 0") == "2: expected position 2, but found 1"
  expect reading_of("1 G 4\n2 A 0\n4 C 1") == "3: expected position 3, but found 4"
}

test "a partner is another letter of the strand" {
  partner = each("3", "99999999999999999999")
  expect reading_of("1 G 0\n2 C {partner}") == "2: position {partner} isn't between 1 and 2"
  expect reading_of("1 G 0\n2 C 2") == "2: position 2 can't pair with itself"
}

test "the first row that isn't named back is refused, if nothing else is wrong" {
  expect reading_of("1 G 0\n2 A 0\n3 C 1") == "3: position 3 names 1, but 1 names 0"
  expect reading_of("1 G 3\n2 A 3\n3 C 2") == "1: position 1 names 3, but 3 names 2"
  expect reading_of("1 G 2\n2 A 0\n3 C 3") == "3: position 3 can't pair with itself"
  expect reading_of("1 G 2\n2 A 0\n3 C") == "3: {bad_bpseq_row}"
}

test "BPSEQ has the same limit on letters" {
  expect reading_of("1 G 0\n2 x 0\n3 C").starts_with("2: \"x\" isn't one of A, C, G, U, T or N")
  expect reading_of("1 G 0\n2 x 0", any_letters: true) == "Gx"
}

test "a strand that begins like a preamble is still a strand" {
  word = each(preamble_words)
  pairs = each("1 3", "1 , 3", "1 3 1 3", "1 3,1 3", "(.)" + ".".repeat(word.size - 3))
  expect reading_of("{word}\n{pairs}", any_letters: true) == "{word} 1-3"
}

test "text that has no row, or has a > title, isn't taken for a table" {
  expect reading_of(each("1 9\n2 8", "1 9 2 8 3 7", "16S rRNA\nGAC", "2 hairpins\nGAC"))
    == "1: expected the strand's letters"
  expect reading_of("> A title\n1 G 0") == "2: expected the strand's letters"
}

const ct_rows = "1 G 0 2 3 1\n2 a 1 3 0 2\n3 C 2 0 1 3\n"

const bad_ct_row =
  "expected a CT row: position, letter, previous, next, partner or 0, and original number"

test "CT may have comments, tabs and any line ending, and its title takes the rest of its line" {
  text = "# first\n\n  3\t dG = -1.2  fold #1 \n 1\tG 0  2 3 1 # 1\n\n# 2\n2 a 1 3 0 2\n3 C 2 0 1 3"
  expect reading_of(text.replace("\n", each("\n", "\r\n", "\r"))) == ">dG = -1.2  fold #1> GaC 1-3"
  expect reading_of("3 \n{ct_rows}") == "GaC 1-3"
}

test "a heading that looks like something else is still a heading" {
  title = each("G 0", "G 0 2 3 1", "2", "#1", "> a", "Filename", "(.)")
  expect reading_of("3 {title}\n{ct_rows}") == ">{title}> GaC 1-3"
  expect reading_of("1 {title}\n1 G 0 0 0 1") == ">{title}> G"
}

test "the third, fourth and sixth fields are ignored unless they mark a break" {
  expect reading_of("4\n1 G 0 2 4 1\n2 G 1 0 3 2\n3 C 0 4 2 1\n4 C 3 0 1 2")
    == "3: the strand breaks after position 2, and only one strand can be read"
  expect reading_of("4\n1 G 0 2 4 1\n2 G 1 3 3 2\n3 C 2 4 2 1\n4 C 3 0 1 2") == "GGCC 1-4 2-3"
  expect reading_of("2\n1 G - 99 2 -5\n2 C ? x 1 27a") == "GC 1-2"
}

test "a malformed CT row is refused, wherever it is" {
  row = each(
    "N A 0",
    "N A 0 0 0",
    "N A 0 0 0 0 0",
    "N AA 0 0 0 0",
    "N A 0 0 x 0",
    "x A 0 0 0 0",
    "?",
  )
  var rows: List<Text> = ["1 G 0 2 0 1", "2 A 1 3 0 2", "3 C 2 0 0 3"]
  at = each(0..3)
  rows[at] = row.replace("N", "{at + 1}")
  expect reading_of("3 A title\n{rows.join("\n")}") == "{at + 2}: {bad_ct_row}"
}

test "a heading with the wrong count is refused" {
  count = each("0", "1", "2", "4", "99999999999999999999")
  expect reading_of("# first\n{count} A title\n{ct_rows}")
    == "2: the heading's count is {count}, but it has 3 rows"
  expect reading_of("{count} A title of five words") == "1: the heading has no rows"
  expect reading_of("3rd\n{ct_rows}")
    == "1: expected a CT heading: the count of letters, and then any title"
}

test "a missing row is blamed, and not the partner that it puts out of range" {
  expect reading_of("3\n1 G 0 2 3 1\n3 C 2 0 1 3") == "3: expected position 2, but found 3"
  expect reading_of("3\n1 G 0 2 3 1\n2 A 1 3 0 2")
    == "1: the heading's count is 3, but it has 2 rows"
}

test "CT's letters and partners have the same rules as BPSEQ's" {
  expect reading_of("2\n1 G 0 2 3 1\n2 C 1 0 0 2") == "2: position 3 isn't between 1 and 2"
  expect reading_of("2\n1 G 0 2 2 1\n2 C 1 0 2 2") == "3: position 2 can't pair with itself"
  expect reading_of("2\n1 G 0 2 2 1\n2 C 1 0 0 2") == "2: position 1 names 2, but 2 names 0"
  expect reading_of("1\n1 X 0 0 0 1").starts_with("2: \"X\" isn't one of A, C, G, U, T or N")
  expect reading_of("1\n1 X 0 0 0 1", any_letters: true) == "X"
}

test "a CT file may hold several structures, whatever their headings look like" {
  title = each("A", "G 0", "G 0 0 0 1", "A hairpin with 1 pair")
  three = "3 {title}\n{ct_rows}"
  one = "1 {title}\n1 U 0 0 0 1\n"
  expect reading_of(three + one + one + three)
    == ">{title}> GaC 1-3; >{title}> U; >{title}> U; >{title}> GaC 1-3"
}

test "a wrong count is blamed on its own heading, in any structure" {
  var counts = [3, 3, 3]
  (at, wrong) = (each(0..3), each(0, 2, 4, 7))
  counts[at] = wrong
  title = each("", "ENERGY = -1.2 fold #1")
  expect reading_of(counts.map(count => "{count} {title}\n{ct_rows}").join(""))
    == "{4 * at + 1}: the heading's count is {wrong}, but it has 3 rows"
}

test "a damaged row isn't taken for the next heading" {
  var all = "3\n{ct_rows}3\n{ct_rows}".lines().map(line => "{line}")
  at = each(1, 2, 3, 5, 6, 7)
  all[at] = each("{at % 4} A", "9 A 0 0 0 0", "{if at % 4 == 1 { 2 } else { 1 }} A 0 0 0 0")
  expect reading_of(all.join("\n")).starts_with("{at + 1}: expected ")
}

test "nothing but another structure may follow the rows" {
  expect reading_of("3\n{ct_rows}3 A title") == "5: the heading has no rows"
  expect reading_of("3\n{ct_rows}The end") == "5: {bad_ct_row}"
  expect reading_of("3\n{ct_rows}{ct_rows}") == "5: expected position 4, but found 1"
}

test "a row that isn't named back comes after the other mistakes of every structure" {
  expect reading_of("2\n1 G 0 2 2 1\n2 C 1 0 0 2\n1\n1 G 0 0 1 1")
    == "5: position 1 can't pair with itself"
}

test "a row with 0 on both sides is blamed for the break before it" {
  expect reading_of("3\n1 G 0 2 0 1\n\n2 A 0 0 0 2\n3 C 2 0 0 3")
    == "4: the strand breaks after position 1, and only one strand can be read"
}

test "a break comes after every other mistake, even in a later structure" {
  broken = "2\n1 G 0 0 0 1\n2 C 0 0 0 1\n"
  expect reading_of("{broken}2\n1 G 0 2 2 1\n2 C 1 0 0 2") == "5: position 1 names 2, but 2 names 0"
  expect reading_of("{broken}1\n1 G 0 0 2 1") == "5: position 2 isn't between 1 and 1"
  expect reading_of("{broken}2\n1 G 0 0 0 1") == "4: the heading's count is 2, but it has 1 row"
  expect reading_of("{broken}1\n1 G 0 0 0") == "5: {bad_ct_row}"
  expect reading_of("{broken}1\n1 X 0 0 0 1").starts_with("5: \"X\" isn't one of")
}
