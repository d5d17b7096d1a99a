import random
import ./readings { reading_of }
import ./samples

fn parse_one(text: Str, any_letters: Bool = false) -> Input {
  [parsed] = parse(text, any_letters) else panic("there isn't just one structure")
  parsed
}

fn pairs_in(text: Str) -> List<(Int, Int)> {
  parse_one(text).strand.pairs().map(pair => (pair.left + 1, pair.right + 1))
}

test "a title, comments, and letters on several lines" {
  parsed = parse_one("\u{feff}# first\r\n> Hairpin #1 \r\nGGG aaa # loop\r\n\r\nCCN\r\n1 9\r\n")
  expect parsed.title == "Hairpin #1"
  expect parsed.strand.letters == "GGGaaaCCN"
  expect parsed.strand.pairs() == [Pair { left: 0, right: 8 }]
}

test "a lone > is no title, but a second > line is still refused" {
  expect parse_one("{each(">", " > \t")}\nGAC").title is none
  expect parse_one("> # 1\nGAC").title == "# 1"
  expect reading_of(each(">\n> b\nGC", "> a\n>\nGC", ">\n>\nGC", "GC\n>"))
    == "2: there can be one title, before the letters"
}

test "a comment ends with its line, even if that ends with just a carriage return" {
  expect pairs_in("GGGAAACCC # a hairpin\r1 9\r2 8\r") == [(1, 9), (2, 8)]
}

test "each way to write pairs" {
  pairs = each("1 9\n2 8", "1-9 2-8", "1,9, 2,8", "(1, 9), (2, 8)", "8\t2\n9 1\n1 9")
  expect pairs_in("GGGAAACCC\n{pairs}") == [(1, 9), (2, 8)]
}

expect pairs_in("A") == []

test "a mistake is reported with its line" {
  expect reading_of(each("", "# nothing", "1 2")) == "1: expected the strand's letters"
  expect reading_of("GC\n> late") == "2: there can be one title, before the letters"
  expect reading_of("> a\n> b\nGC") == "2: there can be one title, before the letters"
  expect reading_of(each("GC 1 2", "GÇ"))
    == "1: expected only letters. Pairs go on lines of their own"
  expect reading_of("GAC\n0 2") == "2: position 0 isn't between 1 and 3"
  expect reading_of("GAC\n1 4") == "2: position 4 isn't between 1 and 3"
  expect reading_of("GAC\n1 99999999999999999999")
    == "2: position 99999999999999999999 isn't between 1 and 3"
  expect reading_of("GAC\n2 2") == "2: position 2 can't pair with itself"
  expect reading_of("GAC\n1 3\n\n3 2") == "4: position 3 is already paired with 1"
}

test "a line with a stray letter and another mistake is refused for the other" {
  expect reading_of(each("GGIPAXCCC 1-9", "my hairpin 2", "tRNA-Phe", "mÇ"))
    == "1: expected only letters. Pairs go on lines of their own"
  expect reading_of("GAC\n1 3\nmore") == "3: expected pairs of positions, such as 1 9 or 1-9"
}

test "the first stray letter is reported, and not the mistakes on later lines" {
  later = each("Z", "GC 1 2", "> late", "1 99")
  expect reading_of("GC\nAu yX\n{later}").starts_with("2: \"y\" isn't one of")
}

test "a late title is reported ahead of a mistake in the listed pairs, even an earlier one" {
  expect reading_of("GAC\n1 9\n> late") == "3: there can be one title, before the letters"
}

test "a line that isn't whole pairs is refused" {
  line = each("1", "1 2 3", "-1 2", "1 -2", "(1 2", "1.5 2", "((.))", "ACGU")
  expect reading_of("GGAACC\n5 6\n{line}") == "3: expected pairs of positions, such as 1 9 or 1-9"
}

test "damaged input is read or refused" (position: u8, replacement: Char) {
  valid = "> t\nGGGAAACCC # c\n1 9\n2-8, (3, 7)\n"
  at = Int(position) % valid.size
  _ = reading_of("{valid[..at]}{replacement}{valid[at + 1..]}")
}

const alphabet = "ABCDEFGHIJKLMNOPQRSTUVWXYZabcdefghijklmnopqrstuvwxyz"

fn one_of(choices: [Str], edit rng: random.Rng) -> Text { choices[rng.below(choices.size)] }

fn line_break(edit rng: random.Rng) -> Text {
  one_of(["\n", "\r\n", "\n\n", " \t\n  ", " # GC > 1-2\n", "\n# 1 2\r\n"], edit rng)
}

// Mixes all the ways of writing that README.md and NOTES.md allow. The pairs are shuffled, a third
// of them are listed twice, and either position may come first.
fn written_freely(letters: Str, pairs: [Pair], edit rng: random.Rng) -> Text {
  var text = one_of(["", "> GC 1-2\n", "\u{feff}", "# 1 2\n\n"], edit rng)
  for letter in letters.chars {
    text += "{letter}" + one_of(["", "", "", " ", line_break(edit rng)], edit rng)
  }

  var listed = pairs + pairs[..pairs.size / 3]
  rng.shuffle(edit listed)
  text += line_break(edit rng)
  for pair in listed {
    var a = pair.left + 1, b = pair.right + 1
    if rng.chance(0.5) { swap(edit a, edit b) }
    text += one_of(["{a} {b}", "{a}\t{b}", "{a}-{b}", "{a},{b}", "({a}, {b})"], edit rng)
    text += one_of([" ", ", ", line_break(edit rng)], edit rng)
  }

  text
}

test "a strand that's written out is read back the same" (seed: u64, last: u8, pair_count: u8) {
  var rng = random.new(seed), letters = ""
  for _ in 0..=last { letters += "{Char(alphabet[rng.below(alphabet.size)])}" }

  sample = samples.scrambled(letters.size, pair_count, seed)
  expect parse_one(samples.to_input(sample)).strand == sample

  read_back = parse_one(written_freely(letters, sample.pairs(), edit rng), any_letters: true).strand
  expect read_back.letters == letters
  expect read_back.partners == sample.partners
}

test "how the lines end makes no difference to what's read" (seed: u64, last: u8, pairs: u8) {
  var rng = random.new(seed)
  sample = samples.scrambled(Int(last) + 1, pairs, seed)
  mistake = each("", "\n0 1\n")
  lines = (written_freely(sample.letters, sample.pairs(), edit rng) + mistake).lines()
  expect reading_of(lines.join(each("\r\n", "\r"))) == reading_of(lines.join("\n"))
}

test "a second partner is refused, wherever it's listed" (seed: u64, size: u8, pair_count: u8) {
  sample = samples.scrambled(Int(size) + 3, Int(pair_count) + 1, seed)
  var rng = random.new(seed)
  Pair { left, right } = rng.choice(sample.pairs()) else panic("there's a pair")
  others = List.filled_by(sample.size(), at => at).filter(at => at != left and at != right)
  other = rng.choice(others) else panic("there's a third letter")
  var lines = samples.to_input(sample).lines().map(line => "{line}")
  lines.insert(rng.between(1, lines.size), "{each(left, right) + 1} {other + 1}")
  expect reading_of(lines.join("\n")).contains("is already paired with")
}

test "the line after the letters may be their marks" {
  marks = each("((.....))", "(( ... ..)) ( -1.20) # folded", "\n# folded\nA(.....)a", "<\{.....}>")
  expect pairs_in("GGGA\nAACCC\n{marks}\n") == [(1, 9), (2, 8)]
}

test "a line of marks that are all letters is more of the strand" {
  expect parse_one("GGCC\nAAaa\n").strand.letters == "GGCCAAaa"
}

test "listed pairs may follow the marks, under the same rules" {
  expect pairs_in("GGGAAACCC\n((.....))\n(3, 7) 9-1\n") == [(1, 9), (2, 8), (3, 7)]
  expect reading_of("GGGAAACCC\n((.....))\n3 8") == "3: position 8 is already paired with 2"
}

test "there's one line of marks, and the letters end there" {
  expect reading_of("GAC\n(.)\n{each("(.)", "GAC")}")
    == "3: expected pairs of positions, such as 1 9 or 1-9"
  expect reading_of("GAC\n(.)\n> late") == "3: there can be one title, before the letters"
  expect reading_of("GAC\n(.\n)") == "2: expected 3 marks, one for each letter, but found 2"
  expect reading_of("(.)\nGAC") == "1: expected the strand's letters"
}

test "marks that begin with > aren't a title" {
  expect reading_of("GAC\n>.<") == "2: \">\" at position 1 has no partner"
}

test "a stray letter is reported ahead of a mistake in the marks" {
  expect reading_of("GXC\n(..").starts_with("1: \"X\" isn't one of")
}

test "listed pairs count from the start" (seed: u64, last: u8, pair_count: u8, start: Start) {
  sample = samples.scrambled(Int(last) + 1, pair_count, seed)
  expect parse(samples.to_input(sample, start), start: start).map(found => found.strand) == [sample]
}

test "the messages about listed pairs count from the start" {
  for outside in ["0", "1396", "1400", "99999999999999999999"] {
    expect reading_of("GAC\n1397 {outside}", start: 1397)
      == "2: position {outside} isn't between 1397 and 1399"
  }

  expect reading_of("GAC\n1398 1398", start: 1397) == "2: position 1398 can't pair with itself"
  expect reading_of("GAC\n1397 1399\n1397 1398", start: 1397)
    == "3: position 1397 is already paired with 1399"
}

test "marks, rows and the messages about them count from 1, whatever the start" (start: Start) {
  for text in ["GAC\n(.)", "1 G 3\n2 A 0\n3 C 1", "2\n1 G 0 2 2 7\n2 C 1 0 1 8"] {
    expect parse(text, start: start) == parse(text)
  }

  for (text, refusal) in [
    ("GAC\n.(.", "2: \"(\" at position 2 has no partner"),
    ("GAC\n..?", "2: \"?\" at position 3 isn't a dot or a bracket"),
    ("1397 G 0", "1: expected position 1, but found 1397"),
    ("1 G 1398\n2 C 0", "1: position 1398 isn't between 1 and 2"),
    ("1 G 1", "1: position 1 can't pair with itself"),
    ("2\n1 G 0 2 2 1\n2 C 1 0 0 2", "2: position 1 names 2, but 2 names 0"),
  ] {
    expect reading_of(text, start: start) == refusal
  }
}

const energy_advice = "an energy goes in round brackets, such as (-1.20)"

test "marks with an energy that isn't in round brackets get advice that works" (
  seed: u64,
  size: u8,
  hundredths: i16,
) {
  var rng = random.new(seed)
  sample = samples.scrambled(Int(size) % 30 + 2, Int(size) % 7, seed)
  var marks = ""
  for mark in brackets.marks_of(sample) {
    marks += "{Char(mark)}" + one_of(["", "", " "], edit rng)
  }

  number = each("{hundredths}", (F64(hundredths) / 100.0).to_fixed(2))
  line = "> A title\n{sample.letters}\n{marks}{each("", " ", "\t")}"
  expect reading_of("{line}{each(number, "[{number}]", "[ {number} ] # folded")}\n1 2")
    == "3: {energy_advice}"
  expect parse_one("{line}({number})").strand == sample
}

test "the advice on energies is given whatever the marks begin with, and whether or not they match" {
  expect reading_of("GG\nACC\n{each("A(.)a", ">...<", "(((((", "....[")} +0.5")
    == "3: {energy_advice}"
}

test "a line that isn't a mark for each letter and then a number gets no advice on energies" {
  line = each(
    "(..) -1.20",
    "(....) -1.20",
    "(-.-) -1.20",
    "(...) 2 4",
    "(...) 2-4",
    "(...) [-1.20",
    "(...) -1.20]",
    "(...) -1.20 kcal",
    "(é.) -1.20",
    "-1.20",
  )
  expect reading_of("GGACC\n{line}") == "2: expected pairs of positions, such as 1 9 or 1-9"
  expect reading_of("GGCC\nAAaa -1.20")
    == "2: expected only letters. Pairs go on lines of their own"
  expect reading_of("GAC\n{each("(.)", "1 3")}\n(.) -1.20")
    == "3: expected pairs of positions, such as 1 9 or 1-9"
}
