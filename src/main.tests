// These tests run the real main on a simulated machine.
import random
import server/scenarios { CommandResult, check_all_or_nothing, read_file, run_command }
import ./audit
import ./samples { Family }
import ./showing
import ./strand { Start, Strand }
import ./viewer

pub const hairpin = "GGGAAACCC\n1 9\n2 8\n3 7\n"

pub fn with_tool(scene: fn()) {
  scenarios.run(main, autostart: false, files: [("in", hairpin), ("old.svg", "old")], scene)
}

pub fn refusal(message: Str, exit_code: Int = 1) -> CommandResult {
  CommandResult { exit_code, stderr: "rnadraw: {message}\n" }
}

pub fn printed_by(arguments: Str, text: Str) -> Text {
  printed = run_command(arguments, input: text)
  expect printed.exit_code == 0
  printed.stdout
}

pub fn saved_picture(path: Str) -> viewer.Picture {
  viewer.view(read_file(path) else panic("nothing was saved"))
}

// A CT file of two structures.
pub const folds = """
      9  ENERGY = -1.2  fold #1
      1 G\t   0    2    9  101
      2 G\t   1    3    8  102
      3 G\t   2    4    7  103
      4 A\t   3    5    0  104
      5 A\t   4    6    0  105
      6 A\t   5    7    0  106
      7 C\t   6    8    3  107
      8 C\t   7    9    2  108
      9 C\t   8    0    1  109

      9  ENERGY = -0.4  fold #2
      1 G\t   0    2    8  101
      2 G\t   1    3    7  102
      3 G\t   2    4    0  103
      4 A\t   3    5    0  104
      5 A\t   4    6    0  105
      6 A\t   5    7    0  106
      7 C\t   6    8    2  107
      8 C\t   7    9    1  108
      9 C\t   8    0    0  109

  """

pub const used_first = "rnadraw: using structure 1 of 2\n"

test "a file or standard input is drawn, and the picture is printed or saved" with scenarios {
  with_tool(() => {
    printed = run_command("in")
    expect printed.stdout.starts_with("<svg ") and printed.stdout.ends_with("</svg>\n")
    expect run_command("", input: hairpin) == CommandResult { stdout: printed.stdout }
    expect run_command("in -o new.svg") == CommandResult {}
    expect read_file("new.svg") == printed.stdout
  })
}

test "each failure has its exit code, and leaves the files alone" with scenarios {
  with_tool(() => {
    expect run_command("-o old.svg", input: "GAC\n1 4")
      == refusal("line 2: position 4 isn't between 1 and 3")
    expect run_command("x -o old.svg") == refusal("\"x\": no such file or folder", exit_code: 2)
    expect run_command("in -o missing/new.svg").exit_code == 3
    expect read_file("old.svg") == "old" and read_file("in") == hairpin
  })
}

test "output that can't be saved is reported alike in every form" with scenarios {
  with_tool(() => {
    expect run_command("in --to {each(Format.all).name} -o missing/new")
      == refusal("can't write the output: \"missing/new\": no such file or folder", exit_code: 3)
  })
}

// test/input_is_kept.sh tries links and redirection too.
test "no form of output replaces the input, however its name is spelled" with scenarios {
  with_tool(() => {
    text = each(hairpin, "GGGAAACCC\n(((...)))\n")
    scenarios.write_file("in", text)
    for to in [""] + Format.all.map(format => "--to {format.name}") {
      for files in ["in -o in", "in -o ./in", "./in -o in", "--no-untangle --out in in"] {
        expect run_command("{files} {to}")
          == refusal("the output would replace the input", exit_code: 2)
        expect read_file("in") == text and read_file("old.svg") == "old"
      }
    }
  })
}

test "whatever fails, the saved picture is the old one or the new one" with scenarios {
  with_tool(() => check_all_or_nothing("in -o old.svg"))
}

test "an overlap is reported on standard error, and the picture is still made" with scenarios {
  with_tool(() => {
    expect run_command(
      "-o new.svg --no-untangle",
      input: samples.to_input(samples.from_brackets(samples.curl)),
    ) == CommandResult { stderr: "rnadraw: overlap remains at 1-4, 7-11, 36, 41-54, 67-72\n" }

    expect (read_file("new.svg") else "").contains("Overlap remains at")
  })
}

test "a drawing is untangled unless that's turned off" with scenarios {
  with_tool(() => {
    curl = samples.to_input(samples.from_brackets(samples.curl))
    expect run_command("-o new.svg", input: curl) == CommandResult {}
    expect run_command("in --max-growth 0").exit_code == 2
  })
}

table Untangling | arguments: Str {
  usual          | ""
  cramped        | "--max-growth 2"
  rigid          | "--max-growth 1"
  off            | "--no-untangle"
}

// Runs the command, and judges the picture that it prints.
fn audit_command(sample: Strand, untangling: Untangling, options: Str = "") {
  with_tool(() => {
    printed = run_command("{untangling.arguments} {options}", input: samples.to_input(sample))
    expect printed.exit_code == 0
    audit.check(viewer.view(printed.stdout), printed.stderr, sample, 1)
  })
}

test "the picture of a crowded strand keeps the rules" (
  family: Family,
  size: u8,
  seed: u64,
  untangling: Untangling,
) with scenarios {
  audit_command(samples.of_family(family, size, seed), untangling)
}

test "the picture of a tiny strand keeps the rules" (last: u8, pairs: u8, seed: u64)
    with scenarios {
  audit_command(samples.scrambled(1 + last % 12, pairs % 7, seed), :usual)
}

test "the picture of a strand with short arcs keeps the rules" (size: u8, seed: u64)
    with scenarios {
  audit_command(samples.huddled(Int(size) + 50, seed), :usual)
}

const trna: Str = embed "../examples/trna.txt"
const crowded: Str = embed "../examples/crowded.txt"

test "the pictures of the examples keep the rules" with scenarios {
  audit_command(input.parse(each(trna, crowded))[0].strand, each(Untangling.all))
}

test "the picture of a curl keeps the rules" with scenarios {
  audit_command(samples.from_brackets(samples.curl), each(Untangling.all))
}

test "ink that touches only at a letter's outline is reported" with scenarios {
  audit_command(samples.scrambled(350, 175, 0), :off)
}

test "any letter is shown as it was written" with scenarios {
  sample = input.parse("gGaNxZtTcC\n1-10 2-9 4-7 5-8", any_letters: true)[0].strand
  audit_command(sample, :usual, "--any-letters")
}

test "by default, loops may grow enough to untangle the crowded example" with scenarios {
  with_tool(() => {
    expect run_command("-o new.svg", input: crowded) == CommandResult {}
    expect run_command("-o new.svg --max-growth 1", input: crowded).stderr.contains("overlap")
  })
}

test "the default growth is 100" with scenarios {
  with_tool(() => {
    forks = samples.to_input(samples.from_brackets(samples.forks(5)))
    usual = run_command("", input: forks)
    expect usual.stderr == "" and usual == run_command("--max-growth 100", input: forks)
    expect usual != run_command("--max-growth 4", input: forks)
    expect run_command("--help").stdout.contains("(100 by default)")
  })
}

const side_by_side = """
  CUUACAACCGUCAUUUGAGGGGGACUCCUGG
  1-19 3-7 5-17 6-11 8-31 9-20 10-12 21-29 22-25 23-27 28-30
  """

test "the arc between two letters that lie side by side can be seen" with scenarios {
  with_tool(() => {
    expect run_command("-o s.svg", input: side_by_side) == CommandResult {}
    picture = saved_picture("s.svg")
    ends = (picture.letters[5].at, picture.letters[10].at)
    arc = picture.arcs.first_where(arc => (arc.from, arc.to) == ends) else panic("6-11 has no arc")
    expect showing.pixels_of(arc, picture) >= 12.0
  })
}

const crowded_end = """
  UGGUGGACGCCCUAGGCGUCGCGUCAUGGUAACUAUAGGGGUCGAGCACGGUCGUCGCCGU
  1-37 2-19 3-4 5-12 6-8 9-10 11-60 13-14 15-36 16-17 18-56 20-21 22-44 23-24
  25-28 26-27 29-33 30-32 38-49 39-52 40-43 41-42 46-47 48-61 50-59 51-58 53-57 54-55
  """

test "the last letter's number doesn't move back past the one before it" with scenarios {
  with_tool(() => {
    expect run_command("-o s.svg", input: crowded_end) == CommandResult {}
    expect saved_picture("s.svg").numbers.map(number => number.text)
      == ["5′", "3′", "1", "10", "20", "30", "40", "50", "60"]
  })
}

test "dot-bracket is written as CT" with scenarios {
  with_tool(() => {
    ct = """
      9 A hairpin
      1 G 0 2 9 1
      2 G 1 3 8 2
      3 G 2 4 7 3
      4 A 3 5 0 4
      5 A 4 6 0 5
      6 a 5 7 0 6
      7 C 6 8 3 7
      8 C 7 9 2 8
      9 C 8 0 1 9

      """
    expect run_command("--to ct", input: ">A hairpin\nGGGAAaCCC\n(((...))) ( -1.20)\n")
      == CommandResult { stdout: ct }
    expect run_command("--to ct", input: each("g", ">\ng"))
      == CommandResult { stdout: "1\n1 g 0 0 0 1\n" }
  })
}

test "the picked structure is written as BPSEQ" with scenarios {
  with_tool(() => {
    scenarios.write_file("folds.txt", folds)
    expect run_command("folds.txt --pick 2 --to bpseq")
      == CommandResult { stdout: "1 G 8\n2 G 7\n3 G 0\n4 A 0\n5 A 0\n6 A 0\n7 C 2\n8 C 1\n9 C 0\n" }
  })
}

test "--to svg is the default, and an unknown form is a wrong option" with scenarios {
  with_tool(() => {
    expect run_command("in --to svg") == run_command("in")
    refused = run_command("in --to {each("png", "CT")}")
    expect refused.exit_code == 2 and refused.stdout == ""
  })
}

const text_formats: List<Text> = ["brackets", "ct", "bpseq"]

test "text is saved as a picture is, and reports no overlaps" with scenarios {
  with_tool(() => {
    to = "--to {each(text_formats)}"
    curl = samples.to_input(samples.from_brackets(samples.curl))
    expect run_command("{to} --no-untangle -o new.txt", input: curl) == CommandResult {}
    expect read_file("new.txt") == run_command(to, input: curl).stdout
  })
}

test "the round brackets that are written are the ladders, and not those that were read"
    with scenarios {
  with_tool(() => {
    letters = "GGCGCAGUGGGCUAGCGCCACUCAAAAGGCCCAU"
    knot = "> H-type pseudoknot\n{letters}\n(((((..[[[[[[.)))))........]]]]]].\n14-24   # added by hand\n"
    expect run_command("--to brackets", input: knot) == CommandResult {
      stdout: ">H-type pseudoknot\n{letters}\n[[[[[..(((((((]]]]]....)...)))))).\n",
    }
  })
}

test "a CT file's first structure is written as brackets, with its title" with scenarios {
  with_tool(() => {
    scenarios.write_file("folds.txt", folds)
    expect run_command("folds.txt --to brackets") == CommandResult {
      stdout: ">ENERGY = -1.2  fold #1\nGGGAAACCC\n(((...)))\n",
      stderr: used_first,
    }
  })
}

const five_kinds = """
  Filename: knot.bpseq
  Organism: none
  Accession Number: X00000
  Citation and related information
  # five kinds
  1 A 10
  2 G 12
  3 G 11
  4 C 14
  5 C 13
  6 G 16
  7 G 15
  8 C 18
  9 C 17
  10 U 1
  11 C 3
  12 C 2
  13 G 5
  14 G 4
  15 C 7
  16 C 6
  17 G 9
  18 G 8

  """

test "BPSEQ is written as brackets of five kinds" with scenarios {
  with_tool(() => {
    expect run_command("--to brackets", input: five_kinds)
      == CommandResult { stdout: "AGGCCGGCCUCCGGCCGG\nA(([[\{\{<<a))]]}}>>\n" }
  })
}

// Each of the pairs crosses all the others.
fn all_crossing(count: Size) -> Text {
  pairs = List.filled_by(count, at => "{at + 1}-{at + 1 + count}")
  "{"G".repeat(count)}{"C".repeat(count)}\n{pairs.join(" ")}\n"
}

test "30 kinds of bracket are written, and if more are needed nothing is" with scenarios {
  with_tool(() => {
    expect run_command("--to brackets", input: all_crossing(30)).stdout.lines()[1]
      == "([\{<ABCDEFGHIJKLMNOPQRSTUVWXYZ)]}>abcdefghijklmnopqrstuvwxyz"
    expect run_command(each("--to brackets", "--to brackets -o old.svg"), input: all_crossing(31))
      == refusal("30 kinds of bracket aren't enough for these pairs. Try --to ct")
    expect read_file("old.svg") == "old"
    expect run_command("--to ct", input: all_crossing(31)).exit_code == 0
  })
}

// Each could make a CT heading look like something else.
const awkward_titles: List<Text> = ["G 0", "G 0 0 0 1", "2", "#1  a\tb", "> é", "(.)", "Citation"]

test "whatever is written as text reads back the same" (
  seed: u64,
  last: u8,
  pair_count: u8,
  any_letters: Bool,
  start: Start,
) with scenarios {
  var rng = random.new(seed), letters = ""
  allowed = if any_letters { "ABCDEFGHIJKLMNOPQRSTUVWXYZ" } else { "ACGUTN" }
  choices = allowed + allowed.lower_ascii()
  for _ in 0..=last { letters += "{Char(choices[rng.below(choices.size)])}" }

  var sample = Strand.new(letters)
  for pair in samples.scrambled(letters.size, pair_count, seed).pairs() { sample.add(pair) }
  heading = if rng.chance(0.5) { ">{awkward_titles[rng.below(awkward_titles.size)]}\n" } else { "" }
  option = if any_letters { "--any-letters" } else { "" }
  with_tool(() => {
    for format in text_formats {
      written = printed_by("--to {format} {option}", heading + samples.to_input(sample))
      expect input.parse(written, any_letters).map(found => found.strand) == [sample]

      // Renumbered text reads back with or without its --start.
      listed = heading + samples.to_input(sample, start)
      renumbered = printed_by("--to {format} {option} --start {start}", listed)
      for reading in [1, start] {
        expect input.parse(renumbered, any_letters, reading) == input.parse(written, any_letters)
      }
    }
  })
}

test "a strand that looks like something else reads back the same" with scenarios {
  with_tool(() => {
    heading = each([""] + awkward_titles.map(title => ">{title}\n"))
    for body in ["G", "GC\n1 2", "Filename", "Citation\n1-8 2-3", all_crossing(30)] {
      original = heading + body
      sample = input.parse(original, any_letters: true)[0].strand
      for format in text_formats {
        written = printed_by("--to {format} --any-letters", original)
        expect input.parse(written, any_letters: true).map(found => found.strand) == [sample]
      }
    }
  })
}

test "the picture is the same, whichever form the strand came in" (size: u8, seed: u64)
    with scenarios {
  untitled = samples.to_input(samples.knotted(Int(size) / 2 + 20, seed))
  titled = ">{awkward_titles[Int(size) % awkward_titles.size]}\n{untitled}"
  with_tool(() => {
    for format in text_formats {
      listed = if format == "bpseq" { untitled } else { titled }
      expect run_command("", input: printed_by("--to {format}", listed))
        == run_command("", input: listed)
    }
  })
}

test "the round brackets that are written are the picture's rungs" (last: u8, pairs: u8, seed: u64)
    with scenarios {
  listed = samples.to_input(samples.scrambled(Int(last) / 4 + 1, pairs, seed))
  with_tool(() => {
    picture = viewer.view(printed_by("", listed))
    marks = printed_by("--to brackets", listed).lines()[1]
    round = marks.char_list().map(mark => if mark is '(' | ')' { "{mark}" } else { "." }).join("")
    joins = samples.from_brackets(round).pairs().map(pair => viewer.Line {
      from: picture.letters[pair.left].at,
      to: picture.letters[pair.right].at,
    })

    expect joins.size == picture.rungs.size and joins.all(join => picture.rungs.has(join))
  })
}

test "a lone > leaves no row in the picture, and isn't written" with scenarios {
  with_tool(() => {
    expect run_command("--to brackets", input: ">\nGAC\n(.)\n")
      == CommandResult { stdout: "GAC\n(.)\n" }
    for format in Format.all {
      expect run_command("--to {format.name}", input: ">\n{hairpin}")
        == run_command("in --to {format.name}")
    }
  })
}

test "--start takes a whole number from 1 to 999999999, and is 1 by default" with scenarios {
  with_tool(() => {
    for wrong in ["0", "-1", "1000000000", "99999999999999999999", "1.5", "1e3", "x", ""] {
      refused = run_command("--start {wrong}", input: "GAC\n(.)\n")
      expect refused.exit_code == 2 and refused.stdout == "" and refused.stderr.contains("--start")
    }

    expect run_command("in --start 1") == run_command("in")
  })
}

const piece = ">A piece\nGGGAAGGACCCAACCAAGCGAAAGC\n(((..[[.)))..]]..((....))\n"

test "the picture of a piece is numbered from --start, and its counts don't change" with scenarios {
  with_tool(() => {
    picture = viewer.view(printed_by("--start 1397", piece))
    expect picture.numbers.map(number => number.text)
      == ["5′", "3′", "1397", "1400", "1410", "1420", "1421"]
    expect picture.letters[0].tooltip == "G1397 pairs with C1407"
    expect picture.letters[3].tooltip == "A1400"
    expect picture.caption.map(row => row.text) == [
      "25 letters, with 5 nested pairs in 2 stems",
      "2 hairpins",
      "2 interlocked pairs: 1402–1411, 1403–1410",
    ]
  })
}

const colliding = """
  UAAGCACGCCGUAUCAACAGGUGUGUAGCGUGCUGAUAAGGCACGCUCUCCCCAUAUAGGGGAACAGAAACC
  ...(((((((.........))))))).((((((.......))))))(((((((.....)))))...))....
  """

test "an overlap is reported in the new numbering" with scenarios {
  with_tool(() => {
    expect run_command("--start 1397 --no-untangle -o piece.svg", input: colliding)
      == CommandResult { stderr: "rnadraw: overlap remains at 1434-1437, 1449-1452\n" }
    expect saved_picture("piece.svg").caption.last()?.text
      == "Overlap remains at 1434-1437, 1449-1452"
  })
}

// Rows are read alike from any start, so both pictures come from the same text.
fn audit_renumbering(sample: Strand, untangling: Untangling, start: Start) {
  rows = tables.to_bpseq(sample)
  with_tool(() => {
    printed = run_command("{untangling.arguments} --start {start}", input: rows)
    expect printed.exit_code == 0
    renumbered = viewer.view(printed.stdout)
    audit.check(renumbered, printed.stderr, sample, start)

    plain = viewer.view(printed_by(untangling.arguments, rows))
    expect renumbered.letters.map(mark => mark.at) == plain.letters.map(mark => mark.at)
    expect renumbered.rungs == plain.rungs and renumbered.arcs == plain.arcs
  })
}

test "a renumbered picture keeps the rules, and no letter, rung or arc moves" (
  family: Family,
  size: u8,
  seed: u64,
  untangling: Untangling,
  start: Start,
) with scenarios {
  audit_renumbering(samples.of_family(family, size, seed), untangling, start)
}

test "the examples keep the rules with numbers of any length" with scenarios {
  sample = input.parse(each(trna, crowded))[0].strand
  audit_renumbering(sample, each(Untangling.usual, :off), each(9, 1397, 99_990, 999_999_999))
}

test "listed pairs are in the new numbering, with or without marks" with scenarios {
  with_tool(() => {
    listed = """
      >A piece
      GGGAAGGACCCAACCAAGCGAAAGC
      1397-1407 1398-1406 1399-1405
      (1402, 1411), (1410, 1403)
      1414 1421
      1415 1420

      """
    expect run_command("--start 1397 --to brackets", input: listed)
      == CommandResult { stdout: piece }
    expect run_command("--start 1397", input: listed) == run_command("--start 1397", input: piece)

    marked = "GGGAAACCC\n((.....)) ( -1.20)\n1000000001-1000000005\n"
    expect run_command("--start 999999999 --to brackets", input: marked)
      == CommandResult { stdout: "GGGAAACCC\n(((...)))\n" }
  })
}

test "a mistake in the listed pairs is told in the new numbering" with scenarios {
  with_tool(() => {
    expect run_command("--start 1397", input: "GGGAAGGACCCAACCAAGCGAAAGC\n1 11\n")
      == refusal("line 2: position 1 isn't between 1397 and 1421")
    expect run_command("--start 1397", input: "GGGAAACCC\n((.....))\n1399 1404\n")
      == refusal("line 3: position 1404 is already paired with 1398")
  })
}

const hairpin_ct = """
  9 A hairpin
  1 G 0 2 9 1
  2 G 1 3 8 2
  3 G 2 4 7 3
  4 A 3 5 0 4
  5 A 4 6 0 5
  6 A 5 7 0 6
  7 C 6 8 3 7
  8 C 7 9 2 8
  9 C 8 0 1 9

  """

test "rows that are read still count from 1" with scenarios {
  with_tool(() => {
    scenarios.write_file("fold.txt", hairpin_ct)
    expect run_command("fold.txt --start 1397 --to brackets")
      == CommandResult { stdout: ">A hairpin\nGGGAAACCC\n(((...)))\n" }
  })
}

test "written rows count from 1, and CT's original number is the new one" with scenarios {
  with_tool(() => {
    listed = ">A piece\nGAC\n1397-1399\n"
    expect run_command("--start 1397 --to ct", input: listed)
      == CommandResult { stdout: "3 A piece\n1 G 0 2 3 1397\n2 A 1 3 0 1398\n3 C 2 0 1 1399\n" }
    expect run_command("--start 1397 --to bpseq", input: listed)
      == CommandResult { stdout: "1 G 3\n2 A 0\n3 C 1\n" }

    // The original numbers that were read, which begin at 101, play no part.
    expect printed_by("--start 1397 --pick 2 --to ct", folds).lines()[1] == "1 G 0 2 8 1397"
  })
}

test "a number of ten digits at the top of the picture is inside the frame" with scenarios {
  audit_renumbering(samples.of_family(:knotted, 0, 0), :off, 999_999_878)
}

const short_arc = """
  AAAAAAAAAAAAAAAAAAAAAAAAAAAAAAAA
  (.[)(.].[)(]().[\{)...]().}......
  """

test "a number isn't written across the only part of an arc that shows" with scenarios {
  with_tool(() => {
    expect run_command("--start 1391 -o s.svg", input: short_arc) == CommandResult {}
    picture = saved_picture("s.svg")
    ends = (picture.letters[8].at, picture.letters[11].at)
    arc = picture.arcs.first_where(arc => (arc.from, arc.to) == ends)
      else panic("1399-1402 has no arc")
    expect showing.pixels_of(arc, picture, picture.numbers) >= 12.0
  })
}

const tangled_end = """
  AACUGUCACGGUUCUGGUAAUGCAGGAAUUGCCAGACACGCA
  ....((...).(.....(..(((...))).((...)))))..
  """

test "in a tangle, 3′ isn't written on a letter" with scenarios {
  with_tool(() => {
    expect run_command("--no-untangle -o s.svg", input: tangled_end)
      == CommandResult { stderr: "rnadraw: overlap remains at 33-36, 40-42\n" }
    picture = saved_picture("s.svg")
    (mark, letter) = (picture.numbers[1], picture.letters[32])
    expect mark.text == "3′"
    expect mark.distance_to(letter.at) > letter.radius
  })
}
