// What the command writes with --to brackets, --to ct and --to bpseq.
import random
import server/scenarios { CommandResult, read_file, run_command }
import ../input
import ../main { Format, folds, hairpin, printed_by, refusal, used_first, with_tool }
import ../samples
import ../strand { Start, Strand }
import ../viewer

const text_formats: List<Text> = ["brackets", "ct", "bpseq"]

test "--to svg is the default, and an unknown form is a wrong option" with scenarios {
  with_tool(() => {
    expect run_command("in --to svg") == run_command("in")
    refused = run_command("in --to {each("png", "CT")}")
    expect refused.exit_code == 2 and refused.stdout == ""
  })
}

test "text is saved as a picture is, and reports no overlaps" with scenarios {
  with_tool(() => {
    to = "--to {each(text_formats)}"
    curl = samples.to_input(samples.from_brackets(samples.curl))
    expect run_command("{to} --no-untangle -o new.txt", input: curl) == CommandResult {}
    expect read_file("new.txt") == run_command(to, input: curl).stdout
  })
}

test "a lone > leaves no row in the picture, and isn't written" with scenarios {
  with_tool(() => {
    expect run_command("--to brackets", input: ">\nGAC\n(.)\n")
      == CommandResult { stdout: "GAC\n(.)\n" }
    for format in Format.all {
      expect run_command("--to {format.name}", input: ">\n{hairpin}")
        == run_command("in --to {format.name}")
    }
  })
}

// Rows

test "dot-bracket is written as CT" with scenarios {
  with_tool(() => {
    ct = """
      9 A hairpin
      1 G 0 2 9 1
      2 G 1 3 8 2
      3 G 2 4 7 3
      4 A 3 5 0 4
      5 A 4 6 0 5
      6 a 5 7 0 6
      7 C 6 8 3 7
      8 C 7 9 2 8
      9 C 8 0 1 9

      """
    expect run_command("--to ct", input: ">A hairpin\nGGGAAaCCC\n(((...))) ( -1.20)\n")
      == CommandResult { stdout: ct }
    expect run_command("--to ct", input: each("g", ">\ng"))
      == CommandResult { stdout: "1\n1 g 0 0 0 1\n" }
  })
}

test "the picked structure is written as BPSEQ" with scenarios {
  with_tool(() => {
    scenarios.write_file("folds.txt", folds)
    expect run_command("folds.txt --pick 2 --to bpseq")
      == CommandResult { stdout: "1 G 8\n2 G 7\n3 G 0\n4 A 0\n5 A 0\n6 A 0\n7 C 2\n8 C 1\n9 C 0\n" }
  })
}

// Brackets

test "the round brackets that are written are the ladders, and not those that were read"
    with scenarios {
  with_tool(() => {
    letters = "GGCGCAGUGGGCUAGCGCCACUCAAAAGGCCCAU"
    knot = "> H-type pseudoknot\n{letters}\n(((((..[[[[[[.)))))........]]]]]].\n14-24   # added by hand\n"
    expect run_command("--to brackets", input: knot) == CommandResult {
      stdout: ">H-type pseudoknot\n{letters}\n[[[[[..(((((((]]]]]....)...)))))).\n",
    }
  })
}

test "the round brackets that are written are the picture's rungs" (last: u8, pairs: u8, seed: u64)
    with scenarios {
  listed = samples.to_input(samples.scrambled(Int(last) / 4 + 1, pairs, seed))
  with_tool(() => {
    picture = viewer.view(printed_by("", listed))
    marks = printed_by("--to brackets", listed).lines()[1]
    round = marks.char_list().map(mark => if mark is '(' | ')' { "{mark}" } else { "." }).join("")
    joins = samples.from_brackets(round).pairs().map(pair => viewer.Line {
      from: picture.letters[pair.left].at,
      to: picture.letters[pair.right].at,
    })

    expect joins.size == picture.rungs.size and joins.all(join => picture.rungs.has(join))
  })
}

test "a CT file's first structure is written as brackets, with its title" with scenarios {
  with_tool(() => {
    scenarios.write_file("folds.txt", folds)
    expect run_command("folds.txt --to brackets") == CommandResult {
      stdout: ">ENERGY = -1.2  fold #1\nGGGAAACCC\n(((...)))\n",
      stderr: used_first,
    }
  })
}

const five_kinds = """
  Filename: knot.bpseq
  Organism: none
  Accession Number: X00000
  Citation and related information
  # five kinds
  1 A 10
  2 G 12
  3 G 11
  4 C 14
  5 C 13
  6 G 16
  7 G 15
  8 C 18
  9 C 17
  10 U 1
  11 C 3
  12 C 2
  13 G 5
  14 G 4
  15 C 7
  16 C 6
  17 G 9
  18 G 8

  """

test "BPSEQ is written as brackets of five kinds" with scenarios {
  with_tool(() => {
    expect run_command("--to brackets", input: five_kinds)
      == CommandResult { stdout: "AGGCCGGCCUCCGGCCGG\nA(([[\{\{<<a))]]}}>>\n" }
  })
}

// Each of the pairs crosses all the others.
fn all_crossing(count: Size) -> Text {
  pairs = List.filled_by(count, at => "{at + 1}-{at + 1 + count}")
  "{"G".repeat(count)}{"C".repeat(count)}\n{pairs.join(" ")}\n"
}

test "30 kinds of bracket are written, and if more are needed nothing is" with scenarios {
  with_tool(() => {
    expect run_command("--to brackets", input: all_crossing(30)).stdout.lines()[1]
      == "([\{<ABCDEFGHIJKLMNOPQRSTUVWXYZ)]}>abcdefghijklmnopqrstuvwxyz"
    expect run_command(each("--to brackets", "--to brackets -o old.svg"), input: all_crossing(31))
      == refusal("30 kinds of bracket aren't enough for these pairs. Try --to ct")
    expect read_file("old.svg") == "old"
    expect run_command("--to ct", input: all_crossing(31)).exit_code == 0
  })
}

// Reading it back

// Each could make a CT heading look like something else.
const awkward_titles: List<Text> = ["G 0", "G 0 0 0 1", "2", "#1  a\tb", "> é", "(.)", "Citation"]

test "whatever is written as text reads back the same" (
  seed: u64,
  last: u8,
  pair_count: u8,
  any_letters: Bool,
  start: Start,
) with scenarios {
  var rng = random.new(seed), letters = ""
  allowed = if any_letters { "ABCDEFGHIJKLMNOPQRSTUVWXYZ" } else { "ACGUTN" }
  choices = allowed + allowed.lower_ascii()
  for _ in 0..=last { letters += "{Char(choices[rng.below(choices.size)])}" }

  var sample = Strand.new(letters)
  for pair in samples.scrambled(letters.size, pair_count, seed).pairs() { sample.add(pair) }
  heading = if rng.chance(0.5) { ">{awkward_titles[rng.below(awkward_titles.size)]}\n" } else { "" }
  option = if any_letters { "--any-letters" } else { "" }
  with_tool(() => {
    for format in text_formats {
      written = printed_by("--to {format} {option}", heading + samples.to_input(sample))
      expect input.parse(written, any_letters).map(found => found.strand) == [sample]

      // Renumbered text reads back with or without its --start.
      listed = heading + samples.to_input(sample, start)
      renumbered = printed_by("--to {format} {option} --start {start}", listed)
      for reading in [1, start] {
        expect input.parse(renumbered, any_letters, reading) == input.parse(written, any_letters)
      }
    }
  })
}

test "a strand that looks like something else reads back the same" with scenarios {
  with_tool(() => {
    heading = each([""] + awkward_titles.map(title => ">{title}\n"))
    for body in ["G", "GC\n1 2", "Filename", "Citation\n1-8 2-3", all_crossing(30)] {
      original = heading + body
      sample = input.parse(original, any_letters: true)[0].strand
      for format in text_formats {
        written = printed_by("--to {format} --any-letters", original)
        expect input.parse(written, any_letters: true).map(found => found.strand) == [sample]
      }
    }
  })
}

test "the picture is the same, whichever form the strand came in" (size: u8, seed: u64)
    with scenarios {
  untitled = samples.to_input(samples.knotted(Int(size) / 2 + 20, seed))
  titled = ">{awkward_titles[Int(size) % awkward_titles.size]}\n{untitled}"
  with_tool(() => {
    for format in text_formats {
      listed = if format == "bpseq" { untitled } else { titled }
      expect run_command("", input: printed_by("--to {format}", listed))
        == run_command("", input: listed)
    }
  })
}
