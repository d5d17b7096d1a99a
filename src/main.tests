// These tests run the real main on a simulated machine.
import server/scenarios { CommandResult, check_all_or_nothing, read_file, run_command }
import ./audit
import ./samples { Family }
import ./showing
import ./strand { Start, Strand }
import ./viewer

pub const hairpin = "GGGAAACCC\n1 9\n2 8\n3 7\n"

pub fn with_tool(scene: fn()) {
  scenarios.run(main, autostart: false, files: [("in", hairpin), ("old.svg", "old")], scene)
}

pub fn refusal(message: Str, exit_code: Int = 1) -> CommandResult {
  CommandResult { exit_code, stderr: "rnadraw: {message}\n" }
}

pub fn printed_by(arguments: Str, text: Str) -> Text {
  printed = run_command(arguments, input: text)
  expect printed.exit_code == 0
  printed.stdout
}

pub fn saved_picture(path: Str) -> viewer.Picture {
  viewer.view(read_file(path) else panic("nothing was saved"))
}

// A CT file of two structures.
pub const folds = """
      9  ENERGY = -1.2  fold #1
      1 G\t   0    2    9  101
      2 G\t   1    3    8  102
      3 G\t   2    4    7  103
      4 A\t   3    5    0  104
      5 A\t   4    6    0  105
      6 A\t   5    7    0  106
      7 C\t   6    8    3  107
      8 C\t   7    9    2  108
      9 C\t   8    0    1  109

      9  ENERGY = -0.4  fold #2
      1 G\t   0    2    8  101
      2 G\t   1    3    7  102
      3 G\t   2    4    0  103
      4 A\t   3    5    0  104
      5 A\t   4    6    0  105
      6 A\t   5    7    0  106
      7 C\t   6    8    2  107
      8 C\t   7    9    1  108
      9 C\t   8    0    0  109

  """

pub const used_first = "rnadraw: using structure 1 of 2\n"

test "a file or standard input is drawn, and the picture is printed or saved" with scenarios {
  with_tool(() => {
    printed = run_command("in")
    expect printed.stdout.starts_with("<svg ") and printed.stdout.ends_with("</svg>\n")
    expect run_command("", input: hairpin) == CommandResult { stdout: printed.stdout }
    expect run_command("in -o new.svg") == CommandResult {}
    expect read_file("new.svg") == printed.stdout
  })
}

test "each failure has its exit code, and leaves the files alone" with scenarios {
  with_tool(() => {
    expect run_command("-o old.svg", input: "GAC\n1 4")
      == refusal("line 2: position 4 isn't between 1 and 3")
    expect run_command("x -o old.svg") == refusal("\"x\": no such file or folder", exit_code: 2)
    expect run_command("in -o missing/new.svg").exit_code == 3
    expect read_file("old.svg") == "old" and read_file("in") == hairpin
  })
}

test "output that can't be saved is reported alike in every form" with scenarios {
  with_tool(() => {
    expect run_command("in --to {each(Format.all).name} -o missing/new")
      == refusal("can't write the output: \"missing/new\": no such file or folder", exit_code: 3)
  })
}

// test/input_is_kept.sh tries links and redirection too.
test "no form of output replaces the input, however its name is spelled" with scenarios {
  with_tool(() => {
    text = each(hairpin, "GGGAAACCC\n(((...)))\n")
    scenarios.write_file("in", text)
    for to in [""] + Format.all.map(format => "--to {format.name}") {
      for files in ["in -o in", "in -o ./in", "./in -o in", "--no-untangle --out in in"] {
        expect run_command("{files} {to}")
          == refusal("the output would replace the input", exit_code: 2)
        expect read_file("in") == text and read_file("old.svg") == "old"
      }
    }
  })
}

test "whatever fails, the saved picture is the old one or the new one" with scenarios {
  with_tool(() => check_all_or_nothing("in -o old.svg"))
}

test "an overlap is reported on standard error, and the picture is still made" with scenarios {
  with_tool(() => {
    expect run_command(
      "-o new.svg --no-untangle",
      input: samples.to_input(samples.from_brackets(samples.curl)),
    ) == CommandResult { stderr: "rnadraw: overlap remains at 1-4, 7-11, 36, 41-54, 67-72\n" }

    expect (read_file("new.svg") else "").contains("Overlap remains at")
  })
}

test "a drawing is untangled unless that's turned off" with scenarios {
  with_tool(() => {
    curl = samples.to_input(samples.from_brackets(samples.curl))
    expect run_command("-o new.svg", input: curl) == CommandResult {}
    expect run_command("in --max-growth 0").exit_code == 2
  })
}

table Untangling | arguments: Str {
  usual          | ""
  cramped        | "--max-growth 2"
  rigid          | "--max-growth 1"
  off            | "--no-untangle"
}

// Runs the command, and judges the picture that it prints.
fn audit_command(sample: Strand, untangling: Untangling, options: Str = "") {
  with_tool(() => {
    printed = run_command("{untangling.arguments} {options}", input: samples.to_input(sample))
    expect printed.exit_code == 0
    audit.check(viewer.view(printed.stdout), printed.stderr, sample, 1)
  })
}

test "the picture of a crowded strand keeps the rules" (
  family: Family,
  size: u8,
  seed: u64,
  untangling: Untangling,
) with scenarios {
  audit_command(samples.of_family(family, size, seed), untangling)
}

test "the picture of a tiny strand keeps the rules" (last: u8, pairs: u8, seed: u64)
    with scenarios {
  audit_command(samples.scrambled(1 + last % 12, pairs % 7, seed), :usual)
}

test "the picture of a strand with short arcs keeps the rules" (size: u8, seed: u64)
    with scenarios {
  audit_command(samples.huddled(Int(size) + 50, seed), :usual)
}

const trna: Str = embed "../examples/trna.txt"
const crowded: Str = embed "../examples/crowded.txt"

test "the pictures of the examples keep the rules" with scenarios {
  audit_command(input.parse(each(trna, crowded))[0].strand, each(Untangling.all))
}

test "the picture of a curl keeps the rules" with scenarios {
  audit_command(samples.from_brackets(samples.curl), each(Untangling.all))
}

test "ink that touches only at a letter's outline is reported" with scenarios {
  audit_command(samples.scrambled(350, 175, 0), :off)
}

test "any letter is shown as it was written" with scenarios {
  sample = input.parse("gGaNxZtTcC\n1-10 2-9 4-7 5-8", any_letters: true)[0].strand
  audit_command(sample, :usual, "--any-letters")
}

test "by default, loops may grow enough to untangle the crowded example" with scenarios {
  with_tool(() => {
    expect run_command("-o new.svg", input: crowded) == CommandResult {}
    expect run_command("-o new.svg --max-growth 1", input: crowded).stderr.contains("overlap")
  })
}

test "the default growth is 100" with scenarios {
  with_tool(() => {
    forks = samples.to_input(samples.from_brackets(samples.forks(5)))
    usual = run_command("", input: forks)
    expect usual.stderr == "" and usual == run_command("--max-growth 100", input: forks)
    expect usual != run_command("--max-growth 4", input: forks)
    expect run_command("--help").stdout.contains("(100 by default)")
  })
}

const side_by_side = """
  CUUACAACCGUCAUUUGAGGGGGACUCCUGG
  1-19 3-7 5-17 6-11 8-31 9-20 10-12 21-29 22-25 23-27 28-30
  """

test "the arc between two letters that lie side by side can be seen" with scenarios {
  with_tool(() => {
    expect run_command("-o s.svg", input: side_by_side) == CommandResult {}
    picture = saved_picture("s.svg")
    ends = (picture.letters[5].at, picture.letters[10].at)
    arc = picture.arcs.first_where(arc => (arc.from, arc.to) == ends) else panic("6-11 has no arc")
    expect showing.pixels_of(arc, picture) >= 12.0
  })
}

const crowded_end = """
  UGGUGGACGCCCUAGGCGUCGCGUCAUGGUAACUAUAGGGGUCGAGCACGGUCGUCGCCGU
  1-37 2-19 3-4 5-12 6-8 9-10 11-60 13-14 15-36 16-17 18-56 20-21 22-44 23-24
  25-28 26-27 29-33 30-32 38-49 39-52 40-43 41-42 46-47 48-61 50-59 51-58 53-57 54-55
  """

test "the last letter's number doesn't move back past the one before it" with scenarios {
  with_tool(() => {
    expect run_command("-o s.svg", input: crowded_end) == CommandResult {}
    expect saved_picture("s.svg").numbers.map(number => number.text)
      == ["5′", "3′", "1", "10", "20", "30", "40", "50", "60"]
  })
}

// Rows are read alike from any start, so both pictures come from the same text.
fn audit_renumbering(sample: Strand, untangling: Untangling, start: Start) {
  rows = tables.to_bpseq(sample)
  with_tool(() => {
    printed = run_command("{untangling.arguments} --start {start}", input: rows)
    expect printed.exit_code == 0
    renumbered = viewer.view(printed.stdout)
    audit.check(renumbered, printed.stderr, sample, start)

    plain = viewer.view(printed_by(untangling.arguments, rows))
    expect renumbered.letters.map(mark => mark.at) == plain.letters.map(mark => mark.at)
    expect renumbered.rungs == plain.rungs and renumbered.arcs == plain.arcs
  })
}

test "a renumbered picture keeps the rules, and no letter, rung or arc moves" (
  family: Family,
  size: u8,
  seed: u64,
  untangling: Untangling,
  start: Start,
) with scenarios {
  audit_renumbering(samples.of_family(family, size, seed), untangling, start)
}

test "the examples keep the rules with numbers of any length" with scenarios {
  sample = input.parse(each(trna, crowded))[0].strand
  audit_renumbering(sample, each(Untangling.usual, :off), each(9, 1397, 99_990, 999_999_999))
}

test "a number of ten digits at the top of the picture is inside the frame" with scenarios {
  audit_renumbering(samples.of_family(:knotted, 0, 0), :off, 999_999_878)
}

const short_arc = """
  AAAAAAAAAAAAAAAAAAAAAAAAAAAAAAAA
  (.[)(.].[)(]().[\{)...]().}......
  """

test "a number isn't written across the only part of an arc that shows" with scenarios {
  with_tool(() => {
    expect run_command("--start 1391 -o s.svg", input: short_arc) == CommandResult {}
    picture = saved_picture("s.svg")
    ends = (picture.letters[8].at, picture.letters[11].at)
    arc = picture.arcs.first_where(arc => (arc.from, arc.to) == ends)
      else panic("1399-1402 has no arc")
    expect showing.pixels_of(arc, picture, picture.numbers) >= 12.0
  })
}

const tangled_end = """
  AACUGUCACGGUUCUGGUAAUGCAGGAAUUGCCAGACACGCA
  ....((...).(.....(..(((...))).((...)))))..
  """

test "in a tangle, 3′ isn't written on a letter" with scenarios {
  with_tool(() => {
    expect run_command("--no-untangle -o s.svg", input: tangled_end)
      == CommandResult { stderr: "rnadraw: overlap remains at 33-36, 40-42\n" }
    picture = saved_picture("s.svg")
    (mark, letter) = (picture.numbers[1], picture.letters[32])
    expect mark.text == "3′"
    expect mark.distance_to(letter.at) > letter.radius
  })
}
