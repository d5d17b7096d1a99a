// What the command's pictures show.
import server/scenarios { CommandResult, read_file, run_command }
import ../audit
import ../input
import ../main { printed_by, saved_picture, with_tool }
import ../samples { Family }
import ../showing
import ../strand { Start, Strand }
import ../tables
import ../viewer

const trna: Str = embed "../../examples/trna.txt"
const crowded: Str = embed "../../examples/crowded.txt"

// Audits of whole pictures

table Untangling | arguments: Str {
  usual          | ""
  cramped        | "--max-growth 2"
  rigid          | "--max-growth 1"
  off            | "--no-untangle"
}

// Runs the command, and judges the picture that it prints.
fn audit_command(sample: Strand, untangling: Untangling, options: Str = "") {
  with_tool(() => {
    printed = run_command("{untangling.arguments} {options}", input: samples.to_input(sample))
    expect printed.exit_code == 0
    audit.check(viewer.view(printed.stdout), printed.stderr, sample, 1)
  })
}

test "the picture of a crowded strand keeps the rules" (
  family: Family,
  size: u8,
  seed: u64,
  untangling: Untangling,
) with scenarios {
  audit_command(samples.of_family(family, size, seed), untangling)
}

test "the picture of a tiny strand keeps the rules" (last: u8, pairs: u8, seed: u64)
    with scenarios {
  audit_command(samples.scrambled(1 + last % 12, pairs % 7, seed), :usual)
}

test "the picture of a strand with short arcs keeps the rules" (size: u8, seed: u64)
    with scenarios {
  audit_command(samples.huddled(Int(size) + 50, seed), :usual)
}

test "the pictures of the examples keep the rules" with scenarios {
  audit_command(input.parse(each(trna, crowded))[0].strand, each(Untangling.all))
}

test "the picture of a curl keeps the rules" with scenarios {
  audit_command(samples.from_brackets(samples.curl), each(Untangling.all))
}

test "ink that touches only at a letter's outline is reported" with scenarios {
  audit_command(samples.scrambled(350, 175, 0), :off)
}

test "any letter is shown as it was written" with scenarios {
  sample = input.parse("gGaNxZtTcC\n1-10 2-9 4-7 5-8", any_letters: true)[0].strand
  audit_command(sample, :usual, "--any-letters")
}

// Rows are read alike from any start, so both pictures come from the same text.
fn audit_renumbering(sample: Strand, untangling: Untangling, start: Start) {
  rows = tables.to_bpseq(sample)
  with_tool(() => {
    printed = run_command("{untangling.arguments} --start {start}", input: rows)
    expect printed.exit_code == 0
    renumbered = viewer.view(printed.stdout)
    audit.check(renumbered, printed.stderr, sample, start)

    plain = viewer.view(printed_by(untangling.arguments, rows))
    expect renumbered.letters.map(letter => letter.at) == plain.letters.map(letter => letter.at)
    expect renumbered.rungs == plain.rungs and renumbered.arcs == plain.arcs
  })
}

test "a renumbered picture keeps the rules, and no letter, rung or arc moves" (
  family: Family,
  size: u8,
  seed: u64,
  untangling: Untangling,
  start: Start,
) with scenarios {
  audit_renumbering(samples.of_family(family, size, seed), untangling, start)
}

test "the examples keep the rules with numbers of any length" with scenarios {
  sample = input.parse(each(trna, crowded))[0].strand
  audit_renumbering(sample, each(Untangling.usual, :off), each(9, 1397, 99_990, 999_999_999))
}

test "a number of ten digits at the top of the picture is inside the frame" with scenarios {
  audit_renumbering(samples.of_family(:knotted, 0, 0), :off, 999_999_878)
}

// Overlaps and untangling

test "an overlap is reported on standard error, and the picture is still made" with scenarios {
  with_tool(() => {
    expect run_command(
      "-o new.svg --no-untangle",
      input: samples.to_input(samples.from_brackets(samples.curl)),
    ) == CommandResult { stderr: "rnadraw: overlap remains at 1-4, 7-11, 36, 41-54, 67-72\n" }

    expect (read_file("new.svg") else "").contains("Overlap remains at")
  })
}

test "a drawing is untangled unless that's turned off" with scenarios {
  with_tool(() => {
    curl = samples.to_input(samples.from_brackets(samples.curl))
    expect run_command("-o new.svg", input: curl) == CommandResult {}
    expect run_command("in --max-growth 0").exit_code == 2
  })
}

test "by default, loops may grow enough to untangle the crowded example" with scenarios {
  with_tool(() => {
    expect run_command("-o new.svg", input: crowded) == CommandResult {}
    expect run_command("-o new.svg --max-growth 1", input: crowded).stderr.contains("overlap")
  })
}

test "the default growth is 100" with scenarios {
  with_tool(() => {
    forks = samples.to_input(samples.from_brackets(samples.forks(5)))
    usual = run_command("", input: forks)
    expect usual.stderr == "" and usual == run_command("--max-growth 100", input: forks)
    expect usual != run_command("--max-growth 4", input: forks)
    expect run_command("--help").stdout.contains("(100 by default)")
  })
}

// Arcs and labels

const side_by_side = """
  CUUACAACCGUCAUUUGAGGGGGACUCCUGG
  1-19 3-7 5-17 6-11 8-31 9-20 10-12 21-29 22-25 23-27 28-30
  """

test "the arc between two letters that lie side by side can be seen" with scenarios {
  with_tool(() => {
    expect run_command("-o s.svg", input: side_by_side) == CommandResult {}
    picture = saved_picture("s.svg")
    ends = (picture.letters[5].at, picture.letters[10].at)
    arc = picture.arcs.first_where(arc => (arc.from, arc.to) == ends) else panic("6-11 has no arc")
    expect showing.pixels_of(arc, picture) >= 12.0
  })
}

const short_arc = """
  AAAAAAAAAAAAAAAAAAAAAAAAAAAAAAAA
  (.[)(.].[)(]().[\{)...]().}......
  """

test "a number isn't written across the only part of an arc that shows" with scenarios {
  with_tool(() => {
    expect run_command("--start 1391 -o s.svg", input: short_arc) == CommandResult {}
    picture = saved_picture("s.svg")
    ends = (picture.letters[8].at, picture.letters[11].at)
    arc = picture.arcs.first_where(arc => (arc.from, arc.to) == ends)
      else panic("1399-1402 has no arc")
    expect showing.pixels_of(arc, picture, picture.labels) >= 12.0
  })
}

const crowded_end = """
  UGGUGGACGCCCUAGGCGUCGCGUCAUGGUAACUAUAGGGGUCGAGCACGGUCGUCGCCGU
  1-37 2-19 3-4 5-12 6-8 9-10 11-60 13-14 15-36 16-17 18-56 20-21 22-44 23-24
  25-28 26-27 29-33 30-32 38-49 39-52 40-43 41-42 46-47 48-61 50-59 51-58 53-57 54-55
  """

test "the last letter's number doesn't move back past the one before it" with scenarios {
  with_tool(() => {
    expect run_command("-o s.svg", input: crowded_end) == CommandResult {}
    expect saved_picture("s.svg").labels.map(label => label.text)
      == ["5′", "3′", "1", "10", "20", "30", "40", "50", "60"]
  })
}

const tangled_end = """
  AACUGUCACGGUUCUGGUAAUGCAGGAAUUGCCAGACACGCA
  ....((...).(.....(..(((...))).((...)))))..
  """

test "in a tangle, 3′ isn't written on a letter" with scenarios {
  with_tool(() => {
    expect run_command("--no-untangle -o s.svg", input: tangled_end)
      == CommandResult { stderr: "rnadraw: overlap remains at 33-36, 40-42\n" }
    picture = saved_picture("s.svg")
    (label, letter) = (picture.labels[1], picture.letters[32])
    expect label.text == "3′"
    expect label.distance_to(letter.at) > letter.radius
  })
}
