// What the command accepts as input, and what it refuses.
import server/scenarios { CommandResult, read_file, run_command }
import ../main { Format, folds, hairpin, refusal, saved_picture, used_first, with_tool }
import ../strand { Start }
import ../viewer

// Titles and listed pairs

test "comments, carriage returns and the ways to list a pair may be mixed" with scenarios {
  with_tool(() => {
    mixed = "> A tie #1\rGGAA # first half\rCCUU\r(8, 3), 4,7\r1-6 2-5\r6 1\r"
    expect run_command("--to brackets", input: mixed)
      == CommandResult { stdout: ">A tie #1\nGGAACCUU\n(([[))]]\n" }
  })
}

test "a lone > uses up the title's line" with scenarios {
  with_tool(() => {
    expect run_command("", input: ">\n> A hairpin\nGAC\n(.)\n")
      == refusal("line 2: there can be one title, before the letters")
  })
}

// Letters

fn stray_letter(line: Int, letter: Str) -> CommandResult {
  advice = "A title begins with >, and --any-letters allows other letters"
  refusal("line {line}: \"{letter}\" isn't one of A, C, G, U, T or N. {advice}")
}

fn saved_letters(path: Str) -> Text {
  saved_picture(path).letters.map(shown => shown.name).join("")
}

test "a name or a heading isn't drawn as part of the strand" with scenarios {
  with_tool(() => {
    expect run_command("", input: "my hairpin\nGGGAAACCC\n1-9 2-8 3-7\n") == stray_letter(1, "m")
    expect run_command("", input: "tRNA\nGGGAAACCC\n1-9 2-8 3-7\n") == stray_letter(1, "R")

    scenarios.write_file("s.txt", "> A hairpin\nGGGAAACCC\n\nPairs\n1-9 2-8 3-7\n")
    expect run_command("s.txt -o s.svg") == stray_letter(4, "P")
    expect read_file("s.svg") is none
  })
}

test "the six letters may be mixed, and --any-letters allows the rest" with scenarios {
  with_tool(() => {
    mixed = "> my hairpin\nGgT Nna   # mixed styles\nAcC\n1-9 2-8 3-7\n"
    expect run_command("-o s.svg", input: mixed) == CommandResult {}
    expect saved_letters("s.svg") == "GgTNnaAcC"

    modified = "GGIPAXCCC\n1-9 2-8 3-7\n"
    expect run_command("--any-letters -o s.svg", input: modified) == CommandResult {}
    expect saved_letters("s.svg") == "GGIPAXCCC"

    expect run_command("--any-letters", input: "GGIPAXCCC 1-9\n")
      == refusal("line 1: expected only letters. Pairs go on lines of their own")
  })
}

test "each of A to Z is drawn or else refused, in either case" with scenarios {
  with_tool(() => {
    for capital in "ABCDEFGHIJKLMNOPQRSTUVWXYZ".chars {
      for letter in ["{capital}", "{capital.lower_ascii()}"] {
        text = "> Any title\nGGG # any comment\nA{letter}A CCC\n1-9\n"
        asked = run_command("--any-letters", input: text)
        expect viewer.view(asked.stdout).letters.map(shown => shown.name).join("")
          == "GGGA{letter}ACCC"

        is_base = capital is 'A' | 'C' | 'G' | 'U' | 'T' | 'N'
        expect run_command("", input: text) == if is_base { asked } else { stray_letter(3, letter) }
      }
    }
  })
}

// Marks

test "marks may begin with a letter, under a strand that begins like a preamble" with scenarios {
  with_tool(() => {
    expect run_command("--any-letters --to brackets", input: "Citation\nA(.. ..)a (-0.5)\n")
      == CommandResult { stdout: "Citation\n((....))\n" }
  })
}

test "the first unknown mark is refused, even if it isn't ASCII" with scenarios {
  with_tool(() => {
    expect run_command("", input: "GGACC\n(é-\n")
      == refusal("line 2: \"é\" at position 2 isn't a dot or a bracket")
  })
}

test "the leftmost unmatched bracket is refused" with scenarios {
  with_tool(() => {
    expect run_command("", input: ">A hairpin\nGGGAAACCC\n(((...))]\n")
      == refusal("line 3: \"(\" at position 1 has no partner")
  })
}

test "the kind of bracket doesn't decide what's a ladder" with scenarios {
  with_tool(() => {
    listed = run_command("", input: "GGGAAGGACCCAACC\n1-11 2-10 3-9 6-15 7-14\n")
    expect viewer.view(listed.stdout).rungs.size == 3
    marks = each("(((..[[.)))..]]", "[[[..((.]]]..))", "A\{<..ZZ.>}a..zz")
    expect run_command("", input: "GGGAAGGACCCAACC\n{marks}\n") == listed
  })
}

test "a bare energy is refused with a message about energies" with scenarios {
  with_tool(() => {
    expect run_command("", input: "GGGAAACCC\n(((...))) -1.20\n")
      == refusal("line 2: an energy goes in round brackets, such as (-1.20)")
    expect run_command("", input: "GG\nACC\nA(.)a [ -1.20 ]\n")
      == refusal("line 3: an energy goes in round brackets, such as (-1.20)")
  })
}

// Rows, and picking a structure

test "a row that isn't named back is refused" with scenarios {
  with_tool(() => {
    rows = "1 G 9\n2 G 8\n3 G 7\n4 A 0\n5 A 0\n6 A 0\n7 C 3\n8 C 0\n9 C 1\n"
    expect run_command("", input: rows) == refusal("line 2: position 2 names 8, but 8 names 0")
  })
}

test "the first structure is used with a note, or the one that's picked without" with scenarios {
  with_tool(() => {
    first = run_command("", input: ">ENERGY = -1.2  fold #1\n{hairpin}")
    second = run_command("", input: ">ENERGY = -0.4  fold #2\nGGGAAACCC\n1-8 2-7\n")
    expect run_command("", input: folds)
      == CommandResult { stdout: first.stdout, stderr: used_first }
    expect run_command("--pick 1", input: folds) == first
    expect run_command("--pick 2", input: folds) == second
    expect run_command("in --pick 1") == run_command("in")
  })
}

test "a structure that isn't there can't be picked" with scenarios {
  with_tool(() => {
    expect run_command("--pick 3 -o old.svg", input: folds)
      == refusal("--pick is too high: the input has 2 structures")
    expect run_command("--pick 3", input: "1 one\n1 G 0 0 0 1\n2 two\n1 G 0 2 2 1\n2 C 1 0 1 2\n")
      == refusal("--pick is too high: the input has 2 structures")
    expect run_command("in --pick 2") == refusal("--pick is too high: the input has 1 structure")
    for wrong in ["0", "-1", "x"] { expect run_command("in --pick {wrong}").exit_code == 2 }
    expect read_file("old.svg") == "old"
  })
}

test "a mistake in a structure that isn't used still refuses the file" with scenarios {
  with_tool(() => {
    expect run_command(each("", "--pick 1"), input: folds.replace("9    1  108", "9    0  108"))
      == refusal("line 13: position 1 names 8, but 8 names 0")
  })
}

// Breaks in a CT file

fn break_refusal(line: Int, position: Int) -> CommandResult {
  refusal(
    "line {line}: the strand breaks after position {position}, and only one strand can be read"
  )
}

test "two strands in a CT file are refused, even if another structure is picked" with scenarios {
  with_tool(() => {
    duplex = "4 duplex\n1 G 0 2 4 1\n2 G 1 0 3 2\n3 C 0 4 2 1\n4 C 3 0 1 2\n"
    expect run_command("--to ct", input: duplex) == break_refusal(3, 2)

    one = "3 one\n1 G 0 2 3 1\n2 A 1 3 0 2\n3 C 2 0 1 3\n"
    two = "4 two\n1 G 0 2 4 1\n2 G 1 3 0 2\n3 A 2 4 0 3\n4 C 0 0 1 1\n"
    scenarios.write_file("folds.txt", one + two)
    expect run_command("folds.txt --pick 1 --start 1397") == break_refusal(9, 3)
  })
}

test "a break is reported ahead of a --pick that's too high" with scenarios {
  with_tool(() => {
    expect run_command("--pick 2", input: "3\n1 G 0 2 0 1\n2 A 00 0 0 2\n3 C 2 0 0 3\n")
      == break_refusal(3, 1)
  })
}

test "neither a circular strand nor a field that isn't a number is a break" with scenarios {
  with_tool(() => {
    circular = "4 ring\n1 G 4 2 4 0\n2 A - - 0 0\n3 A 2 4 0 0\n4 C 3 1 1 0\n"
    expect run_command("--to ct", input: circular)
      == CommandResult { stdout: "4 ring\n1 G 0 2 4 1\n2 A 1 3 0 2\n3 A 2 4 0 3\n4 C 3 0 1 4\n" }
  })
}

test "a row that isn't named back is reported ahead of a break" with scenarios {
  with_tool(() => {
    duplex = "4 duplex\n1 G 0 0 0 1\n2 G 0 3 0 1\n3 A 2 4 4 2\n4 C 3 0 0 3\n"
    expect run_command("--to brackets", input: duplex)
      == refusal("line 4: position 3 names 4, but 4 names 0")
  })
}

// How a CT file's rows show the link from one letter to the next.
table Link    | next: Str | previous: Str {
  joined      | "7"       | "7"
  unnumbered  | "-"       | "0x"
  no_next     | "0"       | "7"
  no_previous | "7"       | "00"
  cut         | "0"       | "0"
}

fn ct_with(links: [Link], is_circular: Bool) -> Text {
  size = links.size + 1
  end = if is_circular { "1" } else { "0" }
  rows = List.filled_by(size, at => {
    "{at + 1} A {links.get(at - 1)?.previous else end} {links.get(at)?.next else end} 0 0\n"
  })

  "{size}\n{rows.join("")}"
}

test "a CT file is used only if each of its structures is one unbroken strand" (
  structures: List<(List<Link>, Bool)>,
  format: Format,
  pick: u8,
  start: Start,
) with scenarios {
  var text = ct_with([:joined], false), expected: CommandResult? = none
  for (links, is_circular) in structures {
    if expected is none
        and links.find_where(link => link is not :joined | :unnumbered) is some(at) {
      line_before = text.lines().size + 2 + at
      expected = break_refusal(line_before + if links[at] is :no_previous { 1 } else { 0 }, at + 1)
    }

    text += ct_with(links, is_circular)
  }

  with_tool(() => {
    options = "--to {format.name} --start {start} --pick {1 + pick % (structures.size + 1)}"
    expect run_command("{options} -o old.svg", input: text) == (expected else CommandResult {})
    expect (read_file("old.svg") == "old") == (expected is not none)
  })
}
