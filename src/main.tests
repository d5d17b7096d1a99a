// These tests run the real main on a simulated machine, and are about its files and exit codes.
// The tests in command/ run it too, with the helpers here, and have a file for each other subject.
import server/scenarios { CommandResult, check_all_or_nothing, read_file, run_command }
import ./viewer

pub const hairpin = "GGGAAACCC\n1 9\n2 8\n3 7\n"

pub fn with_tool(scene: fn()) {
  scenarios.run(main, autostart: false, files: [("in", hairpin), ("old.svg", "old")], scene)
}

pub fn refusal(message: Str, exit_code: Int = 1) -> CommandResult {
  CommandResult { exit_code, stderr: "rnadraw: {message}\n" }
}

pub fn printed_by(arguments: Str, text: Str) -> Text {
  printed = run_command(arguments, input: text)
  expect printed.exit_code == 0
  printed.stdout
}

pub fn saved_picture(path: Str) -> viewer.Picture {
  viewer.view(read_file(path) else panic("nothing was saved"))
}

// A CT file of two structures.
pub const folds = """
      9  ENERGY = -1.2  fold #1
      1 G\t   0    2    9  101
      2 G\t   1    3    8  102
      3 G\t   2    4    7  103
      4 A\t   3    5    0  104
      5 A\t   4    6    0  105
      6 A\t   5    7    0  106
      7 C\t   6    8    3  107
      8 C\t   7    9    2  108
      9 C\t   8    0    1  109

      9  ENERGY = -0.4  fold #2
      1 G\t   0    2    8  101
      2 G\t   1    3    7  102
      3 G\t   2    4    0  103
      4 A\t   3    5    0  104
      5 A\t   4    6    0  105
      6 A\t   5    7    0  106
      7 C\t   6    8    2  107
      8 C\t   7    9    1  108
      9 C\t   8    0    0  109

  """

pub const used_first = "rnadraw: using structure 1 of 2\n"

test "a file or standard input is drawn, and the picture is printed or saved" with scenarios {
  with_tool(() => {
    printed = run_command("in")
    expect printed.stdout.starts_with("<svg ") and printed.stdout.ends_with("</svg>\n")
    expect run_command("", input: hairpin) == CommandResult { stdout: printed.stdout }
    expect run_command("in -o new.svg") == CommandResult {}
    expect read_file("new.svg") == printed.stdout
  })
}

test "each failure has its exit code, and leaves the files alone" with scenarios {
  with_tool(() => {
    expect run_command("-o old.svg", input: "GAC\n1 4")
      == refusal("line 2: position 4 isn't between 1 and 3")
    expect run_command("x -o old.svg") == refusal("\"x\": no such file or folder", exit_code: 2)
    expect run_command("in -o missing/new.svg").exit_code == 3
    expect read_file("old.svg") == "old" and read_file("in") == hairpin
  })
}

test "output that can't be saved is reported alike in every form" with scenarios {
  with_tool(() => {
    expect run_command("in --to {each(Format.all).name} -o missing/new")
      == refusal("can't write the output: \"missing/new\": no such file or folder", exit_code: 3)
  })
}

// test/input_is_kept.sh tries links and redirection too.
test "no form of output replaces the input, however its name is spelled" with scenarios {
  with_tool(() => {
    text = each(hairpin, "GGGAAACCC\n(((...)))\n")
    scenarios.write_file("in", text)
    for to in [""] + Format.all.map(format => "--to {format.name}") {
      for files in ["in -o in", "in -o ./in", "./in -o in", "--no-untangle --out in in"] {
        expect run_command("{files} {to}")
          == refusal("the output would replace the input", exit_code: 2)
        expect read_file("in") == text and read_file("old.svg") == "old"
      }
    }
  })
}

test "whatever fails, the saved picture is the old one or the new one" with scenarios {
  with_tool(() => check_all_or_nothing("in -o old.svg"))
}
