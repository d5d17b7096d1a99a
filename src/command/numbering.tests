// What --start changes in the input, the text and the picture. pictures.tests audits renumbered
// pictures as a whole.
import server/scenarios { CommandResult, run_command }
import ../main { folds, printed_by, refusal, saved_picture, with_tool }
import ../viewer

test "--start takes a whole number from 1 to 999999999, and is 1 by default" with scenarios {
  with_tool(() => {
    for wrong in ["0", "-1", "1000000000", "99999999999999999999", "1.5", "1e3", "x", ""] {
      refused = run_command("--start {wrong}", input: "GAC\n(.)\n")
      expect refused.exit_code == 2 and refused.stdout == "" and refused.stderr.contains("--start")
    }

    expect run_command("in --start 1") == run_command("in")
  })
}

const piece = ">A piece\nGGGAAGGACCCAACCAAGCGAAAGC\n(((..[[.)))..]]..((....))\n"

test "the picture of a piece is numbered from --start, and its counts don't change" with scenarios {
  with_tool(() => {
    picture = viewer.view(printed_by("--start 1397", piece))
    expect picture.labels.map(label => label.text)
      == ["5′", "3′", "1397", "1400", "1410", "1420", "1421"]
    expect picture.letters[0].tooltip == "G1397 pairs with C1407"
    expect picture.letters[3].tooltip == "A1400"
    expect picture.caption_rows() == [
      "25 letters, with 5 nested pairs in 2 stems",
      "2 hairpins",
      "2 interlocked pairs: 1402–1411, 1403–1410",
    ]
  })
}

const colliding = """
  UAAGCACGCCGUAUCAACAGGUGUGUAGCGUGCUGAUAAGGCACGCUCUCCCCAUAUAGGGGAACAGAAACC
  ...(((((((.........))))))).((((((.......))))))(((((((.....)))))...))....
  """

test "an overlap's positions count from --start" with scenarios {
  with_tool(() => {
    expect run_command("--start 1397 --no-untangle -o piece.svg", input: colliding)
      == CommandResult { stderr: "rnadraw: overlap remains at 1434-1437, 1449-1452\n" }
    expect saved_picture("piece.svg").caption.last()?.text
      == "Overlap remains at 1434-1437, 1449-1452"
  })
}

test "listed pairs count from --start, with or without marks" with scenarios {
  with_tool(() => {
    listed = """
      >A piece
      GGGAAGGACCCAACCAAGCGAAAGC
      1397-1407 1398-1406 1399-1405
      (1402, 1411), (1410, 1403)
      1414 1421
      1415 1420

      """
    expect run_command("--start 1397 --to brackets", input: listed)
      == CommandResult { stdout: piece }
    expect run_command("--start 1397", input: listed) == run_command("--start 1397", input: piece)

    marked = "GGGAAACCC\n((.....)) ( -1.20)\n1000000001-1000000005\n"
    expect run_command("--start 999999999 --to brackets", input: marked)
      == CommandResult { stdout: "GGGAAACCC\n(((...)))\n" }
  })
}

test "the messages about listed pairs count from --start" with scenarios {
  with_tool(() => {
    expect run_command("--start 1397", input: "GGGAAGGACCCAACCAAGCGAAAGC\n1 11\n")
      == refusal("line 2: position 1 isn't between 1397 and 1421")
    expect run_command("--start 1397", input: "GGGAAACCC\n((.....))\n1399 1404\n")
      == refusal("line 3: position 1404 is already paired with 1398")
  })
}

const hairpin_ct = """
  9 A hairpin
  1 G 0 2 9 1
  2 G 1 3 8 2
  3 G 2 4 7 3
  4 A 3 5 0 4
  5 A 4 6 0 5
  6 A 5 7 0 6
  7 C 6 8 3 7
  8 C 7 9 2 8
  9 C 8 0 1 9

  """

test "rows that are read count from 1, whatever the start" with scenarios {
  with_tool(() => {
    scenarios.write_file("fold.txt", hairpin_ct)
    expect run_command("fold.txt --start 1397 --to brackets")
      == CommandResult { stdout: ">A hairpin\nGGGAAACCC\n(((...)))\n" }
  })
}

test "written rows count from 1, and CT's original number from --start" with scenarios {
  with_tool(() => {
    listed = ">A piece\nGAC\n1397-1399\n"
    expect run_command("--start 1397 --to ct", input: listed)
      == CommandResult { stdout: "3 A piece\n1 G 0 2 3 1397\n2 A 1 3 0 1398\n3 C 2 0 1 1399\n" }
    expect run_command("--start 1397 --to bpseq", input: listed)
      == CommandResult { stdout: "1 G 3\n2 A 0\n3 C 1\n" }

    // The original numbers that were read, which begin at 101, play no part.
    expect printed_by("--start 1397 --pick 2 --to ct", folds).lines()[1] == "1 G 0 2 8 1397"
  })
}

test "a heading that looks like a row is kept, and the original numbers are replaced"
    with scenarios {
  with_tool(() => {
    ct = "4 A 5\n1 G 0 2 4 101\n2 A 1 3 0 102\n3 a 2 4 0 103\n4 C 3 0 1 104\n"
    expect run_command("--start 1397 --to ct", input: ct) == CommandResult {
      stdout: "4 A 5\n1 G 0 2 4 1397\n2 A 1 3 0 1398\n3 a 2 4 0 1399\n4 C 3 0 1 1400\n",
    }
  })
}
