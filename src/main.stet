import cli
import io
import system
import ./brackets
import ./drawing
import ./input
import ./lines { Input, InvalidInput }
import ./overlaps { Overlap }
import ./strand
import ./svg
import ./tables
import ./untangle

// Draws an RNA strand as an SVG picture, or writes it as text. FILE, or standard input, is BPSEQ or
// CT. Or it has the strand's letters, and then dot-bracket marks, lines of positions that pair up,
// such as "1 72", or both.
data Options {
  file: cli.File?,
  out: cli.File?,                     // save the output here, and don't print it
  to: Format = :svg,                  // what to write
  max_growth: untangle.Growth = 100,  // enlarge a loop to at most N times its natural size
  no_untangle: Bool,                  // leave every loop as it is, even if branches collide
  any_letters: Bool,                  // allow all of A to Z, and not just A, C, G, U, T and N
  pick: Ordinal?,                     // use the Nth structure of a CT file, and not the first
  start: strand.Start = 1,            // number the letters from N. Rows still count from 1
}

internal type Format = svg | brackets | ct | bpseq
type Ordinal = Int where it >= 1

Options is cli.Cli {
  file as "FILE",
  out as "-o --out FILE",
  to as "--to FORM",
  max_growth as "--max-growth N",
  pick as "--pick N",
  start as "--start N"
}

// The output is the only thing that's written, and only once it's known not to replace the input.
claim before io.save_or_print(target, _) { would_replace(out: target) returned false }
claim never uses files except [files.read, io.save_or_print]

type Failure =
  | invalid(InvalidInput)
  | too_few_structures(Size)
  | too_few_kinds
  | read_failed(Text)
  | write_failed(Text)
  | same_file

// The input, and the file that it came from. A pipe or a terminal on standard input has none.
data Source { bytes: List<u8>, file: io.Stat? }

// Only a picture has overlaps.
data Output { text: Text, overlaps: List<Overlap> = [] }

fn read_source(file: cli.File?) -> Source {
  if file is some(named) {
    return Source { bytes: io.reader(named.path()).read_all(), file: io.stat(named.path()) }
  }

  redirected = io.open_stdin() else return Source { bytes: io.read_stdin(), file: none }
  Source { bytes: redirected.reader().read_all(), file: redirected.stat() }
}

fn would_replace(source: Source, out: Path?) -> Bool {
  (some(file), some(path)) = (source.file, out) else return false
  existing = io.stat(path) catch e { fail Failure.write_failed("{e}") }
  existing is some(other) and other.is_same_file(file)
}

fn run(options: Options) {
  // Unless any letters were asked for, no others are drawn.
  claim before svg.render(drawn, _) {
    options.any_letters or strand.are_bases(drawn.strand.letters)
  }

  claim before svg.render(drawn, _) { drawn.start == options.start }

  source = read_source(options.file) catch e { fail Failure.read_failed("{e}") }
  text = source.bytes.utf8_lossy()
  structures = input.parse(text, options.any_letters, options.start) catch InvalidInput(e) {
    fail Failure.invalid(e)
  }

  parsed =
    structures.get((options.pick else 1) - 1) else fail Failure.too_few_structures(structures.size)
  out = options.out?.path()
  if would_replace(source, out) { fail Failure.same_file }

  if options.pick is none and structures.size > 1 {
    io.print_error("rnadraw: using structure 1 of {structures.size}")
  }

  output = convert(parsed, options)
  io.save_or_print(out, add => add(output.text)) catch e { fail Failure.write_failed("{e}") }

  for overlap in output.overlaps {
    io.print_error("rnadraw: overlap remains at {overlap.positions(options.start)}")
  }
}

fn convert(parsed: Input, options: Options) -> Output {
  proved require parsed.strand.size() > 0

  match options.to {
    :svg => {
      growth = if options.no_untangle { none } else { options.max_growth }
      picture = drawing.draw(parsed.strand, growth, options.start)
      Output { text: svg.render(picture, parsed.title), overlaps: picture.overlaps }
    }
    :brackets => {
      text = brackets.to_text(parsed.strand, parsed.title) catch _ { fail Failure.too_few_kinds }
      Output { text }
    }
    :ct => Output { text: tables.to_ct(parsed.strand, parsed.title, options.start) }
    :bpseq => Output { text: tables.to_bpseq(parsed.strand) }
  }
}

fn report(exit_code: u8, message: Str) -> u8 {
  io.report(exit_code, "rnadraw: {system.unquoted_line(message)}")
}

fn main() -> u8 {
  options = cli.read<Options>("rnadraw") catch e { return cli.report(e) }
  run(options) catch failure {
    return match failure {
      :invalid(mistake) => report(1, "line {mistake.line}: {mistake.message}")
      :too_few_structures(count) =>
        report(1, "--pick is too high: the input has {count.with_noun("structure")}")
      :too_few_kinds => report(1, "30 kinds of bracket aren't enough for these pairs. Try --to ct")
      :read_failed(message) => report(2, message)
      :same_file => report(2, "the output would replace the input")
      :write_failed(message) => report(3, "can't write the output: {message}")
    }
  }

  0
}
