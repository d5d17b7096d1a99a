import cli
import io
import system
import ./drawing
import ./input
import ./svg
import ./untangle

// Draws an RNA strand as an SVG picture. FILE, or standard input, has the strand's letters, and
// then lines of positions that pair up, such as "1 72".
data Options {
  file: cli.File?,
  out: cli.File?,                     // save the picture here, and don't print it
  max_growth: untangle.Growth = 100,  // enlarge a loop to at most N times its natural size
  no_untangle: Bool,                  // leave every loop as it is, even if branches collide
}

Options is cli.Cli {
  file as "FILE", out as "-o --out SVG", max_growth as "--max-growth N"
}

// The picture is the only thing that's written, and only once it's known not to replace the input.
claim before io.save_or_print(_, _) { would_replace_input returned false }
claim never uses files except [files.read, io.save_or_print]

type Failure = invalid(input.InvalidInput) | read_failed(Text) | write_failed(Text) | same_file

fn read_text(file: cli.File?) -> Text {
  bytes = io.reader_or_stdin(file?.path()).read_all() catch e { fail Failure.read_failed("{e}") }
  bytes.utf8_lossy()
}

fn would_replace_input(options: Options) -> Bool {
  (some(file), some(out)) = (options.file, options.out) else return false
  io.is_same_file(file.path(), out.path()) catch e { fail Failure.write_failed("{e}") }
}

fn run(options: Options) {
  parsed = input.parse(read_text(options.file)) catch input.InvalidInput(e) {
    fail Failure.invalid(e)
  }

  if would_replace_input(options) { fail Failure.same_file }

  picture = drawing.draw(parsed.strand, if options.no_untangle { none } else { options.max_growth })
  text = svg.render(picture, parsed.title)
  io.save_or_print(options.out?.path(), add => add(text)) catch e {
    fail Failure.write_failed("{e}")
  }

  for overlap in picture.overlaps {
    io.print_error("rnadraw: overlap remains at {overlap.positions()}")
  }
}

fn report(exit_code: u8, message: Str) -> u8 {
  io.report(exit_code, "rnadraw: {system.unquoted_line(message)}")
}

fn main() -> u8 {
  options = cli.read<Options>("rnadraw") catch e { return cli.report(e) }
  run(options) catch failure {
    return match failure {
      :invalid(mistake) => report(1, "line {mistake.line}: {mistake.message}")
      :read_failed(message) => report(2, message)
      :same_file => report(2, "the picture would replace the input")
      :write_failed(message) => report(3, "can't write the picture: {message}")
    }
  }

  0
}
