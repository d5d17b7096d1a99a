// Sums up what's read from a text, for the tests of the readers.
import ./input
import ./lines { Input }
import ./strand { Start }

// Each structure's title, letters and pairs, as in ">A title> GAC 1-3", or else the mistake and its
// line, as in "2: expected the strand's letters". The pairs count from 1, whatever the start.
pub fn reading_of(text: Str, any_letters: Bool = false, start: Start = 1) -> Text {
  structures = input.parse(text, any_letters, start) catch e { return "{e.line}: {e.message}" }
  structures.map(parsed => summary(parsed)).join("; ")
}

fn summary(parsed: Input) -> Text {
  title = if parsed.title is some(name) { ">{name}> " } else { "" }
  pairs = parsed.strand.pairs().map(pair => " {pair.left + 1}-{pair.right + 1}")
  "{title}{parsed.strand.letters}{pairs.join("")}"
}
