// Judges a finished picture by the rules in NOTES.md. It uses none of the code that drew it.
import ./nesting
import ./strand { Pair, Strand }
import ./viewer { Line, Picture }

pub fn check(picture: Picture, sample: Strand) {
  expect picture.letters.map(letter => letter.name).join("") == sample.letters
  expect picture.letters.map(letter => letter.tooltip) == tooltips(sample)

  stops = stops_along_backbone(picture)
  expect stops.size == sample.size()
  expect stops.first() == 0 and stops.last() == picture.backbone.size - 1

  // A rung or an arc runs between each pair's letters, and there are no others.
  bows = picture.arcs.map(arc => Line { from: arc.from, to: arc.to })
  joins = sample.pairs().map(pair => join_of(picture, pair))
  expect picture.rungs.size + bows.size == joins.size
  expect joins.all(join => picture.rungs.has(join) or bows.has(join))

  // The size of the largest set is proved, so it's taken from the program.
  rungs = sample.pairs().filter(pair => picture.rungs.has(join_of(picture, pair)))
  expect rungs.size == nesting.split(sample).nested.size
  expect not rungs.any(a => rungs.any(b => a.left < b.left < a.right < b.right))
}

fn tooltips(sample: Strand) -> List<Text> {
  names = List.filled_by(sample.size(), at => "{sample.letters[at..at + 1]}{at + 1}")
  List.filled_by(names.size, at => match sample.partners[at] {
    some(partner) => "{names[at]} pairs with {names[partner]}"
    none => names[at]
  })
}

// Follows the backbone, and returns the point at which it meets each letter in turn.
fn stops_along_backbone(picture: Picture) -> List<Size> {
  var stops = List<Size>()
  for index, point in picture.backbone {
    if picture.letters.get(stops.size)?.at == point { stops.push(index) }
  }

  stops
}

fn join_of(picture: Picture, pair: Pair) -> Line {
  Line { from: picture.letters[pair.left].at, to: picture.letters[pair.right].at }
}
