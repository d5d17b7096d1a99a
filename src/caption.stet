// The words under the picture, which are also its key.
import unicode
import unicode/wrapping
import ./arcs { Arc }
import ./drawing { Drawing }
import ./overlaps { Overlap }
import ./strand { Start }
import ./structure { Kind }

// What a row is about, which decides how it looks.
pub type Topic = title | plain | loops(Kind) | arcs | overlap

pub data Row { topic: Topic, text: Text }

const columns = 64
const title_columns = 40

// Past this, the caption stops naming interlocked pairs. They're all still drawn.
const max_named_pairs = 40

// Past this, the list of overlaps would dwarf the picture. They're all still marked.
const max_overlap_rows = 12

pub fn rows(picture: Drawing, title: Str?) -> List<Row> {
  var all = List<Row>()
  if title is some(name) { all.append(wrap(:title, name, title_columns)) }
  all.push(Row { topic: :plain, text: summary(picture) })

  for kind in Kind.all {
    count = picture.loops.count(node => node.kind() == kind)
    if count > 0 and kind is not :exterior {
      all.push(Row { topic: :loops(kind), text: count.with_noun(kind.title) })
    }
  }

  if not picture.arcs.is_empty() {
    all.append(wrap(:arcs, interlocked_pairs(picture.arcs, picture.start), columns))
  }

  all + overlap_rows(picture.overlaps, picture.start)
}

fn overlap_rows(overlaps: [Overlap], start: Start) -> List<Row> {
  var all = overlaps.flat_map(
    overlap => wrap(:overlap, "Overlap remains at {overlap.positions(start)}", columns)
  )
  if all.size > max_overlap_rows {
    all.truncate(max_overlap_rows)
    places = overlaps.size.with_noun("place")
    all.push(Row {
      topic: :plain,
      text: "and more, in {places} in all. Each letter is marked in red.",
    })
  }

  all
}

fn summary(picture: Drawing) -> Text {
  letters = picture.strand.size().with_noun("letter")
  pairs = picture.rungs.size.with_noun("nested pair")
  stems = picture.loops.count(node => node.rungs > 0).with_noun("stem")
  "{letters}, with {pairs} in {stems}"
}

fn interlocked_pairs(all: [Arc], start: Start) -> Text {
  names = all.first_items(max_named_pairs)
    .map(arc => "{start + arc.pair.left}\u{2013}{start + arc.pair.right}")
  rest = if names.size < all.size {
    " and {(all.size - names.size).with_commas()} more"
  } else {
    ""
  }

  "{all.size.with_noun("interlocked pair")}: {names.join(", ")}{rest}"
}

// Only the first row gets a key.
fn wrap(topic: Topic, text: Str, width: Int) -> List<Row> {
  lines = wrapping.at_spaces(text, F64(width), word => F64(unicode.display_width(word)))
  List.filled_by(lines.size, index => Row {
    topic: if index == 0 or topic is :title { topic } else { :plain },
    text: lines[index],
  })
}
