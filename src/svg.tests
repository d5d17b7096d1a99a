// These tests read the finished SVG, and compare it with the strand.
import math { tau }
import ./audit
import ./layout
import ./nesting
import ./samples
import ./strand { Pair }
import ./viewer { Line, Picture, between, elements, view }

fn joins_of(picture: Picture, pairs: [Pair]) -> List<Line> {
  pairs.map(pair => Line {
    from: picture.letters[pair.left].at,
    to: picture.letters[pair.right].at,
  })
}

fn sorted(lines: [Line]) -> List<Line> {
  lines.sorted_by(line => (line.from.x, line.from.y, line.to.x, line.to.y))
}

test "each letter is written once, in order, on the backbone" (seed: u64, last: u8, pairs: u8) {
  sample = samples.scrambled(Int(last) + 1, pairs, seed)
  picture = view(render(drawing.draw(sample)))
  expect picture.letters.map(letter => letter.name).join("") == sample.letters

  var passed = 0
  for point in picture.backbone {
    if picture.letters.get(passed)?.at == point { passed += 1 }
  }

  expect passed == sample.size()
}

test "the nested pairs are rungs, and all the others are arcs" (seed: u64, last: u8, pairs: u8) {
  sample = samples.scrambled(Int(last) + 1, pairs, seed)
  picture = view(render(drawing.draw(sample)))
  bows = picture.arcs.map(arc => Line { from: arc.from, to: arc.to })
  expect picture.rungs == joins_of(picture, nesting.split(sample).nested)
  expect sorted(picture.rungs + bows) == sorted(joins_of(picture, sample.pairs()))
}

test "the caption counts the stems and each kind of loop" {
  text = render(drawing.draw(samples.from_brackets("((.((.((....))..((....)).))))")))
  expect view(text).caption_rows()
    == ["29 letters, with 8 nested pairs in 4 stems", "2 hairpins", "1 bulge", "1 branching loop"]
  expect elements(text, "hairpin").size == 2 and view(text).halos.is_empty()
}

test "a title can't add markup" {
  text = render(drawing.draw(samples.from_brackets(".")), "<script>&\u{1}")
  expect between(elements(text, "title")[0], "\">", "</text>") == "&lt;script&gt;&amp;\u{fffd}"
}

test "every overlap is listed, and its letters are marked" {
  drawn = drawing.draw(samples.from_brackets(samples.curl))
  picture = view(render(drawn))
  halos = picture.halos.map(halo => halo.center)
  expect not drawn.overlaps.is_empty()
  for overlap in drawn.overlaps {
    expect picture.caption_rows().join(" ").contains("Overlap remains at {overlap.positions(1)}")
    for run in overlap.runs {
      expect halos.has(picture.letters[run.first].at) and halos.has(picture.letters[run.last].at)
    }
  }
}

test "the caption names the interlocked pairs" {
  few = view(render(drawing.draw(samples.from_brackets("(((.[[.))).]]"))))
  expect few.caption_rows().has("2 interlocked pairs: 5–13, 6–12")

  brackets = "(".repeat(43) + "[".repeat(42) + ")".repeat(43) + "]".repeat(42)
  many = view(render(drawing.draw(samples.from_brackets(brackets))))
  expect many.caption_rows().join(" ").ends_with("83–131 and 2 more")
  expect many.arcs.size == 42
}

test "the strand is numbered" {
  picture = view(render(drawing.draw(samples.from_brackets("((((....))))"))))
  expect picture.labels.map(label => label.text) == ["5′", "3′", "1", "10", "12"]
}

test "two letters in just the same place are reported, and untangling parts them" {
  sample = samples.scrambled(181, 87, 10462242091173172573)
  plain = drawing.draw(sample)
  tangled = view(render(plain)).letters
  expect tangled[6].at == tangled[9].at
  for letter in [6, 9] {
    expect plain.overlaps.any(overlap => overlap.runs.any(run => run.first <= letter <= run.last))
  }

  untangled = view(render(drawing.draw(sample, 100))).letters
  expect Set.of(untangled.map(letter => "{letter.at.x},{letter.at.y}")).size == 181
}

test "the letters at an arc's ends are ringed, and each letter names its partner" {
  shown = view(render(drawing.draw(samples.from_brackets("(([.))]")))).letters
  expect shown[2..5].map(letter => letter.tooltip) == ["A3 pairs with A7", "U4", "U5 pairs with C2"]
  expect shown.map(letter => letter.has_ring) == [false, false, true, false, false, false, true]
}

test "a long list of overlaps is cut short, and all of them are still marked" {
  drawn = drawing.draw(samples.from_brackets("{samples.curl}{".".repeat(40)}".repeat(15)))
  picture = view(render(drawn))
  rows = picture.caption_rows()
  expect drawn.overlaps.size == 30  // Each curl also crosses the exterior loop.
  expect rows.count(row => row.starts_with("Overlap remains")) == 12
  expect rows.last() == "and more, in 30 places in all. Each letter is marked in red."

  runs = drawn.overlaps.flat_map(overlap => overlap.runs)
  expect picture.halos.size == runs.sum(run => run.last - run.first + 1)
}

test "a title is inside the frame, however long its words are" (words: List<u8>) {
  title = words.map(size => "n".repeat(size)).join(" ")
  audit.check_frame(view(render(drawing.draw(samples.from_brackets("(..)")), title)))
}

// Helvetica's bold G is 0.778 em wide, and its A and C are 0.722.
test "a title in capitals is inside the frame" {
  picture = view(render(drawing.draw(samples.from_brackets("(..)")), "GAC".repeat(18)))
  row = picture.title[0]
  expect row.start.x + 18.0 * (0.778 + 0.722 + 0.722) * row.font_size < picture.frame.to.x
}

// Helvetica Bold's widths in thousandths of an em, for all of printable ASCII and some others. They
// were measured in a browser, in Liberation Sans, which has the same ones. A Chinese character is
// square.
const glyph_widths: List<(Int, Text)> = [
  (238, "'"),
  (240, "′"),
  (278, " ,./I\\ijl"),
  (280, "|"),
  (333, "!()-:;[]`ft"),
  (389, "*r\{}"),
  (474, "\""),
  (500, "z"),
  (556, "#$0123456789J_aceksvxyé–"),
  (584, "+<=>^~"),
  (610, "β"),
  (611, "?FLTZbdghnopqu"),
  (667, "EPSVXY"),
  (709, "ж"),
  (722, "&ABCDHKNRU"),
  (778, "GOQwÖ"),
  (802, "Ω"),
  (833, "M"),
  (889, "%m"),
  (944, "Wœ"),
  (975, "@"),
  (1000, "Æ—酵"),
  (1005, "Ш"),
  (1031, "Ю"),
  (1094, "Љ"),
]

fn glyphs() -> List<Char> { glyph_widths.flat_map(((_, group)) => group.char_list()) }

fn ems_of(glyph: Char) -> F64 {
  (width, _) = glyph_widths.first_where(((_, group)) => group.contains("{glyph}"))
    else panic("{glyph} wasn't measured")
  F64(width) / 1000.0
}

fn check_title_fits(title: Str) {
  picture = view(render(drawing.draw(samples.from_brackets("(..)")), title))
  expect picture.title.flat_map(row => row.text.words().list()) == title.words().list()
  for row in picture.title {
    width = row.font_size * row.text.char_list().sum(glyph => ems_of(glyph))
    expect picture.frame.from.x < row.start.x and row.start.x + width < picture.frame.to.x
  }
}

test "a title of any one character is inside the frame" {
  check_title_fits("{each(glyphs())}".repeat(200))
}

test "a title of mixed characters is inside the frame" (runs: List<(u8, u8)>) {
  all = glyphs()
  check_title_fits(runs.map(((pick, size)) => "{all[pick % all.size]}".repeat(size % 30)).join(" "))
}

// Such an arc runs along a stem of 40,000 pairs, which would be slow to draw here.
test "a very long arc is inside the frame, whichever way it runs" {
  var picture = drawing.draw(samples.from_brackets("([)]"))
  edit arc = picture.arcs[0]
  along = layout.direction(tau * F64(each(0..24)) / 24.0) * 40_000.0
  arc.to = arc.from + along
  arc.control = arc.from + along * 0.5 + along.perpendicular() * 0.55
  audit.check_frame(view(render(picture)))
}
