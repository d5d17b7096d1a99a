import ./drawing
import ./samples

fn texts_for(brackets: Str) -> List<Text> {
  drawing.draw(samples.from_brackets(brackets)).labels.map(label => label.text)
}

expect texts_for(".") == ["5′", "3′", "1"]
expect texts_for("(((....)))") == ["5′", "3′", "1", "10"]
expect texts_for("..((((((.......))))))..") == ["5′", "3′", "1", "10", "20", "23"]

fn distance_to_box(label: Label, at: Vec) -> F64 {
  ((at - label.center).abs() - label.half_size).max(vec2(0.0, 0.0)).length()
}

test "each number is right, covers no letter or label, and is near the one before" (
  seed: u64,
  size: u8,
) {
  picture = drawing.draw(samples.branched(3 * Int(size), seed), 100)
  letters = picture.layout.letters
  var previous = -1
  for label in picture.labels[2..] {
    expect label.text == "{label.letter + 1}"
    expect (label.tick.0 - letters[label.letter]).length().is_near(letter_radius, 1e-6)
    expect letters.all(at => distance_to_box(label, at) > letter_radius - 0.05)
    expect picture.labels.count(other => distance_to_box(label, other.center) < 0.2) == 1
    expect previous < label.letter <= previous + 2 * interval
    previous = label.letter
  }

  expect previous >= letters.size - interval
}
