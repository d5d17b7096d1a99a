// Measures how much of an arc can be seen in a finished picture. It shares no code with the
// program.
import ./viewer { Curve, Label, Picture }

// What's measured may be off by this many pixels.
pub const tolerance = 0.05

// The arc is cut into pieces of at most this many pixels, and each of those into specks.
const piece_length = 8.0
const specks_per_piece = 800

// Returns the pixels of the arc that lie outside every letter and its ring, and outside `labels`.
// To save time, it stops counting soon after 20.
pub fn pixels_of(arc: Curve, picture: Picture, labels: [Label] = []) -> F64 {
  longest_leg = max((arc.control - arc.from).length(), (arc.to - arc.control).length())
  pieces = (2.0 * longest_leg / piece_length).ceil().to_int() else panic("an arc is finite")
  var shown = 0.0, previous = arc.from
  for piece in 0..pieces {
    near = picture.letters.filter(
      letter => (letter.at - previous).length() < letter.radius + piece_length
    )
    near_labels = labels.filter(label => label.distance_to(previous) < piece_length)
    for speck in 1..=specks_per_piece {
      at = arc.spot_at((F64(piece) + F64(speck) / F64(specks_per_piece)) / F64(pieces))
      if near.all(letter => (letter.at - at).length() > letter.radius)
          and near_labels.all(label => label.distance_to(at) > 0.0) {
        shown += (at - previous).length()
      }

      previous = at
    }

    if shown > 20.0 { break }
  }

  shown
}
