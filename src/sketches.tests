// Layouts that are put together by hand, for the other modules' tests. They have no loops.
import math { pi }
import vectors { vec2 }
import ./layout { Layout, Point, Vec }

// The backbone runs straight from each letter to the next, by way of any bends that the letter has.
pub fn layout_of(letters: [(F64, F64)], bends: [List<Vec>] = []) -> Layout {
  places = letters.map(((x, y)) => vec2(x, y))
  var backbone = List<Point>()
  for letter, at in places {
    backbone.push(Point { at, letter, is_letter: true })
    for bend in bends.get(letter) else continue {
      backbone.push(Point { at: bend, letter, is_letter: false })
    }
  }

  Layout { backbone, letters: places, frames: [], circles: [] }
}

// Bends that wind the backbone once around a letter, too closely to leave room for a label.
pub fn coil_around(x: F64, y: F64) -> List<Vec> {
  List.filled_by(25, turn => vec2(x, y) + layout.direction(pi * F64(turn) / 12.0) * 0.6)
}
