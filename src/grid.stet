// Finds the things that are near a place, without looking at all the others.
import ./layout { Vec }

pub type Grid { reach: F64, cells: Map<(Int, Int), List<Size>> }

// A search looks in the cells that are this far across and down. The place's own cell comes first,
// since a match is likeliest there.
const offsets = [0, -1, 1]

// A search will visit every item that's within `reach`, and some that are farther.
pub fn Grid.new(reach: F64) -> Grid { Grid { reach, cells: Map() } }

pub fn Grid.add(edit self, at: Vec, item: Size) {
  cell = @cell_of(at)
  @cells.get_or_insert(cell, []).push(item)
}

// Stops at the first item that matches.
pub fn Grid.find_near(self, at: Vec, matches: fn(Size) -> Bool) -> Size? {
  (column, row) = @cell_of(at)
  for across in offsets {
    for down in offsets {
      items = @cells.get((column + across, row + down)) else continue
      for item in items {
        if matches(item) { return item }
      }
    }
  }

  none
}

pub fn Grid.for_each_near(self, at: Vec, visit: fn(Size)) {
  (column, row) = @cell_of(at)
  for across in offsets {
    for down in offsets {
      items = @cells.get((column + across, row + down)) else continue
      for item in items { visit(item) }
    }
  }
}

fn Grid.cell_of(self, at: Vec) -> (Int, Int) {
  cell = (at / @reach).map(F64.floor)
  (some(column), some(row)) = (cell.x.to_int(), cell.y.to_int()) else panic("places are finite")
  (column, row)
}
