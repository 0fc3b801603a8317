// Comparing the visible faces of two cliffs.
import ./rock { Cell }
import ./slice { Across, Rows, Slice, cliff_height, cliff_width }

pub data Place { x: Int, y: Int }

pub fn Place.is_in_view(self) -> Bool { 0 <= @x < cliff_width and 0 <= @y < cliff_height }

pub spec fn look_alike(a: Slice, b: Slice) -> Bool {
  every x in 0..cliff_width {
    every y in 0..cliff_height { a.at(x, y) == b.at(x, y) }
  }
}

pub spec fn differs_at(a: Slice, b: Slice, place: Place) -> Bool {
  Place { x, y } = place
  0 <= x < cliff_width and 0 <= y < cliff_height and a.at(x, y) != b.at(x, y)
}

// Each is listed once, so the list's size is how many cells differ.
pub spec fn are_mismatches(places: [Place], a: Slice, b: Slice) -> Bool {
  every place: Place { places.count_of(place) == Int(differs_at(a, b, place)) }
}

// The visible places where the two differ. Rock that's out of sight doesn't count.
pub fn mismatches(a: Slice, b: Slice) -> List<Place> {
  claim result.is_empty() == look_alike(a, b)
  claim are_mismatches(result, a, b)

  var places = List<Place>()
  for x in 0..cliff_width {
    invariant every place: Place {
      places.count_of(place) == Int(place.x < x and differs_at(a, b, place))
    }

    for y in 0..cliff_height {
      invariant every place: Place {
        is_passed = place.x < x or (place.x == x and place.y < y)
        places.count_of(place) == Int(is_passed and differs_at(a, b, place))
      }

      if a.at(x, y) != b.at(x, y) { places.push(Place { x, y }) }
    }
  }

  places
}

// Whether `a` is at this place, with `b` in view just right of it or just above it.
spec fn adjoins(ground: Slice, a: Cell, b: Cell, x: Across, y: Rows) -> Bool {
  ground.at(x, y) == a
    and ((x + 1 < cliff_width and ground.at(x + 1, y) == b)
      or (y + 1 < cliff_height and ground.at(x, y + 1) == b))
}

spec fn touch_below(ground: Slice, a: Cell, b: Cell, top: Rows) -> Bool {
  any y in 0..top {
    any x in 0..cliff_width { adjoins(ground, a, b, x, y) or adjoins(ground, b, a, x, y) }
  }
}

// Whether two cells like these share a side, somewhere in view.
pub spec fn touch(ground: Slice, a: Cell, b: Cell) -> Bool {
  opaque
  touch_below(ground, a, b, cliff_height)
}

// Each pair of cells that touch, both ways round.
pub fn neighbors(ground: Slice) -> Set<(Cell, Cell)> {
  claim every a: Cell, b: Cell { result.has((a, b)) == touch(ground, a, b) }

  var pairs = Set<(Cell, Cell)>()
  for y in 0..cliff_height {
    invariant every a: Cell, b: Cell { pairs.has((a, b)) == touch_below(ground, a, b, y) }

    for x in 0..cliff_width {
      invariant every a: Cell, b: Cell {
        pairs.has((a, b))
          == (touch_below(ground, a, b, y) or any left in 0..x {
            adjoins(ground, a, b, left, y) or adjoins(ground, b, a, left, y)
          })
      }

      cell = ground.at(x, y) else continue
      if x + 1 < cliff_width and ground.at(x + 1, y) is some(right) {
        pairs.add((cell, right))
        pairs.add((right, cell))
      }

      if y + 1 < cliff_height and ground.at(x, y + 1) is some(above) {
        pairs.add((cell, above))
        pairs.add((above, cell))
      }
    }
  }

  pairs
}
