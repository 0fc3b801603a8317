// Comparing the visible faces of two cliffs.
import ./rock { Cell, Rock }
import ./slice { Across, Rows, Slice, cliff_height, cliff_width }

pub data Place { x: Int, y: Int }

pub fn Place.is_in_view(self) -> Bool { 0 <= @x < cliff_width and 0 <= @y < cliff_height }

pub spec fn look_alike(a: Slice, b: Slice) -> Bool {
  every x in 0..cliff_width {
    every y in 0..cliff_height { a.at(x, y) == b.at(x, y) }
  }
}

pub spec fn differs_at(a: Slice, b: Slice, place: Place) -> Bool {
  Place { x, y } = place
  0 <= x < cliff_width and 0 <= y < cliff_height and a.at(x, y) != b.at(x, y)
}

// Each is listed once, so the list's size is how many cells differ.
pub spec fn are_mismatches(places: [Place], a: Slice, b: Slice) -> Bool {
  every place: Place { places.count_of(place) == Int(differs_at(a, b, place)) }
}

// The visible places where the two differ. Rock that's out of sight doesn't count.
pub fn mismatches(a: Slice, b: Slice) -> List<Place> {
  claim result.is_empty() == look_alike(a, b)
  claim are_mismatches(result, a, b)

  var places = List<Place>()
  for x in 0..cliff_width {
    invariant every place: Place {
      places.count_of(place) == Int(place.x < x and differs_at(a, b, place))
    }

    for y in 0..cliff_height {
      invariant every place: Place {
        is_passed = place.x < x or (place.x == x and place.y < y)
        places.count_of(place) == Int(is_passed and differs_at(a, b, place))
      }

      if a.at(x, y) != b.at(x, y) { places.push(Place { x, y }) }
    }
  }

  places
}

// A scar is drawn in place of its cell's pattern, so without color such cliffs look the same.
pub spec fn differ_only_under_scars(a: Slice, b: Slice) -> Bool {
  (any place: Place { differs_at(a, b, place) }) and every place: Place {
    if differs_at(a, b, place) {
      a.at(place.x, place.y)?.scar is some(lean) and b.at(place.x, place.y)?.scar == lean
    }
  }
}

// Whether this is the leftmost place that differs, and the lowest of those.
spec fn differs_first_at(a: Slice, b: Slice, first: Place) -> Bool {
  differs_at(a, b, first) and every place: Place {
    if differs_at(a, b, place) {
      first.x < place.x or (first.x == place.x and first.y <= place.y)
    }
  }
}

// If the two differ only under their scars, this is the rock in each where they first do.
pub fn hidden_rocks(a: Slice, b: Slice) -> (Rock, Rock)? {
  claim (result is not none) == differ_only_under_scars(a, b)
  claim if result is some((in_a, in_b)) {
    every place: Place {
      if differs_first_at(a, b, place) {
        a.at(place.x, place.y)?.rock == in_a and b.at(place.x, place.y)?.rock == in_b
      }
    }
  }

  wrong = mismatches(a, b)
  if not wrong.all(place => share_a_scar(a, b, place)) { return none }
  first = try wrong.min_by(place => (place.x, place.y))
  (try a.at(first.x, first.y)?.rock, try b.at(first.x, first.y)?.rock)
}

fn share_a_scar(a: Slice, b: Slice, place: Place) -> Bool {
  scar = a.at(place.x, place.y)?.scar
  scar is not none and scar == b.at(place.x, place.y)?.scar
}

// Whether `a` is at this place, with `b` in view just right of it or just above it.
spec fn adjoins(ground: Slice, a: Cell, b: Cell, x: Across, y: Rows) -> Bool {
  ground.at(x, y) == a
    and ((x + 1 < cliff_width and ground.at(x + 1, y) == b)
      or (y + 1 < cliff_height and ground.at(x, y + 1) == b))
}

spec fn touch_below(ground: Slice, a: Cell, b: Cell, top: Rows) -> Bool {
  any y in 0..top {
    any x in 0..cliff_width { adjoins(ground, a, b, x, y) or adjoins(ground, b, a, x, y) }
  }
}

// Whether two cells like these share a side, somewhere in view.
pub spec fn touch(ground: Slice, a: Cell, b: Cell) -> Bool {
  opaque
  touch_below(ground, a, b, cliff_height)
}

// Each pair of cells that touch, both ways round.
pub fn neighbors(ground: Slice) -> Set<(Cell, Cell)> {
  claim every a: Cell, b: Cell { result.has((a, b)) == touch(ground, a, b) }

  var pairs = Set<(Cell, Cell)>()
  for y in 0..cliff_height {
    invariant every a: Cell, b: Cell { pairs.has((a, b)) == touch_below(ground, a, b, y) }

    for x in 0..cliff_width {
      invariant every a: Cell, b: Cell {
        pairs.has((a, b))
          == (touch_below(ground, a, b, y) or any left in 0..x {
            adjoins(ground, a, b, left, y) or adjoins(ground, b, a, left, y)
          })
      }

      cell = ground.at(x, y) else continue
      if x + 1 < cliff_width and ground.at(x + 1, y) is some(right) {
        pairs.add((cell, right))
        pairs.add((right, cell))
      }

      if y + 1 < cliff_height and ground.at(x, y + 1) is some(above) {
        pairs.add((cell, above))
        pairs.add((above, cell))
      }
    }
  }

  pairs
}

// Whether these two layers touch, scarred or not. The fossil isn't a layer.
pub spec fn meet(ground: Slice, layer: Rock, other: Rock) -> Bool {
  layer != other
    and layer != :fossil
    and other != :fossil
    and any a: Cell, b: Cell { a.rock == layer and b.rock == other and touch(ground, a, b) }
}

// Each pair of layers that meet, both ways round.
fn meetings(ground: Slice) -> List<(Rock, Rock)> {
  claim every a: Rock, b: Rock { result.has((a, b)) == meet(ground, a, b) }

  touching = neighbors(ground)
  var pairs = List<(Rock, Rock)>()
  for (a, b) in touching {
    invariant every layer: Rock, other: Rock {
      if pairs.has((layer, other)) { meet(ground, layer, other) }
    }

    invariant every c: Cell, d: Cell {
      if touching.has((c, d)) and not _rest.has((c, d)) and meet(ground, c.rock, d.rock) {
        pairs.has((c.rock, d.rock))
      }
    }

    prove touch(ground, a, b)
    if a.rock != b.rock and a.rock != :fossil and b.rock != :fossil { pairs.push((a.rock, b.rock)) }
  }

  pairs
}

pub fn same_layers_meet(yours: Slice, real: Slice) -> Bool {
  claim result == every a: Rock, b: Rock { meet(yours, a, b) == meet(real, a, b) }

  in_yours = meetings(yours)
  in_real = meetings(real)
  prove every (a, b) in in_yours { meet(yours, a, b) }
  prove every (a, b) in in_real { meet(real, a, b) }
  in_yours.all(((a, b)) => in_real.has((a, b))) and in_real.all(((a, b)) => in_yours.has((a, b)))
}
