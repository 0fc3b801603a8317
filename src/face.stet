// Comparing the visible faces of two cliffs.
import ./slice { Slice, cliff_height, cliff_width }

pub data Place { x: Int, y: Int }

pub fn Place.is_in_view(self) -> Bool { 0 <= @x < cliff_width and 0 <= @y < cliff_height }

pub spec fn look_alike(a: Slice, b: Slice) -> Bool {
  every x in 0..cliff_width {
    every y in 0..cliff_height { a.at(x, y) == b.at(x, y) }
  }
}

// The visible places where the two differ. Rock that's out of sight doesn't count.
pub fn mismatches(a: Slice, b: Slice) -> List<Place> {
  claim result.is_empty() == look_alike(a, b)
  claim every place in result {
    place.is_in_view() and a.at(place.x, place.y) != b.at(place.x, place.y)
  }

  var places = List<Place>()
  for x in 0..cliff_width {
    for y in 0..cliff_height {
      if a.at(x, y) != b.at(x, y) { places.push(Place { x, y }) }
    }
  }

  places
}
