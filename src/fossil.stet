// Following the fossil's cell through time.
import ./face { Place }
import ./slice { Slice, margin }

// Where the fossil is, whether or not that's in view.
pub fn find(ground: Slice) -> Place? {
  claim if result is some(place) {
    ground.at(place.x, place.y) is some(cell) and cell.rock is :fossil
  }

  claim if result is none {
    every column in ground.columns {
      every cell in column.cells { cell.rock != :fossil }
    }
  }

  for i, column in ground.columns {
    if column.cells.find_where(cell => cell.rock is :fossil) is some(at) {
      return Place { x: i - margin, y: column.floor + at }
    }
  }

  none
}
