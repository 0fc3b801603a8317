// A vertical slice through the ground, and the things that can happen to it.
//
// A place is (x, y), counted in cells from the bottom left of the visible cliff, with y upward. The
// slice goes on out of sight at both sides and below, so that there's rock to be moved into view.
import ./rock { Cell, Rock, Sediment }

pub const cliff_width = 38
pub const cliff_height = 14
pub const margin = 24
const slice_width = cliff_width + 2 * margin
const granite_depth = 64
const first_ground = 2

pub type Across = Int where 0 <= it < cliff_width
pub type Rows = Int where 0 <= it <= cliff_height

// A stack of cells, lowest first, which starts at the height `floor`. It can't have a gap in it.
pub data Column { floor: Int, cells: List<Cell> }

// The height of the first empty cell.
pub fn Column.top(self) -> Int { @floor + @cells.size }

pub fn Column.at(self, y: Int) -> Cell? { @cells.get(y - @floor) }

// How many of its cells are below this height.
fn Column.count_below(self, y: Int) -> Size { (y - @floor).clamp(0, @cells.size) }

pub type Slice { pub readonly columns: List<Column> } where columns.size == slice_width

// Bare, level granite.
pub fn Slice.new() -> Slice {
  cells = List.filled(granite_depth + first_ground, Cell { rock: :granite })
  Slice { columns: List.filled(slice_width, Column { floor: -granite_depth, cells }) }
}

pub fn Slice.at(self, x: Int, y: Int) -> Cell? {
  column = try @columns.get(x + margin)
  column.at(y)
}

fn Slice.lowest_ground(self) -> Int {
  var lowest = @columns[margin].top()
  for x in 1..cliff_width { lowest = min(lowest, @columns[x + margin].top()) }
  lowest
}

// Whether `after` is `before` with nothing but this sediment, or the fossil, added on top.
pub spec fn is_covered(before: Column, after: Column, rock: Rock) -> Bool {
  after.floor == before.floor
    and after.cells.size >= before.cells.size
    and (every i in 0..before.cells.size { after.cells[i] == before.cells[i] })
    and (every i in before.cells.size..after.cells.size {
      after.cells[i].rock == rock or after.cells[i].rock is :fossil
    })
}

fn Column.fill_to(edit self, level: Int, rock: Rock, has_shell: Bool) {
  claim is_covered(old self, self, rock)
  claim @top() == max((old self).top(), level)

  if has_shell and @top() < level { @cells.push(Cell { rock: :fossil }) }
  @cells.grow_by(level - @top(), Cell { rock })
}

// Fills the low ground with a level bed, which is `depth` deep over the lowest ground in view. A
// shell that lies on the ground at `shell_at` becomes the fossil, if the bed reaches it.
pub fn Slice.lay(edit self, rock: Sediment, depth: Rows, shell_at: Across? = none) {
  claim every i in 0..slice_width { is_covered((old @columns)[i], @columns[i], rock) }
  claim every i in 0..slice_width {
    @columns[i].top() == max((old @columns)[i].top(), (old self).lowest_ground() + depth)
  }

  level = @lowest_ground() + depth
  for i in 0..slice_width {
    @columns[i].fill_to(level, rock, has_shell: shell_at is some(x) and x + margin == i)
  }
}

// The ground that erosion leaves: level at `height`, or rising on both sides from a river there.
pub data Surface { height: Int, river_at: Across? = none }

const columns_per_row_of_bank = 3

fn Surface.height_at(self, x: Int) -> Int {
  river = @river_at else return @height
  @height + (x - river).abs() / columns_per_row_of_bank
}

// Removes all that stands above the surface.
pub fn Slice.erode(edit self, surface: Surface) {
  for i in 0..slice_width {
    edit column = @columns[i]
    column.cells.truncate(column.count_below(surface.height_at(i - margin)))
  }
}
