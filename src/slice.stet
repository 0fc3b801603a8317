// A vertical slice through the ground, and the things that can happen to it.
//
// A place is (x, y), counted in cells from the bottom left of the visible cliff, with y upward. The
// slice goes on out of sight at both sides and below, so that there's rock to be moved into view.
import ./rock { Cell, Lean, Rock, Sediment }

pub const cliff_width = 38
pub const cliff_height = 14
pub const margin = 24
const slice_width = cliff_width + 2 * margin
const granite_depth = 64
const first_ground = 2

pub type Across = Int where 0 <= it < cliff_width
pub type Rows = Int where 0 <= it <= cliff_height

// Erosion and magma can reach well above the visible cliff.
pub const sky_height = 2 * cliff_height
pub type Height = Int where 0 <= it <= sky_height

// A stack of cells, lowest first, which starts at the height `floor`. It can't have a gap in it.
pub data Column { floor: Int, cells: List<Cell> }

// The height of the first empty cell.
pub fn Column.top(self) -> Int { @floor + @cells.size }

pub fn Column.at(self, y: Int) -> Cell? { @cells.get(y - @floor) }

// How many of its cells are below this height.
fn Column.count_below(self, y: Int) -> Size { (y - @floor).clamp(0, @cells.size) }

// The cells below this height, and the rest.
pub spec fn below(column: Column, y: Int) -> [Cell] {
  column.cells[..min(max(y - column.floor, 0), column.cells.size)]
}

pub spec fn above(column: Column, y: Int) -> [Cell] { column.cells[below(column, y).size..] }

pub type Slice { pub readonly columns: List<Column> } where columns.size == slice_width

pub spec fn is_bare(ground: Slice) -> Bool {
  every column in ground.columns {
    column.floor == -granite_depth
      and top_of(column) == first_ground
      and every cell in column.cells { cell == Cell { rock: :granite } }
  }
}

// Bare, level granite.
pub fn Slice.new() -> Slice {
  claim is_bare(result)
  claim fossil_count(result) == 0

  cells = List.filled(granite_depth + first_ground, Cell { rock: :granite })
  Slice { columns: List.filled(slice_width, Column { floor: -granite_depth, cells }) }
}

pub fn Slice.at(self, x: Int, y: Int) -> Cell? {
  claim (result is not none)
    == (@columns.get(x + margin) is some(stack) and stack.floor <= y < top_of(stack))
  claim if result is some(cell) { cell == above(@columns[x + margin], y)[0] }

  column = try @columns.get(x + margin)
  column.at(y)
}

pub spec fn count_in(cells: [Cell], rock: Rock) -> Int { cells.count(cell => cell.rock == rock) }

// How many cells of this rock there are, in sight or out of it.
pub spec fn amount(columns: [Column], rock: Rock) -> Int {
  columns.sum(column => count_in(column.cells, rock))
}

pub spec fn fossil_count(ground: Slice) -> Int { amount(ground.columns, :fossil) }

pub spec fn top_of(column: Column) -> Int { column.floor + column.cells.size }

pub spec fn is_lowest_ground(ground: Slice, y: Int) -> Bool {
  (every i in margin..margin + cliff_width { top_of(ground.columns[i]) >= y })
    and (any i in margin..margin + cliff_width { top_of(ground.columns[i]) == y })
}

fn Slice.lowest_ground(self) -> Int {
  claim is_lowest_ground(self, result)

  var lowest = @columns[margin].top()
  for x in 1..cliff_width { lowest = min(lowest, @columns[x + margin].top()) }
  lowest
}

// Whether `after` is `before` with nothing but unscarred sediment added on top. Where there's a
// shell, the first new cell is the fossil.
pub spec fn is_covered(before: Column, after: Column, rock: Rock, has_shell: Bool) -> Bool {
  after.floor == before.floor
    and after.cells.size >= before.cells.size
    and (every i in 0..before.cells.size { after.cells[i] == before.cells[i] })
    and (every i in before.cells.size..after.cells.size {
      after.cells[i]
        == Cell { rock: if has_shell and i == before.cells.size { :fossil } else { rock } }
    })
}

pub spec fn is_laid(
  before: Slice,
  after: Slice,
  rock: Rock,
  depth: Rows,
  shell_at: Across?,
) -> Bool {
  (every i in 0..slice_width {
    is_covered(before.columns[i], after.columns[i], rock, shell_at is some(x) and x + margin == i)
  })
    and any lowest: Int {
      is_lowest_ground(before, lowest) and every i in 0..slice_width {
        top_of(after.columns[i]) == max(top_of(before.columns[i]), lowest + depth)
      }
    }
}

fn Column.fill_to(edit self, level: Int, rock: Sediment, has_shell: Bool) {
  claim is_covered(old self, self, rock, has_shell)
  claim top_of(self) == max(top_of(old self), level)
  claim count_in(@cells, :fossil) <= count_in(old @cells, :fossil) + Int(has_shell)

  if has_shell and @top() < level { @cells.push(Cell { rock: :fossil }) }
  @cells.grow_by(level - @top(), Cell { rock })
}

// Fills the low ground with a level bed, which is `depth` deep over the lowest ground in view. A
// shell that lies on the ground at `shell_at` becomes the fossil, if the bed reaches it.
pub fn Slice.lay(edit self, rock: Sediment, depth: Rows, shell_at: Across? = none) {
  claim is_laid(old self, self, rock, depth, shell_at)
  claim fossil_count(self) <= fossil_count(old self) + Int(shell_at is not none)

  level = @lowest_ground() + depth
  for i in 0..slice_width {
    invariant fossil_count(self)
      <= fossil_count(old self) + Int(shell_at is some(x) and x + margin < i)

    @columns[i].fill_to(level, rock, has_shell: shell_at is some(x) and x + margin == i)
  }
}

// The ground that erosion leaves: level at `height`, or rising on both sides from a river there.
pub data Surface { height: Height, river_at: Across? = none }

const columns_per_row_of_bank = 3

// The height that erosion cuts down to, in this column of the slice.
pub spec fn cut_height(surface: Surface, i: Int) -> Int {
  from_river = if surface.river_at is some(x) { max(i - margin - x, x + margin - i) } else { 0 }
  surface.height + from_river / columns_per_row_of_bank
}

pub spec fn is_eroded(before: Slice, after: Slice, surface: Surface) -> Bool {
  every i in 0..slice_width {
    after.columns[i].floor == before.columns[i].floor
      and after.columns[i].cells == below(before.columns[i], cut_height(surface, i))
  }
}

fn Surface.height_at(self, x: Int) -> Int {
  river = @river_at else return @height
  @height + (x - river).abs() / columns_per_row_of_bank
}

// Removes all that stands above the surface.
pub fn Slice.erode(edit self, surface: Surface) {
  claim is_eroded(old self, self, surface)
  claim every rock: Rock { amount(@columns, rock) <= amount(old @columns, rock) }

  for i in 0..slice_width {
    edit column = @columns[i]
    column.cells.truncate(column.count_below(surface.height_at(i - margin)))
  }
}

pub type Rise = Int where -cliff_height <= it <= cliff_height

// Divides, and rounds to the nearest whole number.
fn rounded(amount: Int, divisor: Int) -> Int { (2 * amount + divisor).floor_div(2 * divisor) }

// Whether each column has moved whole, to within half a row of the slope.
pub spec fn is_tilted(before: Slice, after: Slice, rise: Rise) -> Bool {
  every i in 0..slice_width {
    lift = after.columns[i].floor - before.columns[i].floor
    error = lift * cliff_width - (i - margin - cliff_width / 2) * rise
    after.columns[i].cells == before.columns[i].cells and -cliff_width < 2 * error <= cliff_width
  }
}

// Tips the beds about the middle of the cliff, so that they climb `rise` rows from left to right.
pub fn Slice.tilt(edit self, rise: Rise) {
  claim is_tilted(old self, self, rise)

  for i in 0..slice_width {
    @columns[i].floor += rounded((i - margin - cliff_width / 2) * rise, cliff_width)
  }
}

const fold_reach = 15

// Whether each column has moved whole: by `rise` at the center, no further than that on its flanks,
// and not at all beyond them.
pub spec fn is_folded(before: Slice, after: Slice, center: Across, rise: Rise) -> Bool {
  every i in 0..slice_width {
    lift = after.columns[i].floor - before.columns[i].floor
    offset = i - margin - center
    after.columns[i].cells == before.columns[i].cells
      and min(rise, 0) <= lift <= max(rise, 0)
      and (offset != 0 or lift == rise)
      and (-fold_reach < offset < fold_reach or lift == 0)
  }
}

// Bends the beds into an arch, or into a trough if `rise` is negative.
pub fn Slice.fold(edit self, center: Across, rise: Rise) {
  claim is_folded(old self, self, center, rise)

  for i in 0..slice_width {
    // This is the smoothstep curve, which is level at the center and at both ends.
    nearness = max(fold_reach - (i - margin - center).abs(), 0)
    curve = nearness * nearness * (3 * fold_reach - 2 * nearness)
    @columns[i].floor += rounded(rise * curve, fold_reach * fold_reach * fold_reach)
  }
}

pub const dike_width = 2

// Whether the cells below this height have become unscarred basalt, and nothing else has changed.
pub spec fn is_melted(before: Column, after: Column, height: Height) -> Bool {
  after.floor == before.floor
    and after.cells.size == before.cells.size
    and every at, cell in before.cells {
      after.cells[at] == if before.floor + at < height { Cell { rock: :basalt } } else { cell }
    }
}

pub spec fn is_intruded(before: Slice, after: Slice, left: Across, height: Height) -> Bool {
  every i in 0..slice_width {
    if left <= i - margin < left + dike_width {
      is_melted(before.columns[i], after.columns[i], height)
    } else {
      after.columns[i] == before.columns[i]
    }
  }
}

fn Column.melt_to(edit self, height: Height) {
  claim is_melted(old self, self, height)
  claim count_in(@cells, :fossil) <= count_in(old @cells, :fossil)

  for at in 0..@count_below(height) { @cells[at] = Cell { rock: :basalt } }
}

// Magma rises from below, and melts its way through the rock that's there as far as `height`.
pub fn Slice.intrude(edit self, left: Across, height: Height) {
  claim is_intruded(old self, self, left, height)
  claim fossil_count(self) <= fossil_count(old self)

  for i in left + margin..left + margin + dike_width { @columns[i].melt_to(height) }
}

pub type Run = Int where 1 <= it <= 3
pub type Slip = Int where -12 <= it <= 12

// A plane that meets the bottom of the cliff at `foot`, and climbs a row in every `run` columns.
// The rock above it slides `slip` columns up the slope, as in a thrust, or down it if that's
// negative.
pub data Fault { foot: Across, lean: Lean, run: Run, slip: Slip }

// The height of the plane in this column of the slice.
pub spec fn plane(fault: Fault, i: Int) -> Int {
  right_of_foot = i - margin - fault.foot
  (if fault.lean is :right { right_of_foot } else { -right_of_foot }).floor_div(fault.run)
}

// The column whose upper part slides onto this one.
pub spec fn source(fault: Fault, i: Int) -> Int {
  (if fault.lean is :right { i - fault.slip } else { i + fault.slip }).floor_mod(slice_width)
}

// Only the lowest cell of a sheet is scarred, and never the fossil.
pub spec fn scarred(sheet: [Cell], lean: Lean) -> [Cell] {
  if sheet.is_empty() or sheet[0].rock is :fossil { return sheet }
  sheet.with_item_at(0, Cell { rock: sheet[0].rock, scar: lean })
}

// The cells that slide off this column.
pub spec fn sheet_from(ground: Slice, fault: Fault, i: Int) -> [Cell] {
  column = ground.columns.get(i) else return []
  scarred(above(column, plane(fault, i)), fault.lean)
}

pub spec fn is_slipped(before: Slice, after: Slice, fault: Fault) -> Bool {
  every i in 0..slice_width {
    after.columns[i].floor == before.columns[i].floor
      and after.columns[i].cells
        == below(before.columns[i], plane(fault, i)) + sheet_from(before, fault, source(fault, i))
  }
}

fn Fault.height_at(self, x: Int) -> Int {
  claim result == plane(self, x + margin)

  ((x - @foot) * @lean.sign).floor_div(@run)
}

// Takes off the cells above a fault at this height, and scars the one that slides along it.
fn Column.lift_off(edit self, height: Int, lean: Lean) -> List<Cell> {
  claim @cells == below(old self, height) and result == scarred(above(old self, height), lean)
  claim every rock: Rock {
    count_in(@cells, rock) + count_in(result, rock) == count_in(old @cells, rock)
  }

  var sheet = @cells.split_off(@count_below(height))
  if sheet.size > 0 and sheet[0].rock != :fossil { sheet[0].scar = lean }
  sheet
}

// Each column's upper part moves sideways, and settles on what's left of the column that it comes
// to, so a thrust that breaks the surface rides out over the ground. What leaves one end of the
// slice comes in at the other, far out of sight.
pub fn Slice.slip(edit self, fault: Fault) {
  claim is_slipped(old self, self, fault)
  claim every rock: Rock { amount(@columns, rock) == amount(old @columns, rock) }

  // No cell below the plane moves, or gets a scar.
  claim every i, was in old @columns {
    every at, cell in was.cells {
      if was.floor + at < plane(fault, i) { @columns[i].cells.get(at) == cell }
    }
  }

  var sheets = List<List<Cell>>()
  for i in 0..slice_width {
    invariant sheets.size == i
    invariant every j in i..slice_width { @columns[j] == (old @columns)[j] }
    invariant every j in 0..i { sheets[j] == sheet_from(old self, fault, j) }
    invariant every j in 0..i {
      @columns[j].floor == (old @columns)[j].floor
        and @columns[j].cells == below((old @columns)[j], plane(fault, j))
    }

    invariant every rock: Rock {
      amount(@columns, rock) + sheets.sum(sheet => count_in(sheet, rock))
        == amount(old @columns, rock)
    }

    sheets.push(@columns[i].lift_off(fault.height_at(i - margin), fault.lean))
  }

  first = (-fault.slip * fault.lean.sign).floor_mod(slice_width)
  moved = sheets[first..] + sheets[..first]
  prove every j in 0..slice_width { moved[j] == sheets[source(fault, j)] }
  spec stumps = @columns
  for i, sheet in moved {
    invariant every j in i..slice_width { @columns[j] == stumps[j] }
    invariant every j in 0..i {
      @columns[j].floor == stumps[j].floor and @columns[j].cells == stumps[j].cells + moved[j]
    }

    invariant every rock: Rock {
      amount(@columns, rock) + moved[i..].sum(each => count_in(each, rock))
        == amount(old @columns, rock)
    }

    @columns[i].cells.extend(sheet)
  }
}
