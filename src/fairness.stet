// What makes a field site fair. The generator only proposes puzzles, and these rules decide.
import ./event { Event }
import ./face { Place }
import ./fossil
import ./puzzle { Puzzle }
import ./rock { Cell, Rock }
import ./slice { Slice, cliff_height, cliff_width, margin }

pub fn is_fair(puzzle: Puzzle) -> Bool {
  history = puzzle.true_events()
  cliff = puzzle.real_cliff()
  fits_the_picture(cliff)
    and shows_fossil_over_younger_bed(cliff, history)
    and history.all(event => shows_mark_of(cliff, event))
    and not has_saw_tooth(cliff)
    and needs_every_event(puzzle)
    and not wins_on_the_way(puzzle, List.filled_by(puzzle.offered.size, choice => Size(choice)))
}

// Whether every column shows some rock, with sky above it.
fn fits_the_picture(cliff: Slice) -> Bool {
  cliff.columns[margin..margin + cliff_width].all(column => 0 < column.top() < cliff_height)
}

// The fossil also has its own bed lying right on it, so it was buried in that rock in any history
// that wins, as the label says.
fn shows_fossil_over_younger_bed(cliff: Slice, history: [Event]) -> Bool {
  place = fossil.find(cliff) else return false
  burial = history.find_where(event => event is :bury(..)) else return false
  cover = cliff.at(place.x, place.y + 1) else return false
  if not place.is_in_view() or cover.scar is not none or history[burial].new_rock() != cover.rock {
    return false
  }

  history[burial + 1..].any(event => event is :lay(rock, _) and is_below(cliff, place, rock))
}

fn is_below(cliff: Slice, place: Place, rock: Rock) -> Bool {
  for y in 0..place.y {
    if cliff.at(place.x, y) == Cell { rock } { return true }
  }

  false
}

// A bed, a dike or a scar with fewer cells than this in view is too easily missed.
const least_cells_seen = 4

// A scar hides its cell's pattern, so that cell doesn't count for a bed or a dike.
fn shows_mark_of(cliff: Slice, event: Event) -> Bool {
  if event is :slip(fault) { return shows_enough(cliff, cell => cell.scar == fault.lean) }
  rock = event.new_rock() else return true
  shows_enough(cliff, cell => cell == Cell { rock })
}

fn shows_enough(cliff: Slice, is_wanted: fn(Cell) -> Bool) -> Bool {
  var count = 0
  for x in 0..cliff_width {
    for y in 0..cliff_height {
      count += Int(cliff.at(x, y) is some(cell) and is_wanted(cell))
    }
  }

  count >= least_cells_seen
}

const widest_tooth = 3

// A tooth is a short break in a row of like cells, where a bed, a scar or the ground's surface goes
// up and comes straight down again, or the other way round. Even a lone one is refused.
fn has_saw_tooth(cliff: Slice) -> Bool {
  for y in 0..cliff_height {
    row = List.filled_by(cliff_width, x => cliff.at(x, y))
    for x, side in row {
      ahead = row[x + 1..].first_items(widest_tooth + 1)
      width = ahead.find_where(cell => has_same_pattern(cell, side)) else continue

      // A fault or a dike that crosses the rock isn't a tooth.
      is_crossing = side is not none
        and ahead[..width].any(cell => cell?.scar is not none or cell?.rock == :basalt)
      is_just_fossil = ahead[..width].all(cell => cell?.rock == :fossil)
      if width > 0 and not is_crossing and not is_just_fossil { return true }
    }
  }

  false
}

fn has_same_pattern(a: Cell?, b: Cell?) -> Bool {
  if a?.scar is some(lean) { b?.scar == lean } else { a == b }
}

fn needs_every_event(puzzle: Puzzle) -> Bool {
  for left_out in puzzle.true_order {
    rest = puzzle.true_order.filter(choice => choice != left_out)
    if wins_on_the_way(puzzle, rest) { return false }
  }

  true
}

// Whether pressing these events' keys would earn a tick at any point.
fn wins_on_the_way(puzzle: Puzzle, order: [Size]) -> Bool {
  for count in 0..order.size + 1 {
    if puzzle.is_won_by(order[..count]) { return true }
  }

  false
}
