// Plays every history of every museum cliff, about two million in all. It checks that no clue needs
// leaving out for lying about ages and that there's never a second fossil, and prints how many
// histories win.
import /src/cliffs { puzzles }
import /src/clues
import /src/event { Event }
import /src/face { mismatches }
import /src/slice { Slice }
import /test/ages { is_borne_out }

// Returns the number of wins among `past` and the histories that go on from it.
fn explore(past: [Event], unused: [Event], ground: Slice, real: Slice) -> Int {
  // Bare granite has no contacts, so this gives a clue for every contact in `ground`.
  for clue in clues.candidates(ground, Slice.new()) {
    if not is_borne_out(clue.contact, past) { panic("after {past}: {clue.sentence()}") }
  }

  fossils = ground.columns.sum(column => column.cells.count(cell => cell.rock is :fossil))
  if fossils > 1 { panic("after {past}, there are {fossils} fossils") }

  var wins = if mismatches(ground, real).is_empty() { 1 } else { 0 }
  for at, event in unused {
    var next = copy ground
    event.happen_to(edit next)
    wins += explore(past + [event], unused[..at] + unused[at + 1..], next, real)
  }

  wins
}

fn main() {
  for puzzle in puzzles {
    wins = explore([], puzzle.offered, Slice.new(), puzzle.real_cliff())
    Console.print("{puzzle.name}: {wins.with_noun("history wins", "histories win")}")
  }
}
