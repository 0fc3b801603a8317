// Checks that the museum never needs a clue left out for misdating the dike, in any history that
// has one. That no such clue is ever given is proved, in clues.find. slow/every_history.stet checks
// this too, with no shortcuts.
import cores
import /src/cliffs { puzzles }
import /src/clues
import /src/event { Event, replay }
import /src/slice { Slice }
import ./ages { is_borne_out }

const bare_granite = Slice.new()

fn has_dike(events: [Event]) -> Bool { events.any(event => event is :intrude(..)) }

// Checks `past`, which built `ground`, and the histories that go on from it.
fn explore(past: [Event], unused: [Event], ground: Slice) {
  if has_dike(past) {
    // Bare granite has no contacts, so this gives every clue that `ground` could give.
    for clue in clues.candidates(ground, bare_granite) {
      if not is_borne_out(clue.contact, past) { panic("after {past}: {clue.sentence()}") }
    }
  }

  for at, event in unused {
    var next = copy ground
    event.happen_to(edit next)

    // If erosion took nothing, the histories that leave it out build the same cliffs.
    if event is :erode(_) and next == ground { continue }
    explore(past + [event], unused[..at] + unused[at + 1..], next)
  }
}

fn main() {
  var openings = List<(Event, List<Event>)>()
  for puzzle in puzzles {
    offered = puzzle.offered
    if not has_dike(offered) { continue }
    for at, first in offered { openings.push((first, offered[..at] + offered[at + 1..])) }
  }

  _ = cores.map(openings, ((first, unused)) => explore([first], unused, replay([first])))
}
