// What has to hold of every site, in the museum and in the field. The field's generator has its own
// rules in src/fairness.stet, and these check it, so the two share no code.
import /src/event { replay }
import /src/puzzle { Puzzle }
import /src/rock { Cell }
import /src/slice { margin }
import ./cells { bed_of, below, face_after, face_of }

// Whether each event of the true history has left its mark, so that none can be left out.
pub fn has_no_needless_event(site: Puzzle) -> Bool {
  real = face_after(site, site.true_order)
  site.true_order.all(left_out => {
    face_after(site, site.true_order.filter(choice => choice != left_out)) != real
  })
}

// Whether pressing 1, 2, 3 and onward wins at any point.
pub fn wins_in_key_order(site: Puzzle) -> Bool {
  real = face_after(site, site.true_order)
  for count in 0..=site.offered.size {
    if face_of(replay(site.offered[..count])) == real { return true }
  }

  false
}

// Whether the fossil is in view, above a bed that was laid after it.
pub fn has_younger_bed_under_fossil(site: Puzzle) -> Bool {
  history = site.true_events()
  cells = face_after(site, site.true_order)
  fossil = cells.find(Cell { rock: :fossil }) else return false
  burial = history.find_where(event => event is :bury(..)) else return false
  younger = history[burial + 1..].filter_map(event => bed_of(event))
  below(cells, fossil).any(cell => cell?.rock is some(rock) and younger.has(rock))
}

// Whether there's one burial, and no two offers have the same title, rock or scar. A clue can then
// only mean one event.
pub fn has_distinct_offers(site: Puzzle) -> Bool {
  offered = site.offered
  beds = offered.filter_map(event => bed_of(event))
  leans = offered.filter_map(event => if event is :slip(fault) { fault.lean } else { none })
  offered.count(event => event is :bury(..)) == 1
    and offered.count(event => event is :intrude(..)) <= 1
    and Set.of(offered.map(event => event.title())).size == offered.size
    and Set.of(beds).size == beds.size
    and Set.of(leans).size == leans.size
}

// Whether all the faults together slip too little to carry the ends of the slice into view.
pub fn keeps_ends_out_of_view(site: Puzzle) -> Bool {
  site.offered.sum(event => if event is :slip(fault) { fault.slip.abs() } else { 0 }) <= margin
}
