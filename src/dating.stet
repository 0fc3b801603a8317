// Whether a contact tells the truth about which came later. One that dates the dike may not, so
// it's checked against the history. Every other is proved to, by `contact_is_in_order`.
import ./contacts { Contact, is_seen_in }
import ./event { Event, is_built_by, is_outcome }
import ./rock { Cell, Rock }
import ./slice { Column, Fault, Slice }

spec fn makes(event: Event, rock: Rock) -> Bool {
  match event {
    :lay(sediment, _) | :bury(sediment, _, _) => rock == sediment
    :intrude(..) => rock is :basalt
    else => false
  }
}

spec fn is_made(rock: Rock, events: [Event]) -> Bool {
  rock is :granite or any event in events { makes(event, rock) }
}

// Whether what the contact calls younger happened when the older rock had already been made.
pub spec fn is_in_order(contact: Contact, events: [Event]) -> Bool {
  latest = events.last() else return false
  earlier = events[..events.size - 1]
  is_in_order(contact, earlier) or match contact {
    :fault_cuts(lean, rock) =>
      latest is :slip(fault) and fault.lean == lean and is_made(rock, earlier)
    :dike_cuts(rock) => makes(latest, :basalt) and is_made(rock, earlier)
    :laid_on(upper, lower) => makes(latest, upper) and is_made(lower, earlier)
  }
}

pub fn came_in_order(contact: Contact, history: [Event]) -> Bool {
  claim result == is_in_order(contact, history)

  older = older_rock(contact)
  var is_there = older is :granite, came_later = false
  for at, event in history {
    invariant is_there == is_made(older, history[..at])

    is_younger = match contact {
      :fault_cuts(lean, _) => event is :slip(fault) and fault.lean == lean
      :dike_cuts(_) => event.new_rock() == :basalt
      :laid_on(upper, _) => event.new_rock() == upper
    }

    if is_there and is_younger { came_later = true }
    if event.new_rock() == older { is_there = true }
  }

  came_later
}

fn older_rock(contact: Contact) -> Rock {
  match contact {
    :fault_cuts(_, rock) | :dike_cuts(rock) | :laid_on(_, rock) => rock
  }
}

// These contacts can mislead in some histories, as when a dike stops short under an older bed.
pub spec fn dates_the_dike(contact: Contact) -> Bool {
  contact is :dike_cuts(_) | :fault_cuts(_, :basalt) | :laid_on(_, :basalt)
}

pub spec fn is_dike_misdated(contact: Contact, history: [Event]) -> Bool {
  dates_the_dike(contact) and not is_in_order(contact, history)
}

pub fn misdates_the_dike(contact: Contact, history: [Event]) -> Bool {
  claim result == is_dike_misdated(contact, history)

  (contact is :dike_cuts(_) or older_rock(contact) is :basalt)
    and not came_in_order(contact, history)
}

// The rest of this file is the proof for the other contacts, and never runs.

// Whether the history accounts for this cell, and for its scar.
spec fn explains_cell(events: [Event], cell: Cell) -> Bool {
  cell.rock is :fossil
    or (is_made(cell.rock, events)
      and if cell.scar is some(lean) {
        is_in_order(:fault_cuts(lean, cell.rock), events)
      } else {
        true
      })
}

// Whether the history accounts for this cell's lying right on that rock.
spec fn explains_pair(events: [Event], cell: Cell, lower: Rock) -> Bool {
  if cell.rock is :fossil or lower is :fossil | :basalt { return true }
  if cell.scar is some(lean) { return is_in_order(:fault_cuts(lean, lower), events) }
  cell.rock == lower or is_in_order(:laid_on(cell.rock, lower), events)
}

spec fn explains(events: [Event], cells: [Cell]) -> Bool {
  (every cell in cells { explains_cell(events, cell) })
    and every at in 1..cells.size { explains_pair(events, cells[at], cells[at - 1].rock) }
}

proof fn parts_are_explained(events: [Event], column: Column, y: Int) {
  require explains(events, column.cells)
  claim explains(events, slice.below(column, y)) and explains(events, slice.above(column, y))
}

proof fn outcome_is_explained(events: [Event], event: Event, before: Slice, after: Slice, i: Int) {
  require is_outcome(event, before, after), 0 <= i < after.columns.size
  require every column in before.columns { explains(events, column.cells) }
  claim explains(events + [event], after.columns[i].cells)

  // A fault makes just one new contact in a column, where the sheet lands on what stayed.
  if event is :slip(fault) {
    from = slice.source(fault, i)
    parts_are_explained(events, before.columns[i], slice.plane(fault, i))
    parts_are_explained(events, before.columns[from], slice.plane(fault, from))
  }
}

proof fn ground_is_explained(events: [Event], ground: Slice) {
  require is_built_by(events, ground)
  decreases events.size
  claim every i in 0..ground.columns.size { explains(events, ground.columns[i].cells) }

  if events.last() is some(latest) {
    earlier = events[..events.size - 1]
    prove every before: Slice {
      if is_built_by(earlier, before) and is_outcome(latest, before, ground) {
        every i in 0..ground.columns.size { explains(events, ground.columns[i].cells) }
      }
    } by {
      ground_is_explained(earlier, before)
      prove every i in 0..ground.columns.size { explains(events, ground.columns[i].cells) } by {
        outcome_is_explained(earlier, latest, before, ground, i)
      }
    }
  }
}

pub proof fn contact_is_in_order(contact: Contact, events: [Event], ground: Slice) {
  require is_built_by(events, ground), is_seen_in(ground, contact)
  claim dates_the_dike(contact) or is_in_order(contact, events)

  ground_is_explained(events, ground)
}
