// The reasons for leaving a clue out. A clue says that one cliff shows a contact, and that the
// other doesn't. It would mislead in any of these three cases.
//
// 1. The other cliff looks cut: one of its rows has the rock on both sides of the dike. That's too
//    little for a clue to point out, as the bed may have settled there, but too much to deny.
// 2. The other cliff has the cut in sight: its fault or dike came after the rock, and touches it. A
//    bed that settled against either can look the same, so this goes by that cliff's history.
// 3. The clue misdates the dike, by the history of the cliff that shows it (see dating.stet).
//
// Both 1 and 2 stop a clue from denying a dike's cut, and neither covers the other. A bed that
// settled around the dike's tip is only in 1, and one that goes on a row higher is only in 2.
import ./contacts { Contact, is_seen_in, lies_across_dike }
import ./dating { came_in_order, is_dike_misdated, is_in_order, misdates_the_dike }
import ./event { Cliff }
import ./face { neighbors, touch }
import ./rock { Cell }

pub spec fn is_misleading(contact: Contact, shown_in: Cliff, other: Cliff) -> Bool {
  opaque
  (contact is :dike_cuts(_) and is_seen_in(other.ground, contact))
    or is_cut_in_sight(contact, other)
    or is_dike_misdated(contact, shown_in.history)
}

pub fn would_mislead(contact: Contact, shown_in: Cliff, other: Cliff) -> Bool {
  claim result == is_misleading(contact, shown_in, other)

  (contact is :dike_cuts(rock) and lies_across_dike(other.ground, rock))
    or shows_cut(contact, other)
    or misdates_the_dike(contact, shown_in.history)
}

// Whether the fault or the dike came after the rock, and can be seen touching it on any side.
pub spec fn is_cut_in_sight(contact: Contact, cliff: Cliff) -> Bool {
  is_in_order(contact, cliff.history) and match contact {
    :fault_cuts(lean, rock) => any scarred: Cell, cell: Cell {
      scarred.scar == lean and cell.rock == rock and touch(cliff.ground, scarred, cell)
    }
    :dike_cuts(rock) => any dike: Cell, cell: Cell {
      dike.rock is :basalt and cell.rock == rock and touch(cliff.ground, dike, cell)
    }
    :laid_on(..) => false
  }
}

fn shows_cut(contact: Contact, cliff: Cliff) -> Bool {
  claim result == is_cut_in_sight(contact, cliff)

  came_in_order(contact, cliff.history) and match contact {
    :fault_cuts(lean, rock) =>
      neighbors(cliff.ground).any(((scarred, cell)) => scarred.scar == lean and cell.rock == rock)
    :dike_cuts(rock) =>
      neighbors(cliff.ground).any(((dike, cell)) => dike.rock is :basalt and cell.rock == rock)
    :laid_on(..) => false
  }
}
