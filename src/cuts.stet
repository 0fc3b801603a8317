// The cuts of a fault that a clue mustn't deny, though no clue would point them out.
//
// A bed that ends at a scar may have been cut there, or may have settled against it later. The two
// can look the same, so it takes the cliff's history to tell them apart.
import ./clues { Contact }
import ./dating { is_in_order }
import ./event { Event }
import ./face { touch }
import ./rock { Cell }
import ./slice { Slice }

// Whether the fault came after the rock, and its scar can be seen touching that rock on any side.
pub spec fn is_cut_in_sight(contact: Contact, ground: Slice, history: [Event]) -> Bool {
  :fault_cuts(lean, rock) = contact else return false
  is_in_order(contact, history) and any scarred: Cell, cell: Cell {
    scarred.scar == lean and cell.rock == rock and touch(ground, scarred, cell)
  }
}
