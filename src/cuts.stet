// The cuts of a fault that a clue mustn't deny, though no clue would point them out.
//
// A bed that ends at a scar may have been cut there, or may have settled against it later. The two
// can look the same, so it takes the cliff's history to tell them apart.
import ./clues { Clue, Contact }
import ./dating { is_in_order, is_made }
import ./event { Event }
import ./face { neighbors, touch }
import ./rock { Cell, Lean, Rock }
import ./slice { Slice }

// Whether the fault came after the rock, and its scar can be seen touching that rock on any side.
pub spec fn is_cut_in_sight(contact: Contact, ground: Slice, history: [Event]) -> Bool {
  :fault_cuts(lean, rock) = contact else return false
  is_in_order(contact, history) and any scarred: Cell, cell: Cell {
    scarred.scar == lean and cell.rock == rock and touch(ground, scarred, cell)
  }
}

// The clues from comparing the two cliffs, but for those that deny such a cut. `past` and `truth`
// are the histories that built them.
pub fn fair_clues(yours: Slice, real: Slice, past: [Event], truth: [Event]) -> List<Clue> {
  claim every clue: Clue {
    is_unfair = if clue.side is :yours {
      is_cut_in_sight(clue.contact, real, truth)
    } else {
      is_cut_in_sight(clue.contact, yours, past)
    }

    result.count_of(clue) == if is_unfair { 0 } else { clues.compare(yours, real).count_of(clue) }
  }

  var fair = List<Clue>()
  for clue in clues.compare(yours, real) {
    is_unfair = match clue.side {
      :yours => shows_cut(clue.contact, real, truth)
      :real => shows_cut(clue.contact, yours, past)
    }

    if not is_unfair { fair.push(clue) }
  }

  fair
}

fn shows_cut(contact: Contact, ground: Slice, history: [Event]) -> Bool {
  claim result == is_cut_in_sight(contact, ground, history)

  :fault_cuts(lean, rock) = contact else return false
  slipped_after(history, lean, rock)
    and neighbors(ground).any(((scarred, cell)) => scarred.scar == lean and cell.rock == rock)
}

// Whether a fault with this lean slipped when the rock was already there.
fn slipped_after(history: [Event], lean: Lean, rock: Rock) -> Bool {
  claim result == is_in_order(:fault_cuts(lean, rock), history)

  var is_there = rock is :granite, has_slipped = false
  for at, event in history {
    invariant is_there == is_made(rock, history[..at])

    match event {
      :lay(sediment, _) | :bury(sediment, _, _) => if rock == sediment { is_there = true }
      :intrude(..) => if rock is :basalt { is_there = true }
      :slip(fault) => if is_there and fault.lean == lean { has_slipped = true }
      else => {}
    }
  }

  has_slipped
}
