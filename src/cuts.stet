// The clues that would mislead, by denying a cut that's in sight or by misdating the dike.
//
// A bed that ends at a scar or a dike may have been cut there, or may have settled against it
// later. The two can look the same, so it takes the cliff's history to tell them apart.
import ./clues { Clue }
import ./contacts { Contact }
import ./dating { came_in_order, is_dike_misdated, is_in_order, misdates_the_dike }
import ./event { Event }
import ./face { neighbors, touch }
import ./rock { Cell }
import ./slice { Slice }

// Whether the fault or the dike came after the rock, and can be seen touching it on any side.
pub spec fn is_cut_in_sight(contact: Contact, ground: Slice, history: [Event]) -> Bool {
  is_in_order(contact, history) and match contact {
    :fault_cuts(lean, rock) => any scarred: Cell, cell: Cell {
      scarred.scar == lean and cell.rock == rock and touch(ground, scarred, cell)
    }
    :dike_cuts(rock) => any dike: Cell, cell: Cell {
      dike.rock is :basalt and cell.rock == rock and touch(ground, dike, cell)
    }
    :laid_on(..) => false
  }
}

// The clues from comparing the two cliffs, but for those that deny such a cut or misdate the dike.
// `past` and `truth` are the histories that built them.
pub fn fair_clues(yours: Slice, real: Slice, past: [Event], truth: [Event]) -> List<Clue> {
  claim every clue: Clue {
    is_unfair = if clue.side is :yours {
      is_cut_in_sight(clue.contact, real, truth) or is_dike_misdated(clue.contact, past)
    } else {
      is_cut_in_sight(clue.contact, yours, past) or is_dike_misdated(clue.contact, truth)
    }

    result.count_of(clue) == if is_unfair { 0 } else { clues.compare(yours, real).count_of(clue) }
  }

  var fair = List<Clue>()
  for clue in clues.compare(yours, real) {
    is_unfair = match clue.side {
      :yours => shows_cut(clue.contact, real, truth) or misdates_the_dike(clue.contact, past)
      :real => shows_cut(clue.contact, yours, past) or misdates_the_dike(clue.contact, truth)
    }

    if not is_unfair { fair.push(clue) }
  }

  fair
}

fn shows_cut(contact: Contact, ground: Slice, history: [Event]) -> Bool {
  claim result == is_cut_in_sight(contact, ground, history)

  came_in_order(contact, history) and match contact {
    :fault_cuts(lean, rock) =>
      neighbors(ground).any(((scarred, cell)) => scarred.scar == lean and cell.rock == rock)
    :dike_cuts(rock) =>
      neighbors(ground).any(((dike, cell)) => dike.rock is :basalt and cell.rock == rock)
    :laid_on(..) => false
  }
}
