// What the mismatches say about which layers cut across which. A clue comes only from what can be
// seen in the two cliffs, and never from the true history, since other histories may win too.
import ./contacts { Contact, Contacts, is_evidence, is_seen_in }
import ./face { Place }
import ./slice { Slice }

pub type Side = yours | real

// A contact that's seen on one side, at these places, and nowhere on the other.
pub data Clue { side: Side, contact: Contact, places: List<Place> }

spec fn is_only_in(ground: Slice, other: Slice, contact: Contact) -> Bool {
  not is_seen_in(other, contact) and any place: Place { is_evidence(ground, contact, place) }
}

fn only_in(side: Side, seen: Contacts, other: Contacts) -> List<Clue> {
  claim every clue in result {
    clue.side == side and seen.sure.get(clue.contact) == clue.places and not other.has(clue.contact)
  }

  claim every contact: Contact {
    result.count(clue => clue.contact == contact)
      == Int(seen.sure.has(contact) and not other.has(contact))
  }

  var clues = List<Clue>()
  for contact, places in seen.sure {
    if not other.has(contact) { clues.push(Clue { side, contact, places }) }
  }

  clues
}

// Cuts tell the most, except through granite, which everything is younger than.
table rank(contact: Contact) -> Int {
  :fault_cuts(_, :granite) or :dike_cuts(:granite) => 2
  :laid_on(..) => 1
  else         => 0
}

// The most telling clues come first. Among equals, the player's own mistakes come before what she
// has yet to build.
pub fn compare(yours: Slice, real: Slice) -> List<Clue> {
  // Both halves of a clue are true: what one cliff shows, and what the other doesn't.
  claim every clue in result { is_seen_in(yours, clue.contact) == (clue.side is :yours) }
  claim every clue in result { is_seen_in(real, clue.contact) == (clue.side is :real) }

  // A clue has evidence in the cliff that it names, and marks all of that and nothing else.
  claim every clue in result {
    ground = if clue.side is :yours { yours } else { real }
    clue.places.size > 0 and every place: Place {
      clue.places.has(place) == is_evidence(ground, clue.contact, place)
    }
  }

  // No clue is left out, or given twice.
  claim every contact: Contact {
    if is_only_in(yours, real, contact) or is_only_in(real, yours, contact) {
      result.count(clue => clue.contact == contact) == 1
    }
  }

  in_yours = contacts.find(yours)
  in_real = contacts.find(real)
  clues = only_in(:yours, in_yours, in_real) + only_in(:real, in_real, in_yours)
  prove every clue in clues {
    (if clue.side is :yours { in_yours } else { in_real }).sure.get(clue.contact) == clue.places
  }

  clues.sorted_by(clue => rank(clue.contact))
}

pub fn Clue.sentence(self) -> Text {
  (sight, younger) = match @contact {
    :fault_cuts(lean, rock) =>
      ("the {lean.mark} fault cutting across the {rock.layer_name()}", "fault")
    :dike_cuts(rock) => ("the dike cutting through the {rock.name}", "dike")
    :laid_on(upper, lower) => ("{upper.name} laid right on the {lower.layer_name()}", upper.name)
  }

  match @side {
    :real => "The real cliff shows {sight}, so the {younger} came later. Yours doesn't show that."
    :yours => "Your cliff shows {sight}. The real one doesn't show that."
  }
}
