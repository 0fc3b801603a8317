// The clues that c and m give, about which layers cut across which.
//
// What a clue says comes from the two pictures alone, since other histories may win too: it's a
// contact that one shows and the other doesn't. But a clue is left out if it would mislead, and
// that can depend on the cliffs' histories. omissions.stet has all the reasons. If no clue is left,
// c and m give what's in advice.stet.
import ./contacts { Contact, Contacts, is_evidence, is_seen_in }
import ./dating { dates_the_dike, is_in_order }
import ./event { Cliff, is_built_by }
import ./face { Place }
import ./omissions { is_cut_in_sight, is_misleading, would_mislead }
import ./slice { Slice }

// The reference is the cliff that hers is compared with. The screen calls it the real cliff, and
// it's either the finished one or the peek.
pub type Side = yours | reference

// A contact that's seen on one side, at these places, and nowhere on the other.
pub data Clue { side: Side, contact: Contact, places: List<Place> }

pub fn Clue.sentence(self) -> Text {
  (sight, younger) = match @contact {
    :fault_cuts(lean, rock) =>
      ("the {lean.mark} fault cutting across the {rock.layer_name()}", "fault")
    :dike_cuts(rock) => ("the dike cutting through the {rock.name}", "dike")
    :laid_on(upper, lower) => ("{upper.name} laid right on the {lower.layer_name()}", upper.name)
  }

  match @side {
    :reference =>
      "The real cliff shows {sight}, so the {younger} came later. Yours doesn't show that."
    :yours => "Your cliff shows {sight}. The real one doesn't show that."
  }
}

// The clues to give, in order.
pub fn find(yours: Cliff, reference: Cliff) -> List<Clue> {
  proved require is_built_by(yours.history, yours.ground)
  proved require is_built_by(reference.history, reference.ground)

  // Both halves of a clue are true: what one cliff shows, and what the other doesn't.
  claim every clue in result {
    is_seen_in(yours.ground, clue.contact) == (clue.side is :yours)
  }

  claim every clue in result {
    is_seen_in(reference.ground, clue.contact) == (clue.side is :reference)
  }

  // What a clue says came later did come later, in the history that made its cliff.
  claim every clue in result {
    is_in_order(clue.contact, if clue.side is :yours { yours.history } else { reference.history })
  }

  // No clue denies a cut that a fault or a dike really made, and that can be seen.
  claim every clue in result {
    if clue.side is :yours {
      not is_cut_in_sight(clue.contact, reference)
    } else {
      not is_cut_in_sight(clue.contact, yours)
    }
  }

  // No other is left out.
  claim result == without_misleading(candidates(yours.ground, reference.ground), yours, reference)

  given = without_misleading(candidates(yours.ground, reference.ground), yours, reference)

  // Each clue's contact is seen in one cliff, and so is true of that cliff's history.
  prove every clue in given {
    history = if clue.side is :yours { yours.history } else { reference.history }
    dates_the_dike(clue.contact) or is_in_order(clue.contact, history)
  } by {
    if clue.side is :yours {
      dating.contact_is_in_order(clue.contact, yours.history, yours.ground)
    } else {
      // The other cliff was built by a history too.
      dating.contact_is_in_order(clue.contact, reference.history, reference.ground)
    }
  }

  given
}

fn without_misleading(found: [Clue], yours: Cliff, reference: Cliff) -> List<Clue> {
  claim every clue: Clue {
    is_left_out = if clue.side is :yours {
      is_misleading(clue.contact, yours, reference)
    } else {
      is_misleading(clue.contact, reference, yours)
    }

    result.count_of(clue) == if is_left_out { 0 } else { found.count_of(clue) }
  }

  found.filter(clue => match clue.side {
    :yours => not would_mislead(clue.contact, yours, reference)
    :reference => not would_mislead(clue.contact, reference, yours)
  })
}

spec fn is_only_in(ground: Slice, other: Slice, contact: Contact) -> Bool {
  not is_seen_in(other, contact) and any place: Place { is_evidence(ground, contact, place) }
}

spec fn marks_its_evidence(clue: Clue, ground: Slice) -> Bool {
  clue.places.size > 0 and every place: Place {
    clue.places.has(place) == is_evidence(ground, clue.contact, place)
  }
}

// A clue for each contact that's sure in just one cliff. The most telling come first. Among equals,
// the player's own mistakes come before what she has yet to build.
pub fn candidates(yours: Slice, reference: Slice) -> List<Clue> {
  // One cliff shows the contact. The other doesn't, unless it's a dike's cut that isn't sure there.
  claim every clue in result {
    (ground, other) = if clue.side is :yours { (yours, reference) } else { (reference, yours) }
    is_seen_in(ground, clue.contact)
      and (clue.contact is :dike_cuts(_) or not is_seen_in(other, clue.contact))
  }

  // A clue has evidence in the cliff that it names, and marks all of that and nothing else.
  claim every clue in result {
    if clue.side is :yours {
      marks_its_evidence(clue, yours)
    } else {
      marks_its_evidence(clue, reference)
    }
  }

  // No clue is missed, or found twice.
  claim every contact: Contact {
    if is_only_in(yours, reference, contact) or is_only_in(reference, yours, contact) {
      result.count(clue => clue.contact == contact) == 1
    }
  }

  in_yours = contacts.find(yours)
  in_reference = contacts.find(reference)
  found = only_in(:yours, in_yours, in_reference) + only_in(:reference, in_reference, in_yours)
  sorted = found.sorted_by(clue => rank(clue.contact))
  prove every clue in sorted {
    (if clue.side is :yours { in_yours } else { in_reference }).sure.get(clue.contact)
      == clue.places
  }

  sorted
}

fn only_in(side: Side, seen: Contacts, other: Contacts) -> List<Clue> {
  claim every clue in result {
    clue.side == side
      and seen.sure.get(clue.contact) == clue.places
      and not other.sure.has(clue.contact)
  }

  claim every contact: Contact {
    result.count(clue => clue.contact == contact)
      == Int(seen.sure.has(contact) and not other.sure.has(contact))
  }

  var clues = List<Clue>()
  for contact, places in seen.sure {
    if not other.sure.has(contact) { clues.push(Clue { side, contact, places }) }
  }

  clues
}

// Cuts tell the most, except through granite, which everything is younger than.
table rank(contact: Contact) -> Int {
  :fault_cuts(_, :granite) or :dike_cuts(:granite) => 2
  :laid_on(..) => 1
  else         => 0
}
