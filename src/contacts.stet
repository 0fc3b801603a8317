// Reading one cliff's picture: which rock is laid on which, and what a fault or a dike cuts.
import ./face { Place }
import ./rock { Lean, Rock }
import ./slice { Across, Rows, Slice, cliff_height, cliff_width, dike_width }

// Each of these shows that one thing is younger than another.
pub type Contact = fault_cuts(Lean, Rock) | dike_cuts(Rock) | laid_on(upper: Rock, lower: Rock)

// Whether this row has only dike after `x`, until this rock at `far`.
spec fn resumes_at(ground: Slice, rock: Rock, x: Across, far: Across, y: Rows) -> Bool {
  ground.at(far, y)?.rock == rock
    and every between in x + 1..far { ground.at(between, y)?.rock == :basalt }
}

// Whether a player can see this contact, starting from this cell. A dike looks as if it cuts any
// rock that's directly on both sides of it, and rock that slid along a fault doesn't look laid.
spec fn is_seen_at(ground: Slice, contact: Contact, x: Across, y: Rows) -> Bool {
  cell = ground.at(x, y) else return false
  below = if y > 0 { ground.at(x, y - 1)?.rock } else { none }
  cell.rock != :fossil and match contact {
    :fault_cuts(lean, rock) =>
      cell.scar == lean and rock != :fossil and (cell.rock == rock or below == rock)
    :dike_cuts(rock) => cell.rock == rock
      and rock != :basalt
      and any far in x + 2..cliff_width { resumes_at(ground, rock, x, far, y) }
    :laid_on(upper, lower) => cell.scar is none
      and cell.rock == upper
      and below == lower
      and lower != upper
      and lower != :fossil
  }
}

spec fn is_seen_below(ground: Slice, contact: Contact, top: Rows) -> Bool {
  any y in 0..top {
    any x in 0..cliff_width { is_seen_at(ground, contact, x, y) }
  }
}

pub spec fn is_seen_in(ground: Slice, contact: Contact) -> Bool {
  is_seen_below(ground, contact, cliff_height)
}

// Whether the dike between `x` and `far` has its full width, and is seen to go on upward.
spec fn is_whole_and_rising(ground: Slice, x: Across, far: Across, y: Rows) -> Bool {
  far - x - 1 >= dike_width
    and y + 1 < cliff_height
    and (ground.at(x + 1, y + 1)?.rock == :basalt or ground.at(far - 1, y + 1)?.rock == :basalt)
}

spec fn is_evidence_at(ground: Slice, contact: Contact, place: Place, x: Across, y: Rows) -> Bool {
  is_here = place.x == x and place.y == y
  is_below = place.x == x and place.y == y - 1
  is_seen_at(ground, contact, x, y) and match contact {
    :fault_cuts(_, rock) => is_here or (is_below and y > 0 and ground.at(x, y - 1)?.rock == rock)
    :laid_on(..) => is_here or is_below
    :dike_cuts(rock) => place.y == y and any far in x + 2..cliff_width {
      resumes_at(ground, rock, x, far, y)
        and is_whole_and_rising(ground, x, far, y)
        and x <= place.x <= far
    }
  }
}

spec fn is_evidence_below(ground: Slice, contact: Contact, place: Place, top: Rows) -> Bool {
  any y in 0..top {
    any x in 0..cliff_width { is_evidence_at(ground, contact, place, x, y) }
  }
}

// Whether this cell helps to show the contact, and leaves no doubt of it.
pub spec fn is_evidence(ground: Slice, contact: Contact, place: Place) -> Bool {
  opaque

  is_evidence_below(ground, contact, place, cliff_height)
}

// The fossil isn't a layer, so it's in no contact.
fn layer_at(ground: Slice, x: Int, y: Int) -> Rock? {
  if not Place { x, y }.is_in_view() { return none }
  cell = try ground.at(x, y)
  if cell.rock is :fossil { none } else { cell.rock }
}

// If a dike starts just right of this cell, with the same rock on both sides, this is the far side.
// It's inline because it runs for every cell of every frame.
inline fn across_dike(ground: Slice, x: Across, y: Rows) -> Place? {
  claim if layer_at(ground, x, y) is some(rock) {
    (result is not none) == is_seen_at(ground, :dike_cuts(rock), x, y)
  }

  claim if layer_at(ground, x, y) is some(rock) and result is some(place) {
    place.y == y and x + 2 <= place.x < cliff_width and every other in x + 2..cliff_width {
      resumes_at(ground, rock, x, other, y) == (other == place.x)
    }
  }

  if layer_at(ground, x + 1, y) != :basalt { return none }
  rock = try layer_at(ground, x, y)
  if rock is :basalt { return none }
  var far = x + 2
  while layer_at(ground, far, y) == :basalt { far += 1 }
  if layer_at(ground, far, y) == rock { Place { x: far, y } } else { none }
}

// Whether any row has this rock directly on both sides of the dike, however narrow that is.
pub fn lies_across_dike(ground: Slice, rock: Rock) -> Bool {
  claim result == is_seen_in(ground, :dike_cuts(rock))

  for y in 0..cliff_height {
    invariant not is_seen_below(ground, :dike_cuts(rock), y)

    for x in 0..cliff_width {
      invariant every left in 0..x { not is_seen_at(ground, :dike_cuts(rock), left, y) }

      if layer_at(ground, x, y) == rock and across_dike(ground, x, y) is not none { return true }
    }
  }

  false
}

// Whether the dike between these two cells must have cut them apart. Younger sediment can settle
// around a dike's tip, so it has to be whole here, and go on upward.
fn is_sure_cut(ground: Slice, near: Place, far: Place) -> Bool {
  proved require near.is_in_view() and far.is_in_view() and near.y == far.y
  claim result == is_whole_and_rising(ground, near.x, far.x, near.y)

  goes_on_up = layer_at(ground, near.x + 1, near.y + 1) == :basalt
    or layer_at(ground, far.x - 1, far.y + 1) == :basalt
  is_whole = far.x > near.x + dike_width
  is_whole and goes_on_up
}

// The places in this row from `left` to `right`, with both ends.
fn stretch(left: Across, right: Across, y: Rows) -> List<Place> {
  claim every place: Place {
    result.has(place) == (place.y == y and left <= place.x <= right)
  }

  claim if left <= right { result.size > 0 }

  var places = List<Place>()
  for x in left..right + 1 { places.push(Place { x, y }) }

  places
}

// The contacts that a clue may point out, with the cells that show them. A dike's cut is here only
// if it's sure.
pub data Contacts { sure: Map<Contact, List<Place>> }

// Whether it has the contact just when that's seen, though it may lack a dike's cut.
pub spec fn Contacts.agrees(self, contact: Contact, is_seen: Bool) -> Bool {
  if @sure.has(contact) { is_seen } else { not is_seen or contact is :dike_cuts(_) }
}

pub spec fn Contacts.marks(self, contact: Contact, place: Place) -> Bool {
  @sure.get(contact) is some(places) and places.has(place)
}

pub spec fn Contacts.marks_each(self) -> Bool {
  every _, places in @sure { places.size > 0 }
}

fn Contacts.mark(edit self, contact: Contact, places: [Place]) {
  proved require places.size > 0
  claim every other: Contact {
    @sure.has(other) == ((old @sure).has(other) or other == contact)
  }

  claim every other: Contact {
    every place: Place {
      @marks(other, place)
        == ((old self).marks(other, place) or (other == contact and places.has(place)))
    }
  }

  claim if (old self).marks_each() { @marks_each() }

  @sure.get_or_insert(contact, []).extend(places)
}

fn Contacts.add_cell(edit self, ground: Slice, x: Across, y: Rows) {
  require y < cliff_height
  claim every contact: Contact {
    @agrees(contact, (old @sure).has(contact) or is_seen_at(ground, contact, x, y))
  }

  claim every contact: Contact {
    every place: Place {
      @marks(contact, place)
        == ((old self).marks(contact, place) or is_evidence_at(ground, contact, place, x, y))
    }
  }

  claim if (old self).marks_each() { @marks_each() }

  rock = layer_at(ground, x, y) else return
  here = Place { x, y }
  below = Place { x, y: y - 1 }
  lower = layer_at(ground, x, y - 1)
  if ground.at(x, y)?.scar is some(lean) {
    // The fault runs between this cell and the one below, so both are older than it.
    @mark(:fault_cuts(lean, rock), [here])
    if lower is some(other) { @mark(:fault_cuts(lean, other), [here, below]) }
  } else if lower is some(other) and other != rock {
    @mark(:laid_on(rock, other), [here, below])
  }

  far = across_dike(ground, x, y) else return
  if is_sure_cut(ground, here, far) { @mark(:dike_cuts(rock), stretch(x, far.x, y)) }
}

pub fn find(ground: Slice) -> Contacts {
  claim every contact: Contact { result.agrees(contact, is_seen_in(ground, contact)) }

  claim every contact: Contact {
    every place: Place {
      result.marks(contact, place) == is_evidence(ground, contact, place)
    }
  }

  claim result.marks_each()

  var found = Contacts { sure: Map() }
  for y in 0..cliff_height {
    // It has the contacts of the rows below this one.
    invariant every contact: Contact { found.agrees(contact, is_seen_below(ground, contact, y)) }

    // It marks just their evidence.
    invariant every contact: Contact {
      every place: Place {
        found.marks(contact, place) == is_evidence_below(ground, contact, place, y)
      }
    }

    for x in 0..cliff_width {
      invariant every contact: Contact {
        found.agrees(
          contact,
          is_seen_below(ground, contact, y)
            or any left in 0..x { is_seen_at(ground, contact, left, y) },
        )
      }

      invariant every contact: Contact {
        every place: Place {
          found.marks(contact, place)
            == (is_evidence_below(ground, contact, place, y)
              or any left in 0..x { is_evidence_at(ground, contact, place, left, y) })
        }
      }

      found.add_cell(ground, x, y)
    }
  }

  found
}
