// What c and m say when the two cliffs differ, but there's no clue to give. It comes from the two
// pictures alone.
import ./face { Place, differs_at, mismatches, neighbors, touch }
import ./rock { Cell, Rock }
import ./slice { Slice }

pub type Advice =
  // Only the rock under the scars differs. These are the two rocks where it first does.
  | hidden_rocks(yours: Rock, reference: Rock)
  // The same pairs of layers meet in both cliffs.
  | same_layers
  // Some pair of layers meets in just one cliff.
  | other_layers

pub fn Advice.sentence(self) -> Text {
  match self {
    :hidden_rocks(yours, reference) => "The scars match, but one hides the {yours.layer_name()} in your cliff, and the {reference.layer_name()} in the real one."
    :same_layers => "The same layers meet in both cliffs. Think about when they were moved or worn."
    :other_layers => "Compare which layers touch, and think about when they were moved or worn."
  }
}

pub fn choose(yours: Slice, reference: Slice) -> Advice {
  // She's sent to look at the layers just when the pictures differ, even without color.
  claim (result is :hidden_rocks(..)) == differ_only_under_scars(yours, reference)
  claim if result is :hidden_rocks(in_yours, in_reference) {
    hidden_rocks(yours, reference) == (in_yours, in_reference)
  }

  claim if result is not :hidden_rocks(..) {
    (result is :same_layers)
      == every a: Rock, b: Rock { meet(yours, a, b) == meet(reference, a, b) }
  }

  if hidden_rocks(yours, reference) is some((in_yours, in_reference)) {
    return :hidden_rocks(in_yours, in_reference)
  }

  if same_layers_meet(yours, reference) { :same_layers } else { :other_layers }
}

// A scar is drawn in place of its cell's pattern, so without color such cliffs look the same.
spec fn differ_only_under_scars(a: Slice, b: Slice) -> Bool {
  (any place: Place { differs_at(a, b, place) }) and every place: Place {
    if differs_at(a, b, place) {
      a.at(place.x, place.y)?.scar is some(lean) and b.at(place.x, place.y)?.scar == lean
    }
  }
}

// Whether this is the leftmost place that differs, and the lowest of those.
spec fn differs_first_at(a: Slice, b: Slice, first: Place) -> Bool {
  differs_at(a, b, first) and every place: Place {
    if differs_at(a, b, place) {
      first.x < place.x or (first.x == place.x and first.y <= place.y)
    }
  }
}

// If the two differ only under their scars, this is the rock in each where they first do.
fn hidden_rocks(a: Slice, b: Slice) -> (Rock, Rock)? {
  claim (result is not none) == differ_only_under_scars(a, b)
  claim if result is some((in_a, in_b)) {
    every place: Place {
      if differs_first_at(a, b, place) {
        a.at(place.x, place.y)?.rock == in_a and b.at(place.x, place.y)?.rock == in_b
      }
    }
  }

  wrong = mismatches(a, b)
  if not wrong.all(place => share_a_scar(a, b, place)) { return none }
  first = try wrong.min_by(place => (place.x, place.y))
  (try a.at(first.x, first.y)?.rock, try b.at(first.x, first.y)?.rock)
}

fn share_a_scar(a: Slice, b: Slice, place: Place) -> Bool {
  scar = a.at(place.x, place.y)?.scar
  scar is not none and scar == b.at(place.x, place.y)?.scar
}

// Whether these two layers touch, scarred or not. The fossil isn't a layer.
spec fn meet(ground: Slice, layer: Rock, other: Rock) -> Bool {
  layer != other
    and layer != :fossil
    and other != :fossil
    and any a: Cell, b: Cell { a.rock == layer and b.rock == other and touch(ground, a, b) }
}

// Each pair of layers that meet, both ways round.
fn meetings(ground: Slice) -> List<(Rock, Rock)> {
  claim every a: Rock, b: Rock { result.has((a, b)) == meet(ground, a, b) }

  touching = neighbors(ground)
  var pairs = List<(Rock, Rock)>()
  for (a, b) in touching {
    invariant every layer: Rock, other: Rock {
      if pairs.has((layer, other)) { meet(ground, layer, other) }
    }

    invariant every c: Cell, d: Cell {
      if touching.has((c, d)) and not _rest.has((c, d)) and meet(ground, c.rock, d.rock) {
        pairs.has((c.rock, d.rock))
      }
    }

    prove touch(ground, a, b)
    if a.rock != b.rock and a.rock != :fossil and b.rock != :fossil { pairs.push((a.rock, b.rock)) }
  }

  pairs
}

fn same_layers_meet(yours: Slice, reference: Slice) -> Bool {
  claim result == every a: Rock, b: Rock { meet(yours, a, b) == meet(reference, a, b) }

  in_yours = meetings(yours)
  in_reference = meetings(reference)
  prove every (a, b) in in_yours { meet(yours, a, b) }
  prove every (a, b) in in_reference { meet(reference, a, b) }
  in_yours.all(((a, b)) => in_reference.has((a, b)))
    and in_reference.all(((a, b)) => in_yours.has((a, b)))
}
