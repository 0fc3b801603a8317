import random
import ./event { replay }
import ./field { FieldNumber }
import ./slice { cliff_height, cliff_width }
import /test/ages { is_borne_out }

const mud = Event.lay(:mud, 3)
const sand = Event.lay(:sand, 3)

// It stops at the top of the mud, so the sand looks laid on it whichever came first.
const short_dike = Event.intrude(9, 5)

// What the clues point out in the cliff that this history builds, when the other is bare granite.
fn pointed_out(history: [Event], side: clues.Side) -> List<Contact> {
  found = match side {
    :yours => fair_clues(replay(history), Slice.new(), history, [])
    :real => fair_clues(Slice.new(), replay(history), [], history)
  }

  found.map(clue => clue.contact)
}

test "a clue that would misdate the dike is left out, and the others stay" {
  side = each(clues.Side.all)
  expect replay([mud, short_dike, sand]) == replay([mud, sand, short_dike])

  early = pointed_out([mud, short_dike, sand], side)
  late = pointed_out([mud, sand, short_dike], side)
  expect early.has(:laid_on(:sand, :basalt)) and early.has(:dike_cuts(:mud))
  expect late == early.filter(contact => contact != :laid_on(:sand, :basalt))
}

test "at a field site, every clue is true to its cliff's history" (number: FieldNumber, seed: u32) {
  site = field.site(number)
  truth = site.true_events()
  var rng = random.new(seed)
  past = rng.sample(site.offered, rng.between(0, site.offered.size))
  for clue in fair_clues(replay(past), replay(truth), past, truth) {
    expect is_borne_out(clue.contact, if clue.side is :yours { past } else { truth })
  }
}

// Whether this history's dike came after the rock, and a cell of each shares a side in view.
fn dike_touches_older(rock: Rock, history: [Event]) -> Bool {
  ground = replay(history)
  for x in 0..cliff_width {
    for y in 0..cliff_height {
      if ground.at(x, y)?.rock != :basalt { continue }
      for (next_x, next_y) in [(x - 1, y), (x + 1, y), (x, y - 1), (x, y + 1)] {
        is_in_view = 0 <= next_x < cliff_width and 0 <= next_y < cliff_height
        if is_in_view and ground.at(next_x, next_y)?.rock == rock {
          return is_borne_out(:dike_cuts(rock), history)
        }
      }
    }
  }

  false
}

test "a dike's true cut gets its clue, unless the other dike touches that rock and came later" (
  number: FieldNumber,
  seed: u32,
) {
  offered = field.site(number).offered
  var rng = random.new(seed)
  for _ in 0..20 {
    past = rng.sample(offered, rng.between(0, offered.size))
    truth = rng.sample(offered, rng.between(0, offered.size))
    given = fair_clues(replay(past), replay(truth), past, truth)
    for clue in clues.compare(replay(past), replay(truth)) {
      :dike_cuts(rock) = clue.contact else continue
      (shown, denied) = if clue.side is :yours { (past, truth) } else { (truth, past) }
      expect given.has(clue)
        == (is_borne_out(clue.contact, shown) and not dike_touches_older(rock, denied))
    }
  }
}
