import random
import ./clues { Clue, clues_after, only_real, only_yours }
import ./event { Event, replay }
import ./field { FieldNumber }
import ./rock { Rock }
import ./slice { cliff_height, cliff_width }
import /test/ages { is_borne_out }
import /test/cells { face_of }
import /test/game { play }

const mud = Event.lay(:mud, 3)
const sand = Event.lay(:sand, 3)

// It stops at the top of the mud, so the sand looks laid on it whichever came first.
const short_dike = Event.intrude(9, 5)

fn clues_between(yours: [Event], reference: [Event]) -> List<Clue> {
  clues.find(
    Cliff { ground: replay(yours), history: yours },
    Cliff { ground: replay(reference), history: reference },
  )
}

// What the clues point out in the cliff that this history builds, when the other is bare granite.
fn pointed_out(history: [Event], side: clues.Side) -> List<Contact> {
  found = match side {
    :yours => clues_between(history, [])
    :reference => clues_between([], history)
  }

  found.map(clue => clue.contact)
}

test "a clue that would misdate the dike is left out, and the others stay" {
  side = each(clues.Side.all)
  expect replay([mud, short_dike, sand]) == replay([mud, sand, short_dike])

  early = pointed_out([mud, short_dike, sand], side)
  late = pointed_out([mud, sand, short_dike], side)
  expect early.has(:laid_on(:sand, :basalt)) and early.has(:dike_cuts(:mud))
  expect late == early.filter(contact => contact != :laid_on(:sand, :basalt))
}

test "at a field site, every clue is true to its cliff's history" (number: FieldNumber, seed: u32) {
  site = field.site(number)
  truth = site.true_events()
  var rng = random.new(seed)
  past = rng.sample(site.offered, rng.between(0, site.offered.size))
  for clue in clues_between(past, truth) {
    expect is_borne_out(clue.contact, if clue.side is :yours { past } else { truth })
  }
}

// Whether this history's dike came after the rock, and a cell of each shares a side in view.
fn dike_touches_older(rock: Rock, history: [Event]) -> Bool {
  ground = replay(history)
  for x in 0..cliff_width {
    for y in 0..cliff_height {
      if ground.at(x, y)?.rock != :basalt { continue }
      for (next_x, next_y) in [(x - 1, y), (x + 1, y), (x, y - 1), (x, y + 1)] {
        is_in_view = 0 <= next_x < cliff_width and 0 <= next_y < cliff_height
        if is_in_view and ground.at(next_x, next_y)?.rock == rock {
          return is_borne_out(:dike_cuts(rock), history)
        }
      }
    }
  }

  false
}

// Whether a row in view has this rock, then nothing but dike, and then the rock again.
fn lies_on_both_sides(rock: Rock, history: [Event]) -> Bool {
  for row in face_of(replay(history)).chunks(cliff_width) {
    var rocks = row.map(cell => cell?.rock)
    rocks.dedup()
    for at in 2..rocks.size {
      if rocks[at - 2] == rock and rocks[at - 1] == :basalt and rocks[at] == rock { return true }
    }
  }

  false
}

test "a dike's true cut gets its clue, unless the other cliff looks cut or has the cut in sight" (
  number: FieldNumber,
  seed: u32,
) {
  offered = field.site(number).offered
  var rng = random.new(seed)
  for _ in 0..20 {
    past = rng.sample(offered, rng.between(0, offered.size))
    truth = rng.sample(offered, rng.between(0, offered.size))
    given = clues_between(past, truth)
    for clue in clues.candidates(replay(past), replay(truth)) {
      :dike_cuts(rock) = clue.contact else continue
      (shown, denied) = if clue.side is :yours { (past, truth) } else { (truth, past) }
      is_undeniable = lies_on_both_sides(rock, denied) or dike_touches_older(rock, denied)
      expect given.has(clue) == (is_borne_out(clue.contact, shown) and not is_undeniable)
    }
  }
}

test "no clue denies a cut at the top of the real cliff's dike, under c or m" {
  ash_clues =
    ["sand", "clay", "dike", "lime"].map(layer => only_real("ash laid right on the {layer}", "ash"))
  expect clues_after(8, "7593162") == ash_clues
  expect play(8, "7593162m").says("× is a wrong cell. {ash_clues[0]}")
  expect clues_after(8, "759316842") == [only_real("ash laid right on the dike", "ash")]
}

test "no clue denies a cut at the top of the player's dike" {
  fault_clues = ["dike", "sand", "coal", "clay"].map(
    layer => only_real("the \u{2572} fault cutting across the {layer}", "fault")
  )
  expect clues_after(4, "247615") == fault_clues + [only_yours("coal laid right on the granite")]
}

test "no clue denies a dike's cut in the bottom row" {
  expect clues_after(7, "81396572") == [
    only_real("the dike cutting through the mud", "dike"),
    only_real("the \u{2571} fault cutting across the dike", "fault"),
    only_real("the dike cutting through the sand", "dike"),
    only_yours("mud laid right on the dike"),
  ]
}

test "no clue denies a dike's cut in the top row" {
  expect clues_after(6, "4862713") == [
    only_yours("the \u{2572} fault cutting across the gravel"),
    only_yours("the \u{2571} fault cutting across the sand"),
    only_real("gravel laid right on the clay", "gravel"),
  ]
}

test "no clue denies a dike's cut where the dike is narrow, or a cell is scarred" {
  (site, keys, rock) = each((7, "295176", "sand"), (4, "76142", "coal"))
  given = clues_after(site, keys)
  expect given.size > 0 and not given.any(clue => clue.contains("cutting through the {rock}"))
}

test "no clue denies a dike's cut where the bed goes on beyond it, one row higher" {
  given = clues_after(2037, "5418")
  expect given.size == 5 and not given.any(clue => clue.contains("dike"))
  expect given[0] == only_real("the \u{2571} fault cutting across the sand", "fault")
  expect play(2037, "5418m").says("× is a wrong cell. {given[0]}")
  expect clues_after(2037, "b5418") == [only_real("clay laid right on the lime", "clay")]
}

test "no clue denies a dike's cut where the fossil lies beside it" {
  given = clues_after(2262, "614572")
  expect given.size == 5 and given.all(clue => clue.contains("the \u{2571} fault"))
  expect given[0].contains("the coal")

  // The valley took the coal that touched the real dike, so only that clue stays.
  expect clues_after(2446, "21756") == [only_yours("the dike cutting through the coal")]
}

test "no clue denies a fault's cut where the rock only ends at the scar" {
  (site, keys, rock) = each(
    (3, "2631", "lime"),    // Erosion took the scar that lay over the lime.
    (6, "57241", "clay"),   // The clay dropped down beside a scar of granite.
    (8, "195873", "lime"),  // The lime lies on the scar, and on the fossil.
  )
  given = clues_after(site, keys)
  denial = only_real("the \u{2571} fault cutting across the {rock}", "fault")
  expect given.size > 0 and not given.has(denial)
}

test "when the denial of a fault's cut is left out, the other clues stay" {
  expect clues_after(3, "2631").size == 7
}

test "when the denial of a fault's cut is left out, m tells the next clue" {
  expect play(3, "2631m").says(only_real("the \u{2571} fault cutting across the sand", "fault"))
}

test "a bed that settled against an older scar wasn't cut, and a clue says so" {
  expect clues_after(7, "956").has(only_real("the \u{2571} fault cutting across the sand", "fault"))
}

test "at a field site, no clue says that the dike cuts a bed that a fault slid beside it" {
  (site, keys, rock) =
    each((2646, "416327", "gravel"), (2871, "28543671", "coal"), (3296, "51736842", "mud"))
  given = clues_after(site, keys)
  expect given.size > 0 and not given.has(only_yours("the dike cutting through the {rock}"))
}
