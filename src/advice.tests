import random
import ./atlas { SiteNumber, puzzle_at }
import ./clues { clues_after }
import ./slice { cliff_width }
import /test/cells { face_after, glyph }
import /test/game { Game, end, keys_for, play }

const same_layers = "The same layers meet in both cliffs. Think about when they were moved or worn."
const other_layers = "Compare which layers touch, and think about when they were moved or worn."

fn scars_hide(yours: Str, real: Str) -> Text {
  "The scars match, but one hides the {yours} in your cliff, and the {real} in the real one."
}

fn expect_advice(site: SiteNumber, keys: Str, words: Str) {
  expect play(site, "{keys}c").message() == "No clues: {words}"
  expect play(site, "{keys}m").message() == "× is a wrong cell. {words}"
}

test "when only the positions are wrong, the advice is that the same layers meet" {
  expect_advice(2, "5314", same_layers)
}

test "layers that meet in just the same places aren't said to meet in others" {
  (site, keys) = each(
    (1063, "124"),      // Only the valley in the top bed is missing.
    (3243, "4658371"),  // Only the scars differ.
  )
  expect_advice(site, keys, same_layers)
}

test "the same layers aren't said to meet, where two meet in just one cliff" {
  (site, keys) = each(
    (3, "65243"),    // Only in hers does the sand meet the granite.
    (5, "64372"),    // Only in the real one does the lime meet the granite.
    (6, "4876231"),  // Only in the real one does the dike meet the granite.
  )
  expect_advice(site, keys, other_layers)
}

test "where only the rock under the scars differs, c and m name it" {
  (site, keys, yours, real) =
    each((1665, "21543", "dike", "clay"), (2783, "3456712", "gravel", "dike"))
  expect_advice(site, keys, scars_hide(yours, real))
  expect play(site, keys + each("c", "m")).says("Your cliff 2 cells differ")
}

test "a clue comes before what the scars hide" {
  expect clues_after(2503, "7614523").size == 1
  expect not play(2503, "7614523{each("c", "m")}").says("The scars match")
}

// The pairs of layers that share a side, in a face from `face_after`.
fn layers_that_meet(face: [Cell?]) -> Set<(Rock, Rock)> {
  var pairs = Set<(Rock, Rock)>()
  for at, cell in face {
    beside = if (at + 1) % cliff_width > 0 { face[at + 1] } else { none }
    below = if at + cliff_width < face.size { face[at + cliff_width] } else { none }
    for other in [beside, below] {
      (some(a), some(b)) = (cell?.rock, other?.rock) else continue
      if a != b and a != :fossil and b != :fossil { pairs.extend([(a, b), (b, a)]) }
    }
  }

  pairs
}

// A plain model of all that may be said of two faces that differ, when there's no clue.
fn true_advice(yours: [Cell?], real: [Cell?]) -> Text {
  if yours.map(cell => glyph(cell)) == real.map(cell => glyph(cell)) {
    wrong = List.filled_by(yours.size, at => at).filter(at => yours[at] != real[at])
    first = wrong.min_by(at => (at % cliff_width, -at)) else panic("the faces should differ")
    (some(in_yours), some(in_real)) = (yours[first], real[first]) else panic("a scar is in rock")
    return scars_hide(in_yours.rock.name, in_real.rock.name).replace("basalt", "dike")
  }

  if layers_that_meet(yours) == layers_that_meet(real) { same_layers } else { other_layers }
}

test "after a near miss, all of the advice is true of the two pictures" (
  number: SiteNumber,
  is_peeking: Bool,
  seed: u32,
) {
  set_time_limit(120s)
  puzzle = puzzle_at(number)
  reference_order = puzzle.true_order[..puzzle.true_order.size - Int(is_peeking)]
  reference = face_after(puzzle, reference_order)
  peek = if is_peeking { "b" } else { "" }
  var rng = random.new(seed), game = Game.new(number)
  _ = game.press("{peek}c")

  // Most near misses get a clue, so each event in turn is moved or left out.
  for at in 0..reference_order.size {
    var order = copy reference_order
    moved = order.remove(at)
    if rng.below(3) > 0 { order.insert(rng.between(0, order.size), moved) }

    keys = keys_for(order) + end
    if game.press("r{keys}").says("No clues:") {
      expect_advice(number, peek + keys, true_advice(face_after(puzzle, order), reference))
    }
  }
}
