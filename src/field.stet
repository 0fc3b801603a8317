// The field sites, each of which is made up from its number alone.
//
// Teachers set sites by number. A change to what's drawn here, to the order of the draws or to the
// rules of fairness gives the numbers other cliffs, and test/field_sites.stet says so.
import random { Rng }
import ./event { Event }
import ./fairness { is_fair }
import ./puzzle { Puzzle }
import ./rock { Lean, Sediment }
import ./slice { Across, Fault, Surface, cliff_width, sky_height }

pub const first_number = 1000
pub const last_number = 3999
pub type FieldNumber = Int where first_number <= it <= last_number

const sites_per_grade = 1000

// A decoy is an event that's offered, but never happened.
pub table Grade | fewest_events: Size | most_events: Size | has_decoy: Bool {
  easy          | 4                   | 5                 | false
  medium        | 6                   | 7                 | true
  hard          | 8                   | 8                 | true
}

pub fn grade_of(number: FieldNumber) -> Grade {
  Grade.all[(number - first_number) / sites_per_grade]
}

const creatures: List<Text> = [
  "AMMONITE", "ARMORED FISH", "BELEMNITE", "BRITTLE STAR", "HORN CORAL", "HORSESHOE CRAB",
  "ICHTHYOSAUR", "LAMP SHELL", "SEA LILY", "SEA SCORPION", "SEA URCHIN", "TRILOBITE",
]

// Gravel never buries the fossil, since that offer's title would be too long for the screen.
const graves: List<Sediment> = [:mud, :sand, :lime, :clay, :coal, :ash]
const sediments: List<Sediment> = graves + [:gravel]

pub fn site(number: FieldNumber) -> Puzzle {
  claim is_fair(result)

  var rng = random.new(number)
  grade = grade_of(number)

  // This is settled first, since a shorter history is likelier to be fair.
  event_count = between(edit rng, grade.fewest_events, grade.most_events)
  loop {
    puzzle = propose(edit rng, number, event_count)
    if is_fair(puzzle) { return puzzle }
  }
}

fn propose(edit rng: Rng, number: FieldNumber, event_count: Size) -> Puzzle {
  grade = grade_of(number)
  grave = graves[rng.below(graves.size)]
  rocks = shuffled(edit rng, sediments.filter(rock => rock != grave))
  leans = shuffled(edit rng, Lean.all)
  var events = overthrust(edit rng, grave, rocks[0], leans[0])
  others = other_events(edit rng, rocks[1..4], leans[1])
  spares = shuffled(edit rng, others)
  for spare in spares[..event_count - events.size] {
    events.insert(rng.below(events.size + 1), spare)
  }

  if grade.has_decoy { events.push(spares[spares.size - 1]) }

  // Each event is dealt its key by chance, so a key tells nothing.
  choices = shuffled(edit rng, List.filled_by(events.size, choice => Size(choice)))
  var offered = events
  for time, choice in choices { offered[choice] = events[time] }

  Puzzle {
    name: "Field site {number} ({grade.name})",
    riddle: riddle(event_count, grade),
    label: "{creatures[rng.below(creatures.size)]}. Buried in {grave.name}, and dug up by you.",
    offered,
    true_order: choices[..event_count],
  }
}

fn riddle(event_count: Size, grade: Grade) -> Text {
  offers = if grade.has_decoy { "one on offer never did" } else { "no others are on offer" }
  "This fossil was found above rock that's younger than it is. How did it get there? {event_count} events happened, and {offers}."
}

// The three events of every history: a burial, a younger bed, and a thrust to lift one over the
// other.
fn overthrust(edit rng: Rng, older: Sediment, younger: Sediment, lean: Lean) -> List<Event> {
  // A fault leaves saw teeth unless it slips a whole number of rows.
  run = between(edit rng, 2, 3)
  slip = run * between(edit rng, 2, 4)
  foot = between(edit rng, 0, 16)
  shell_at = foot + between(edit rng, 0, 12)
  [
    :bury(older, between(edit rng, 2, 3), toward(lean, shell_at)),
    :lay(younger, between(edit rng, 2, 4)),
    :slip(Fault { foot: toward(lean, foot), lean, run, slip }),
  ]
}

// More beds, and one event of each other kind, so that a site offers no two that look alike. The
// two faults together can't slip the ends of the slice into view.
fn other_events(edit rng: Rng, rocks: [Sediment], lean: Lean) -> List<Event> {
  var events: List<Event> = [
    :tilt(either_way(edit rng, 3, 5)),
    :fold(between(edit rng, 10, 27), either_way(edit rng, 2, 3)),
    :slip(Fault {
      foot: toward(lean, between(edit rng, 6, 24)),
      lean,
      run: 1,
      slip: -between(edit rng, 2, 3),
    }),
    :intrude(between(edit rng, 5, 31), sky_height),
    :erode(Surface { height: between(edit rng, 6, 11) }),
    :erode(Surface { height: between(edit rng, 5, 10), river_at: between(edit rng, 5, 32) }),
  ]

  for rock in rocks { events.push(:lay(rock, between(edit rng, 2, 4))) }
  events
}

// The column that's this far across the cliff, going the way that a fault rises.
fn toward(lean: Lean, distance: Across) -> Across {
  if lean is :right { distance } else { cliff_width - 1 - distance }
}

// `below` and `shuffle` are promised to be the same in every release of Stet, and `Rng.between`
// isn't.
fn between(edit rng: Rng, low: Int, high: Int) -> Int { low + rng.below(high - low + 1) }

fn either_way(edit rng: Rng, low: Int, high: Int) -> Int {
  amount = between(edit rng, low, high)
  if rng.below(2) == 0 { amount } else { -amount }
}

fn shuffled<T: Copy>(edit rng: Rng, items: [T]) -> List<T> {
  var all = copy items
  rng.shuffle(edit all)
  all
}
