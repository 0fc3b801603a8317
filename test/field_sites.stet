// Checks all 3,000 field sites, without using the generator's own rules of fairness.
import codec
import cores
import sha256
import /src/clues
import /src/event { Event, replay }
import /src/field { FieldNumber }
import /src/puzzle { Puzzle }
import /src/rock { Cell }
import /src/slice { Slice, cliff_height, cliff_width }
import ./ages { is_borne_out }
import ./cells { above, bed_of, face_of }
import ./game { Game }
import ./site_rules as rules

// Of every site's offers and true history. Teachers set sites by number, so this mustn't change.
const fingerprint = "c77278a36182a6cedfdddb55cca78032b4e7307a597c750b498caac0803ccab6"

fn check(holds: Bool, subject: Str, problem: Str) {
  if not holds { panic("{subject}: {problem}") }
}

fn check_cliff(site: Puzzle) {
  history = site.true_events()
  cliff = replay(history)
  cells = face_of(cliff)
  for x in 0..cliff_width {
    check(cliff.at(x, 0) is not none, site.name, "a column is empty")
    check(cliff.at(x, cliff_height) is none, site.name, "a column runs off the top")
  }

  for event in history {
    is_seen = match event {
      :lay(rock, _) | :bury(rock, _, _) => cells.has(Cell { rock })
      :intrude(..) => cells.has(Cell { rock: :basalt })
      :slip(fault) => cells.any(cell => cell?.scar == fault.lean)
      else => true
    }

    check(is_seen, site.name, "{event.title()} can't be seen")
  }

  fossil = cells.find(Cell { rock: :fossil }) else panic("{site.name}: no fossil is in view")
  burial = history.find_where(event => event is :bury(..)) else panic("there's no burial")
  grave = bed_of(history[burial]) else panic("a burial is a bed")
  check(rules.has_younger_bed_under_fossil(site), site.name, "nothing younger is below the fossil")
  check(above(cells, fossil)[0] == Cell { rock: grave }, site.name, "the fossil isn't buried")
  check(site.label.contains("Buried in {grave.name},"), site.name, "the label has the wrong rock")

  // Bare granite has no contacts, so this gives all that the real cliff seems to show.
  for clue in clues.candidates(Slice.new(), cliff) {
    check(is_borne_out(clue.contact, history), site.name, clue.sentence())
  }
}

// A tooth is one or two cells of a bed or the sky, between two like cells of another.
fn check_smoothness(site: Puzzle) {
  for row in face_of(site.real_cliff()).chunks(cliff_width) {
    runs = row.chunks_by(cell => cell).list()
    for at in 2..runs.size {
      middle = runs[at - 1]
      is_bed = middle[0]?.scar is none and middle[0]?.rock is not some(:basalt | :fossil)
      is_tooth = is_bed and middle.size <= 2 and runs[at - 2][0] == runs[at][0]
      check(not is_tooth, site.name, "it has a saw tooth")
    }
  }
}

fn check_offers(site: Puzzle) {
  check(rules.has_no_needless_event(site), site.name, "an event can be left out")
  check(not rules.wins_in_key_order(site), site.name, "the keys win in order")
  check(rules.has_distinct_offers(site), site.name, "two offers are alike")
  check(rules.keeps_ends_out_of_view(site), site.name, "the faults slip too far")
}

// Checks that the smallest screen has all of these words, and that nothing on it is cut short.
fn check_screen(edit game: Game, words: Str) {
  screen = game.look()
  check(screen.is_whole() and screen.says(words), words, screen.text)
}

// This is quicker than typing the events' keys, which would draw the board for each.
fn add_events(edit game: Game, order: [Size]) {
  for choice in order { game.app.obey(:dig(:add(choice))) }
}

fn check_play(number: FieldNumber, site: Puzzle) {
  var game = Game.new(number)
  check_screen(edit game, site.riddle)
  add_events(edit game, site.true_order)
  check_screen(edit game, "Solved! {site.label} (n: next cliff)")

  // The timeline is longest when it has every offer.
  add_events(edit game, List.filled_by(site.offered.size, choice => Size(choice)))
  check_screen(edit game, "{site.name} ✓ 1 solved")
}

// The peek is what all but the last event build, and matching it doesn't win.
fn check_peek(number: FieldNumber, site: Puzzle) {
  var game = Game.new(number)
  game.app.obey(:toggle_peek)
  add_events(edit game, site.true_order[..site.true_order.size - 1])
  check_screen(edit game, "every cell matches The real cliff one event ago (b)")
  check_screen(edit game, "{site.name} 0 solved")
}

fn kind_of(event: Event) -> Text {
  match event {
    :lay(..) | :bury(..) => "bed"
    :slip(_) => "fault"
    :erode(_) => "erosion"
    else => event.short_title()
  }
}

// Seven sediments are laid, and six bury the fossil. There are two sorts each of tilt, fold,
// fault and erosion, and there's the dike.
const title_count = 7 + 6 + 2 * 4 + 1

fn check_grade(grade: Str, sites: [Puzzle], event_counts: [Size], decoys: Size) {
  var titles = Set<Text>(), sequences = Set<List<Text>>()
  for site in sites {
    history = site.true_events()
    check(event_counts.has(history.size), site.name, "{history.size} events happened")
    check(site.offered.size == history.size + decoys, site.name, "{site.offered.size} are offered")
    check(site.riddle.contains("{history.size} events happened"), site.name, site.riddle)
    check(site.riddle.contains("one on offer never did") == (decoys > 0), site.name, site.riddle)
    titles.extend(history.map(event => event.title()))
    sequences.add(history.map(event => kind_of(event)))
  }

  check(titles.size == title_count, grade, "some kind of event never happens")
  check(sequences.size >= 50, grade, "there are only {sequences.size} sequences of kinds")
  for count in event_counts {
    check_keys(grade, sites.filter(site => site.true_order.size == count))
  }
}

// Among sites of one size, each key is about as likely to come at any time, or never.
fn check_keys(grade: Str, sites: [Puzzle]) {
  key_count = sites[0].offered.size
  even_share = sites.size / key_count
  for choice in 0..key_count {
    var tally = Map<Int?, Int>()
    for site in sites { tally.increment(site.true_order.find(choice)) }
    is_even = tally.all((_, count) => (count - even_share).abs() <= even_share / 2)
    check(tally.size == key_count and is_even, grade, "key {choice + 1} has {tally.values()}")
  }
}

fn main() {
  sites = cores.map(List.filled_by(3000, at => 1000 + at), number => {
    site = field.site(number)
    check_cliff(site)
    check_smoothness(site)
    check_offers(site)
    check_play(number, site)
    check_peek(number, site)
    site
  })

  check_grade("easy", sites[..1000], [4, 5], decoys: 0)
  check_grade("medium", sites[1000..2000], [6, 7], decoys: 1)
  check_grade("hard", sites[2000..], [8], decoys: 1)

  faces = Set.of(sites.map(site => face_of(site.real_cliff())))
  check(faces.size == sites.size, "all", "two sites have the same cliff")

  described = sites.map(site => "{site.offered} {site.true_order}\n").join("")
  found = codec.hex(sha256.sha256(described))
  check(found == fingerprint, "all", "the sites have changed, to {found}")
}
