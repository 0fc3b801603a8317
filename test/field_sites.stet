// Checks all 3,000 field sites, without using the generator's own rules of fairness.
import codec
import cores
import sha256
import extra/term_ui as ui
import /src/app { App }
import /src/clues
import /src/event { Event, replay }
import /src/field
import /src/puzzle { Puzzle }
import /src/rock { Cell }
import /src/slice { Slice, cliff_height, cliff_width, margin }
import /src/view
import ./ages { is_borne_out }
import ./cells { above, bed_of, below, face_of }

// Of every site's offers and true history. Teachers set sites by number, so this mustn't change.
const fingerprint = "c77278a36182a6cedfdddb55cca78032b4e7307a597c750b498caac0803ccab6"

fn check(holds: Bool, subject: Str, problem: Str) {
  if not holds { panic("{subject}: {problem}") }
}

fn check_cliff(site: Puzzle) {
  history = site.true_events()
  cliff = replay(history)
  cells = face_of(cliff)
  for x in 0..cliff_width {
    check(cliff.at(x, 0) is not none, site.name, "a column is empty")
    check(cliff.at(x, cliff_height) is none, site.name, "a column runs off the top")
  }

  for event in history {
    is_seen = match event {
      :lay(rock, _) | :bury(rock, _, _) => cells.has(Cell { rock })
      :intrude(..) => cells.has(Cell { rock: :basalt })
      :slip(fault) => cells.any(cell => cell?.scar == fault.lean)
      else => true
    }

    check(is_seen, site.name, "{event.title()} can't be seen")
  }

  fossil = cells.find(Cell { rock: :fossil }) else panic("{site.name}: no fossil is in view")
  burial = history.find_where(event => event is :bury(..)) else panic("there's no burial")
  grave = bed_of(history[burial]) else panic("a burial is a bed")
  beneath = below(cells, fossil).map(cell => cell?.rock)
  younger = history[burial + 1..].filter_map(event => bed_of(event))
  check(younger.any(rock => beneath.has(rock)), site.name, "nothing younger is below the fossil")
  check(above(cells, fossil)[0] == Cell { rock: grave }, site.name, "the fossil isn't buried")
  check(site.label.contains("Buried in {grave.name},"), site.name, "the label has the wrong rock")

  // Bare granite has no contacts, so this gives all that the real cliff seems to show.
  for clue in clues.candidates(Slice.new(), cliff) {
    check(is_borne_out(clue.contact, history), site.name, clue.sentence())
  }
}

// A tooth is one or two cells of a bed or the sky, between two like cells of another.
fn check_smoothness(site: Puzzle) {
  for row in face_of(site.real_cliff()).chunks(cliff_width) {
    runs = row.chunks_by(cell => cell).list()
    for at in 2..runs.size {
      middle = runs[at - 1]
      is_bed = middle[0]?.scar is none and middle[0]?.rock is not some(:basalt | :fossil)
      is_tooth = is_bed and middle.size <= 2 and runs[at - 2][0] == runs[at][0]
      check(not is_tooth, site.name, "it has a saw tooth")
    }
  }
}

fn check_offers(site: Puzzle) {
  real = face_of(site.real_cliff())
  for left_out in site.true_order {
    rest = site.true_order.filter(choice => choice != left_out)
    check(face_of(site.build(rest)) != real, site.name, "{left_out + 1} can be left out")
  }

  offered = site.offered
  for count in 0..=offered.size {
    check(face_of(replay(offered[..count])) != real, site.name, "the keys win in order")
  }

  // As in the museum, a clue can only mean one event, and the slice's ends stay out of view.
  beds = offered.filter_map(event => bed_of(event))
  faults = offered.filter_map(event => if event is :slip(fault) { fault } else { none })
  check(
    Set.of(offered.map(event => event.title())).size == offered.size,
    site.name,
    "two offers are alike",
  )
  check(Set.of(beds).size == beds.size, site.name, "two beds are alike")
  check(
    Set.of(faults.map(fault => fault.lean)).size == faults.size,
    site.name,
    "two scars are alike",
  )
  check(faults.sum(fault => fault.slip.abs()) <= margin, site.name, "the faults slip too far")
}

// Checks that the smallest screen has all of this text, and that nothing on it is cut short.
fn check_screen(edit app: App, text: Str) {
  var session = ui.Session.new((80, 24))
  frame = session.render((edit provider) => with ui.View = edit provider {
    view.show(edit app, :ansi256)
  })

  screen = frame.text()
  is_whole = not screen.contains("…") and screen.contains("q quit")
  check(is_whole and screen.words().list().join(" ").contains(text), text, screen)
}

fn check_play(edit app: App, site: Puzzle) {
  check_screen(edit app, site.riddle)
  for choice in site.true_order { app.obey(:dig(:add(choice))) }
  check_screen(edit app, "Solved! {site.label} (n: next cliff)")

  // The timeline is longest when it has every offer.
  for choice in 0..site.offered.size { app.obey(:dig(:add(choice))) }
  check_screen(edit app, "{site.name} ✓ 1 solved")
}

// The peek is what all but the last event build, and matching it doesn't win.
fn check_peek(edit app: App, site: Puzzle) {
  app.obey(:toggle_peek)
  for choice in site.true_order[..site.true_order.size - 1] { app.obey(:dig(:add(choice))) }
  check_screen(edit app, "every cell matches The real cliff one event ago (b)")
  check_screen(edit app, "{site.name} 0 solved")
}

fn kind_of(event: Event) -> Text {
  match event {
    :lay(..) | :bury(..) => "bed"
    :slip(_) => "fault"
    :erode(_) => "erosion"
    else => event.short_title()
  }
}

// Seven sediments are laid, and six bury the fossil. There are two sorts each of tilt, fold,
// fault and erosion, and there's the dike.
const title_count = 7 + 6 + 2 * 4 + 1

fn check_grade(grade: Str, sites: [Puzzle], event_counts: [Size], decoys: Size) {
  var titles = Set<Text>(), sequences = Set<List<Text>>()
  for site in sites {
    history = site.true_events()
    check(event_counts.has(history.size), site.name, "{history.size} events happened")
    check(site.offered.size == history.size + decoys, site.name, "{site.offered.size} are offered")
    check(site.riddle.contains("{history.size} events happened"), site.name, site.riddle)
    check(site.riddle.contains("one on offer never did") == (decoys > 0), site.name, site.riddle)
    titles.extend(history.map(event => event.title()))
    sequences.add(history.map(event => kind_of(event)))
  }

  check(titles.size == title_count, grade, "some kind of event never happens")
  check(sequences.size >= 50, grade, "there are only {sequences.size} sequences of kinds")
  for count in event_counts {
    check_keys(grade, sites.filter(site => site.true_order.size == count))
  }
}

// Among sites of one size, each key is about as likely to come at any time, or never.
fn check_keys(grade: Str, sites: [Puzzle]) {
  key_count = sites[0].offered.size
  even_share = sites.size / key_count
  for choice in 0..key_count {
    var tally = Map<Int?, Int>()
    for site in sites { tally.increment(site.true_order.find(choice)) }
    is_even = tally.all((_, count) => (count - even_share).abs() <= even_share / 2)
    check(tally.size == key_count and is_even, grade, "key {choice + 1} has {tally.values()}")
  }
}

fn main() {
  sites = cores.map(List.filled_by(3000, at => 1000 + at), number => {
    site = field.site(number)
    check_cliff(site)
    check_smoothness(site)
    check_offers(site)
    var app = App.new(number)
    check_play(edit app, site)
    var peeker = App.new(number)
    check_peek(edit peeker, site)
    site
  })

  check_grade("easy", sites[..1000], [4, 5], decoys: 0)
  check_grade("medium", sites[1000..2000], [6, 7], decoys: 1)
  check_grade("hard", sites[2000..], [8], decoys: 1)

  faces = Set.of(sites.map(site => face_of(site.real_cliff())))
  check(faces.size == sites.size, "all", "two sites have the same cliff")

  described = sites.map(site => "{site.offered} {site.true_order}\n").join("")
  found = codec.hex(sha256.sha256(described))
  check(found == fingerprint, "all", "the sites have changed, to {found}")
}
