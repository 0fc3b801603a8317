// The two cliffs at the present time, and what's said about them.
import colors { ColorSupport }
import extra/tui { Frame, Run }
import ./advice
import ./app { App }
import ./atlas { is_in_field }
import ./clues { Clue, Side }
import ./event { Cliff, Event, ground_after, replay }
import ./face { Place, are_mismatches, look_alike, mismatches }
import ./fossil { Stage }
import ./paint { bold, success }
import ./slice { Slice, fossil_count }

// What the message is about. The cliffs are drawn by this too, so the two can't disagree.
type Topic =
  | win
  | spoiled_match  // Her cliff matches the finished one now, but her later events spoil it.
  | riddle
  | trail
  | peek_match
  | mismatches
  | clue(Size)  // This is its position among the scene's clues.
  | no_clue

// All of this is worked out afresh from the history for each frame, so it can't go stale.
pub type Scene {
  topic: Topic,
  yours: Slice,
  // The cliff on the right, which is the finished one or the peek.
  reference: Slice,
  // The player's cliff on its way to `yours`, while an event is happening.
  forming: Slice?,
  wrong: List<Place>,
  clues: List<Clue>,
  stages: List<Stage>,
  // The trail is drawn under any topic, even a win.
  shows_trail: Bool,
}

spec fn reference_history(app: App) -> [Event] {
  events = app.dig().puzzle.true_events()
  if app.is_peeking { events[..events.size - 1] } else { events }
}

spec fn matches_finished(app: App) -> Bool {
  look_alike(replay(app.dig().past_events()), app.dig().puzzle.real_cliff())
}

pub fn Scene.new(app: App) -> Scene {
  claim result.yours == replay(app.dig().past_events())
  claim result.reference == ground_after(reference_history(app))
  claim (result.forming is none) == (app.frame() is none)
  claim are_mismatches(result.wrong, result.yours, result.reference)
  claim result.stages == fossil.journey(app.dig().past_events())
  claim result.clues == clues.find(
    Cliff { ground: result.yours, history: app.dig().past_events() },
    Cliff { ground: result.reference, history: reference_history(app) },
  )

  // Neither cliff ever holds a second fossil.
  claim fossil_count(result.reference) <= 1
  claim if result.forming is some(moving) { fossil_count(moving) <= 1 }

  // Only a win is announced. A lens takes its place while an earlier time is on the screen.
  claim (result.topic is :win)
    == (app.dig().is_won() and (matches_finished(app) or app.lens is :plain))

  // Cells are only picked out when she asks, and never while her cliff matches the finished one.
  claim if result.topic is :mismatches | :clue(_) {
    app.lens is :mismatches | :clue(_) and not matches_finished(app)
  }

  dig = app.dig()
  yours = dig.cliff_at(dig.now)
  order = if app.is_peeking { dig.puzzle.peek_order() } else { dig.puzzle.true_order[..] }
  reference = dig.puzzle.build(order)
  wrong = mismatches(yours, reference)
  past = dig.past_events()
  history = dig.puzzle.events(order)
  prove history == reference_history(app)  // Without this, the claim on the clues is slow to prove.
  found = clues.find(Cliff { ground: yours, history: past }, Cliff { ground: reference, history })
  topic = choose_topic(app, yours, wrong, found)
  Scene {
    topic,
    yours,
    reference,
    forming: app.frame().map(frame => dig.cliff_partway(frame)),
    wrong,
    clues: found,
    stages: fossil.journey(past),
    shows_trail: app.lens is :trail,
  }
}

fn choose_topic(app: App, yours: Slice, wrong: [Place], found: [Clue]) -> Topic {
  // Only the finished cliff can be won, whichever is shown.
  is_match = if app.is_peeking {
    mismatches(yours, app.dig().puzzle.real_cliff()).is_empty()
  } else {
    wrong.is_empty()
  }

  if is_match {
    return if app.dig().is_won() { :win } else { :spoiled_match }
  }

  match app.lens {
    :plain => if app.dig().is_won() { :win } else { :riddle }
    :trail => :trail
    :mismatches | :clue(_) if wrong.is_empty() => :peek_match
    :mismatches => :mismatches
    :clue(_) if found.is_empty() => :no_clue
    :clue(passed) => :clue(passed % found.size)  // The clues go round in a circle.
  }
}

pub fn Scene.draw(self, edit frame: Frame, side: Side, palette: ColorSupport) {
  // Nothing is faded or crossed out unless the message says why.
  claim if @topic is not :mismatches | :clue(_) {
    paint.spotlight never called and paint.crosses never called
  }

  if side is :yours and @forming is some(moving) { return paint.cliff(edit frame, moving, palette) }
  ground = if side is :yours { @yours } else { @reference }
  match @topic {
    :clue(at) if @clues[at].side == side =>
      paint.spotlight(edit frame, ground, @clues[at].places, palette)
    :mismatches => {
      paint.spotlight(edit frame, ground, @wrong, palette)
      if side is :yours { paint.crosses(edit frame, ground, @wrong, palette) }
    }
    else => paint.cliff(edit frame, ground, palette)
  }

  if @shows_trail and side is :yours { paint.trail(edit frame, ground, fossil.stops(@stages)) }
}

pub fn Scene.score(self) -> Run {
  if @wrong.is_empty() { return Run { text: "every cell matches", style: success } }
  Run { text: @wrong.size.with_noun("cell differs", "cells differ") }
}

pub fn Scene.fossil_report(self) -> List<Run> {
  headed("Your fossil:", @stages[@stages.size - 1].report())
}

const trail_note = "The yellow numbers mark where your fossil has rested before, in order. Step through time to watch it travel."

pub fn Scene.message(self, app: App) -> List<Run> {
  claim result.has(Run { text: "Solved! ", style: success }) == (@topic is :win)

  match @topic {
    :win => victory(app)
    :spoiled_match => headed(
      if app.is_peeking { "It matches the finished cliff now," } else { "It matches now," },
      "but your later events spoil it. Step forward and remove them.",
    )
    :riddle => [Run { text: app.dig().puzzle.riddle }]
    :trail => [Run { text: trail_note }]
    :peek_match => headed("It matches the peek.", "Press b to see the finished cliff.")
    :mismatches => headed(
      "× is a wrong cell.",
      if @clues.first() is some(clue) { "{clue.sentence()} (c: where)" } else { @advice() },
    )
    :clue(at) => headed("Clue {at + 1} of {@clues.size}:", @clues[at].sentence())
    :no_clue => headed("No clues:", @advice())
  }
}

fn Scene.advice(self) -> Text { advice.choose(@yours, @reference).sentence() }

fn headed(heading: Str, text: Str) -> List<Run> {
  [Run { text: heading, style: bold }, Run { text: " {text}" }]
}

fn victory(app: App) -> List<Run> {
  next = if app.is_museum_solved() and not is_in_field(app.current) {
    "(g: field sites)"
  } else {
    "(n: next cliff)"
  }

  [
    Run { text: "Solved! ", style: success },
    Run { text: "{app.dig().puzzle.label} " },
    Run { text: next, style: bold },
  ]
}
