// The two cliffs at the present time, and what's said about them.
import colors { ColorSupport }
import extra/tui { Frame, Run }
import ./advice
import ./app { App, Lens }
import ./atlas { is_in_field }
import ./clues { Clue, Side }
import ./event { Event, ground_after, replay }
import ./face { Place, are_mismatches, look_alike, mismatches }
import ./fossil { Stage }
import ./paint { bold, success }
import ./slice { Slice, fossil_count }

// All of this is worked out afresh from the history for each frame, so it can't go stale.
pub type Scene {
  lens: Lens,
  yours: Slice,
  // The cliff on the right, which is the finished one or the peek.
  reference: Slice,
  // The player's cliff on its way to `yours`, while an event is happening.
  forming: Slice?,
  wrong: List<Place>,
  // Whether `yours` matches the finished cliff, whichever is shown.
  matches_finished: Bool,
  clues: List<Clue>,
  stages: List<Stage>,
}

spec fn reference_history(app: App) -> [Event] {
  events = app.dig().puzzle.true_events()
  if app.is_peeking { events[..events.size - 1] } else { events }
}

pub fn Scene.new(app: App) -> Scene {
  claim result.lens == app.lens
  claim result.yours == replay(app.dig().past_events())
  claim (result.forming is none) == (app.frame() is none)
  claim if result.forming is some(moving) { fossil_count(moving) <= 1 }
  claim app.is_peeking or result.reference == app.dig().puzzle.real_cliff()
  claim result.reference == ground_after(reference_history(app))
  claim fossil_count(result.reference) <= 1
  claim are_mismatches(result.wrong, result.yours, result.reference)
  claim result.matches_finished == look_alike(result.yours, app.dig().puzzle.real_cliff())
  claim result.stages == fossil.journey(app.dig().past_events())
  claim result.stages.last() is some(stage) and stage.place == fossil.find(result.yours)
  claim result.clues
    == clues.find(result.yours, result.reference, app.dig().past_events(), reference_history(app))

  dig = app.dig()
  yours = dig.cliff_at(dig.now)
  reference_order = if app.is_peeking { dig.puzzle.peek_order() } else { dig.puzzle.true_order[..] }
  reference = dig.puzzle.build(reference_order)
  wrong = mismatches(yours, reference)
  matches_finished = if app.is_peeking {
    mismatches(yours, dig.puzzle.real_cliff()).is_empty()
  } else {
    wrong.is_empty()
  }

  past = dig.past_events()
  reference_events = dig.puzzle.events(reference_order)
  Scene {
    lens: app.lens,
    yours,
    reference,
    forming: app.frame().map(frame => dig.cliff_partway(frame)),
    wrong,
    matches_finished,
    clues: clues.find(yours, reference, past, reference_events),
    stages: fossil.journey(past),
  }
}

// The position of the clue that's being shown. They go round in a circle.
fn Scene.clue_index(self) -> Size? {
  if @matches_finished { return none }  // The message is about the match, even during a peek.
  if @lens is :clue(count) and @clues.size > 0 { count % @clues.size } else { none }
}

pub fn Scene.draw(self, edit frame: Frame, side: Side, palette: ColorSupport) {
  // Nothing is faded or crossed out while the message is of a win, or of a spoiled match.
  claim if @matches_finished or @lens is :plain {
    paint.spotlight never called and paint.crosses never called
  }

  if side is :yours and @forming is some(moving) { return paint.cliff(edit frame, moving, palette) }
  ground = if side is :yours { @yours } else { @reference }
  if @clue_index() is some(at) and @clues[at].side == side {
    paint.spotlight(edit frame, ground, @clues[at].places, palette)
  } else if @lens is :mismatches and @wrong.size > 0 and not @matches_finished {
    paint.spotlight(edit frame, ground, @wrong, palette)
    if side is :yours { paint.crosses(edit frame, ground, @wrong, palette) }
  } else {
    paint.cliff(edit frame, ground, palette)
  }

  if @lens is :trail and side is :yours { paint.trail(edit frame, ground, fossil.stops(@stages)) }
}

pub fn Scene.score(self) -> Run {
  if @wrong.is_empty() { return Run { text: "every cell matches", style: success } }
  Run { text: @wrong.size.with_noun("cell differs", "cells differ") }
}

pub fn Scene.fossil_report(self) -> List<Run> {
  headed("Your fossil:", @stages[@stages.size - 1].report())
}

const trail_note = "The yellow numbers mark where your fossil has rested before, in order. Step through time to watch it travel."

fn Scene.advice(self) -> Text { advice.choose(@yours, @reference).sentence() }

pub fn Scene.message(self, app: App) -> List<Run> {
  // Only a win is announced. A lens takes its place while an earlier time is on the screen.
  claim result.has(Run { text: "Solved! ", style: success })
    == (app.dig().is_won() and (@matches_finished or @lens is :plain))

  if @matches_finished {
    if app.dig().is_won() { return victory(app) }
    return headed(
      if app.is_peeking { "It matches the finished cliff now," } else { "It matches now," },
      "but your later events spoil it. Step forward and remove them.",
    )
  }

  match @lens {
    :plain => if app.dig().is_won() {
      victory(app)
    } else {
      [Run { text: app.dig().puzzle.riddle }]
    }
    :trail => [Run { text: trail_note }]
    :mismatches | :clue(_) if @wrong.is_empty() =>
      headed("It matches the peek.", "Press b to see the finished cliff.")
    :mismatches => headed(
      "× is a wrong cell.",
      if @clues.first() is some(clue) { "{clue.sentence()} (c: where)" } else { @advice() },
    )
    :clue(_) => {
      at = @clue_index() else return headed("No clues:", @advice())
      headed("Clue {at + 1} of {@clues.size}:", @clues[at].sentence())
    }
  }
}

fn headed(heading: Str, text: Str) -> List<Run> {
  [Run { text: heading, style: bold }, Run { text: " {text}" }]
}

fn victory(app: App) -> List<Run> {
  next = if app.is_museum_solved() and not is_in_field(app.current) {
    "(g: field sites)"
  } else {
    "(n: next cliff)"
  }

  [
    Run { text: "Solved! ", style: success },
    Run { text: "{app.dig().puzzle.label} " },
    Run { text: next, style: bold },
  ]
}
