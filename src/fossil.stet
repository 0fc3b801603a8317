// Following the fossil's cell through time.
import ./event { Event, ground_after }
import ./face { Place }
import ./slice { Slice, margin }

// Where the fossil is, whether or not that's in view.
pub fn find(ground: Slice) -> Place? {
  claim if result is some(place) {
    ground.at(place.x, place.y) is some(cell) and cell.rock is :fossil
  }

  claim if result is none {
    every column in ground.columns {
      every cell in column.cells { cell.rock != :fossil }
    }
  }

  for i, column in ground.columns {
    if column.cells.find_where(cell => cell.rock is :fossil) is some(at) {
      return Place { x: i - margin, y: column.floor + at }
    }
  }

  none
}

// What one event did to the fossil.
pub type Change =
  | not_yet_buried
  | never_buried     // The sediment didn't reach the shell.
  | set_in_thin_bed  // The sediment reached the shell, but left nothing above it.
  | buried
  | moved(right: Int, up: Int)
  | covered
  | uncovered
  | undisturbed
  | melted
  | worn_away
  | already_lost

// The fossil at one time. `cover` is the number of cells above it.
pub data Stage { change: Change = :not_yet_buried, place: Place? = none, cover: Int = 0 }

// Whether the stage has the number of cells that lie above the fossil in this ground.
spec fn has_right_depth(stage: Stage, ground: Slice) -> Bool {
  now = stage.place else return true
  ground.columns.get(now.x + margin) is some(column)
    and stage.cover == slice.above(column, now.y + 1).size
}

// Whether a move is reported just when there was one, and with its true distance.
spec fn has_right_move(before: Stage, after: Stage) -> Bool {
  was = before.place else return true
  now = after.place else return true
  if after.change is :moved(right, up) {
    now != was and now.x == was.x + right and now.y == was.y + up
  } else {
    now == was
  }
}

// Whether the stage has a fossil with rock right on top of it in this ground.
spec fn is_under_rock(stage: Stage, ground: Slice) -> Bool {
  stage.place is some(now) and ground.at(now.x, now.y + 1) is not none
}

// Whether a burial is reported just when the fossil is new, and has something above it.
spec fn has_right_burial(before: Stage, after: Stage) -> Bool {
  is_new = before.place is none and after.place is not none
  (after.change is :buried) == (is_new and after.cover > 0)
}

fn Stage.after(self, event: Event, ground: Slice) -> Stage {
  claim result.place == find(ground)
  claim has_right_depth(result, ground) and has_right_move(self, result)
  claim has_right_burial(self, result)

  place = find(ground) else return Stage { change: @reason_for_absence(event) }
  cover = ground.columns[place.x + margin].top() - place.y - 1
  before = @place
    else return Stage { change: if cover > 0 { :buried } else { :set_in_thin_bed }, place, cover }

  change: Change = if place != before {
    :moved(place.x - before.x, place.y - before.y)
  } else if cover > @cover {
    :covered
  } else if cover < @cover {
    :uncovered
  } else {
    :undisturbed
  }

  Stage { change, place, cover }
}

fn Stage.reason_for_absence(self, event: Event) -> Change {
  if @place is not none {
    return if event is :intrude(..) { :melted } else { :worn_away }
  }

  if @change != :not_yet_buried { return :already_lost }
  if event is :bury(..) { :never_buried } else { :not_yet_buried }
}

// A stage for the start of time, and one after each event.
pub fn journey(events: [Event]) -> List<Stage> {
  claim result.size == events.size + 1
  claim every time, stage in result { stage.place == find(ground_after(events[..time])) }
  claim every time, stage in result { has_right_depth(stage, ground_after(events[..time])) }
  claim every time in 1..result.size { has_right_move(result[time - 1], result[time]) }
  claim every time in 1..result.size { has_right_burial(result[time - 1], result[time]) }

  // A fossil is never called buried when nothing lies on it.
  claim every time, stage in result {
    if stage.change is :buried { is_under_rock(stage, ground_after(events[..time])) }
  }

  var ground = Slice.new(), stages: List<Stage> = [Stage {}]
  for at, event in events {
    invariant ground == ground_after(events[..at]) and stages.size == at + 1

    event.happen_to(edit ground)
    stages.push(stages[at].after(event, ground))
  }

  stages
}

// The places where the fossil has rested, oldest first.
pub fn stops(stages: [Stage]) -> List<Place> {
  var places = stages.filter_map(stage => stage.place)
  places.dedup()
  places
}

fn movement(right: Int, up: Int) -> Text {
  var parts = List<Text>()
  if up != 0 {
    parts.push("{up.abs()} {if up > 0 { "up" } else { "down" }}")
  }

  if right != 0 {
    parts.push("{right.abs()} {if right > 0 { "right" } else { "left" }}")
  }

  parts.join(" and ")
}

fn Change.phrase(self) -> Text {
  match self {
    :not_yet_buried => "not buried yet"
    :never_buried => "left on high ground, where it rotted"
    :set_in_thin_bed => "set in a thin bed"
    :buried => "buried"
    :moved(right, up) => "carried {movement(right, up)}"
    :covered => "covered deeper"
    :uncovered => "brought nearer the surface"
    :undisturbed => "undisturbed"
    :melted => "melted by the magma"
    :worn_away => "worn away"
    :already_lost => "lost for good"
  }
}

pub fn Stage.report(self) -> Text {
  place = @place else return "{@change.phrase()}."
  depth: Text = if @cover == 0 { "at the surface" } else { "{@cover} deep" }
  "{@change.phrase()}. It lies {depth}{if place.is_in_view() { "" } else { ", out of view" }}."
}
