// The events that a history is made of.
import ./rock { Rock, Sediment }
import ./slice { Across, Fault, Height, Rise, Rows, Slice, Surface, cliff_height, fossil_count }

pub type Event =
  | lay(rock: Sediment, depth: Rows)
  | bury(rock: Sediment, depth: Rows, shell_at: Across)
  | tilt(Rise)
  | fold(center: Across, rise: Rise)
  | slip(Fault)
  | intrude(left: Across, height: Height)
  | erode(Surface)

// Whether `after` is what this event makes of `before`.
pub spec fn is_outcome(event: Event, before: Slice, after: Slice) -> Bool {
  match event {
    :lay(rock, depth) => slice.is_laid(before, after, rock, depth, none)
    :bury(rock, depth, shell_at) => slice.is_laid(before, after, rock, depth, shell_at)
    :tilt(rise) => slice.is_tilted(before, after, rise)
    :fold(center, rise) => slice.is_folded(before, after, center, rise)
    :slip(fault) => slice.is_slipped(before, after, fault)
    :intrude(left, height) => slice.is_intruded(before, after, left, height)
    :erode(surface) => slice.is_eroded(before, after, surface)
  }
}

pub fn Event.happen_to(self, edit ground: Slice) {
  claim is_outcome(self, old ground, ground)
  claim fossil_count(ground) <= fossil_count(old ground) + Int(self is :bury(..))

  match self {
    :lay(rock, depth) => ground.lay(rock, depth)
    :bury(rock, depth, shell_at) => ground.lay(rock, depth, shell_at)
    :tilt(rise) => ground.tilt(rise)
    :fold(center, rise) => ground.fold(center, rise)
    :slip(fault) => ground.slip(fault)
    :intrude(left, height) => ground.intrude(left, height)
    :erode(surface) => ground.erode(surface)
  }
}

// The rock that this event adds to the ground.
pub fn Event.new_rock(self) -> Rock? {
  match self {
    :lay(rock, _) | :bury(rock, _, _) => rock
    :intrude(..) => :basalt
    :tilt(_) | :fold(..) | :slip(_) | :erode(_) => none
  }
}

// An event is shown happening over this many frames.
pub const frame_count = 8
pub type FrameNumber = Int where 0 <= it < frame_count

// A lesser event, which leaves the ground as it looks at this frame.
pub fn Event.partway(self, frame: FrameNumber) -> Event {
  match self {
    :lay(rock, depth) => :lay(rock, share(depth, frame))
    :bury(rock, depth, shell_at) => :bury(rock, share(depth, frame), shell_at)
    :tilt(rise) => :tilt(share(rise, frame))
    :fold(center, rise) => :fold(center, share(rise, frame))
    :slip(fault) => :slip(Fault { ..fault, slip: share(fault.slip, frame) })
    :intrude(left, height) => :intrude(left, min(height, share(cliff_height, frame)))
    :erode(surface) => {
      above = max(cliff_height - surface.height, 0)
      :erode(Surface { ..surface, height: surface.height + above - share(above, frame) })
    }
  }
}

fn share(whole: Int, frame: FrameNumber) -> Int { whole * frame / frame_count }

// Whether this ground comes of bare granite by these events, each in its turn.
pub spec fn is_built_by(events: [Event], ground: Slice) -> Bool {
  latest = events.last() else return slice.is_bare(ground)
  any before: Slice {
    is_built_by(events[..events.size - 1], before) and is_outcome(latest, before, ground)
  }
}

// The ground, with the events that built it.
pub data Cliff { ground: read Slice, history: [Event] }

// This is only for proofs, which can't make a call that edits its argument.
fn Event.applied_to(self, take ground: Slice) -> Slice {
  @happen_to(edit ground)
  ground
}

// `is_built_by` leaves a fold's curve open. This is the one exact ground, so it shows that two
// replays agree.
pub spec fn ground_after(events: [Event]) -> Slice {
  latest = events.last() else return Slice.new()
  latest.applied_to(ground_after(events[..events.size - 1]))
}

// The ground after these events, starting from bare granite.
pub fn replay(events: [Event]) -> Slice {
  claim result == ground_after(events)
  claim is_built_by(events, result)
  claim fossil_count(result) <= events.count(event => event is :bury(..))

  var ground = Slice.new()
  for at, event in events {
    invariant ground == ground_after(events[..at])
    invariant is_built_by(events[..at], ground)
    invariant fossil_count(ground) <= events[..at].count(each => each is :bury(..))

    event.happen_to(edit ground)
  }

  ground
}

pub fn Event.title(self) -> Text {
  match self {
    :lay(rock, _) => "Lay down {rock.name}"
    :bury(rock, _, _) => "Bury fossil in {rock.name}"
    :tilt(rise) => if rise > 0 { "Tilt, right side up" } else { "Tilt, left side up" }
    :fold(_, rise) => if rise > 0 { "Fold into an arch" } else { "Fold into a trough" }
    :slip(fault) => if fault.slip > 0 { "Thrust up a fault" } else { "Drop down a fault" }
    :intrude(..) => "Inject a magma dike"
    :erode(surface) => if surface.river_at is none { "Wear the top flat" } else { "Carve a valley" }
  }
}

// One word, for the timeline.
pub fn Event.short_title(self) -> Text {
  match self {
    :lay(rock, _) | :bury(rock, _, _) => rock.name
    :tilt(_) => "tilt"
    :fold(..) => "fold"
    :slip(fault) => if fault.slip > 0 { "thrust" } else { "drop" }
    :intrude(..) => "dike"
    :erode(surface) => if surface.river_at is none { "wear" } else { "valley" }
  }
}
