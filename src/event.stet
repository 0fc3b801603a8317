// The events that a history is made of.
import ./rock { Sediment }
import ./slice { Across, Fault, Height, Rise, Rows, Slice, Surface }

pub type Event =
  | lay(rock: Sediment, depth: Rows)
  | bury(rock: Sediment, depth: Rows, shell_at: Across)
  | tilt(Rise)
  | fold(center: Across, rise: Rise)
  | slip(Fault)
  | intrude(left: Across, height: Height)
  | erode(Surface)

pub fn Event.happen_to(self, edit ground: Slice) {
  match self {
    :lay(rock, depth) => ground.lay(rock, depth)
    :bury(rock, depth, shell_at) => ground.lay(rock, depth, shell_at)
    :tilt(rise) => ground.tilt(rise)
    :fold(center, rise) => ground.fold(center, rise)
    :slip(fault) => ground.slip(fault)
    :intrude(left, height) => ground.intrude(left, height)
    :erode(surface) => ground.erode(surface)
  }
}

// The ground after these events, starting from bare granite.
pub fn replay(events: [Event]) -> Slice {
  var ground = Slice.new()
  for event in events { event.happen_to(edit ground) }
  ground
}

pub fn Event.title(self) -> Text {
  match self {
    :lay(rock, _) => "Lay down {rock.name}"
    :bury(rock, _, _) => "Bury fossil in {rock.name}"
    :tilt(rise) => if rise > 0 { "Tilt up at the right" } else { "Tilt up at the left" }
    :fold(_, rise) => if rise > 0 { "Fold into an arch" } else { "Fold into a trough" }
    :slip(fault) => if fault.slip > 0 { "Thrust up a fault" } else { "Drop down a fault" }
    :intrude(..) => "Inject a magma dike"
    :erode(surface) => if surface.river_at is none { "Wear the top flat" } else { "Carve a valley" }
  }
}

// One word, for the timeline.
pub fn Event.short_title(self) -> Text {
  match self {
    :lay(rock, _) | :bury(rock, _, _) => rock.name
    :tilt(_) => "tilt"
    :fold(..) => "fold"
    :slip(fault) => if fault.slip > 0 { "thrust" } else { "drop" }
    :intrude(..) => "dike"
    :erode(surface) => if surface.river_at is none { "wear" } else { "valley" }
  }
}
