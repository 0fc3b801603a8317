// Checks what a clue says about ages against the history itself.
import /src/contacts { Contact }
import /src/event { Event }
import /src/rock { Rock }

// When this layer was made. Granite is there from the start.
fn birth(events: [Event], layer: Rock) -> Int {
  if layer is :granite { return -1 }
  events.find_where(event => match event {
    :lay(rock, _) | :bury(rock, _, _) => rock == layer
    :intrude(..) => layer is :basalt
    else => false
  }) else panic("a clue names rock that was never made")
}

pub fn is_borne_out(contact: Contact, events: [Event]) -> Bool {
  match contact {
    :fault_cuts(lean, rock) =>
      events[birth(events, rock) + 1..].any(event => event is :slip(fault) and fault.lean == lean)
    :dike_cuts(rock) => birth(events, :basalt) > birth(events, rock)
    :laid_on(upper, lower) => birth(events, upper) > birth(events, lower)
  }
}
