// The player's work on one puzzle: the history that she has arranged, and where she stands in it.
import ./event { Event, FrameNumber, is_built_by }
import ./face { look_alike }
import ./puzzle { Puzzle, is_history }
import ./slice { Slice, fossil_count }

// `now` is how many of the events in `order` have happened.
pub type Dig { pub readonly puzzle: Puzzle, pub readonly order: List<Size>, pub readonly now: Size }
  claim @now <= @order.size
  claim is_history(@order, @puzzle.offered.size)

pub fn Dig.new(take puzzle: Puzzle) -> Dig { Dig { puzzle, order: [], now: 0 } }

// The events that have happened, and those still to come.
pub spec fn past(dig: Dig) -> [Size] { dig.order[..dig.now] }
pub spec fn future(dig: Dig) -> [Size] { dig.order[dig.now..] }

// The player's cliff when this many of her events have happened.
pub fn Dig.cliff_at(self, time: Size) -> Slice {
  require time <= @order.size
  claim is_built_by(@puzzle.events(@order[..time]), result)
  claim fossil_count(result) <= 1

  @puzzle.build(@order[..time])
}

pub fn Dig.past_events(self) -> List<Event> { @puzzle.events(@order[..@now]) }

// The event that has just happened.
pub fn Dig.latest_event(self) -> Event? {
  if @now == 0 { none } else { @puzzle.offered[@order[@now - 1]] }
}

// The player's cliff while the latest event is still happening.
pub fn Dig.cliff_partway(self, frame: FrameNumber) -> Slice {
  claim fossil_count(result) <= 1

  latest = @latest_event() else return @cliff_at(0)
  var ground = @cliff_at(@now - 1)
  prove @past_events().count(event => event is :bury(..)) <= 1
  latest.partway(frame).happen_to(edit ground)
  ground
}

// It's the whole history that's judged, wherever she stands in it.
pub fn Dig.is_won(self) -> Bool {
  claim result == look_alike(@puzzle.build(@order), @puzzle.real_cliff())

  @puzzle.is_won_by(@order)
}

// Goes to this time, or to the nearer end of the history if it has no such time.
pub fn Dig.go_to(edit self, time: Int) {
  claim identical(self, Dig { ..old self, now: @now })
  claim @now == min(max(time, 0), @order.size)

  @now = time.clamp(0, @order.size)
}

pub spec fn all_but(order: [Size], choice: Size) -> [Size] {
  order.filter(other => other != choice)
}

proof fn drops_just_one(order: [Size], choice: Size) {
  require order.count(other => other == choice) <= 1
  claim if not order.has(choice) { all_but(order, choice) == order }
  claim every at, other in order {
    if other == choice { all_but(order, choice) == order.without(at) }
  }

  if order.size > 0 { drops_just_one(order[..order.size - 1], choice) }
}

// Whether this event is now the latest, and all the others are where they were.
pub spec fn is_added(before: Dig, after: Dig, choice: Size) -> Bool {
  after.puzzle == before.puzzle
    and past(after) == all_but(past(before), choice) + [choice]
    and future(after) == all_but(future(before), choice)
}

// Makes an offered event happen next. If it's in the history already, it moves from where it was.
pub fn Dig.add(edit self, choice: Size) {
  require choice < @puzzle.offered.size
  claim is_added(old self, self, choice)

  proof drops_just_one(past(self), choice)
  proof drops_just_one(future(self), choice)
  if @order.find(choice) is some(at) {
    _ = @order.remove(at)
    if at < @now { @now -= 1 }
  }

  @order.insert(@now, choice)
  @now += 1
}

// Whether the latest event has gone, if there was one, and all the others are where they were.
pub spec fn is_latest_removed(before: Dig, after: Dig) -> Bool {
  after.puzzle == before.puzzle
    and after.now == max(before.now - 1, 0)
    and past(after).is_prefix_of(past(before))
    and future(after) == future(before)
}

// Takes the latest event out of the history.
pub fn Dig.remove(edit self) {
  claim is_latest_removed(old self, self)

  if @now == 0 { return }
  @now -= 1
  _ = @order.remove(@now)
}

// Whether the latest event is the same one, and all the others are in the same order.
pub spec fn only_latest_moved(before: Dig, after: Dig) -> Bool {
  if before.now == 0 or after.now == 0 { return after == before }
  after.puzzle == before.puzzle
    and past(after).last() == past(before).last()
    and after.order.without(after.now - 1) == before.order.without(before.now - 1)
}

// These two move the latest event one step through the history, and the player goes with it.
pub fn Dig.move_earlier(edit self) {
  claim only_latest_moved(old self, self)
  claim @now == old @now - Int(old @now > 1)

  if @now < 2 { return }
  @order.swap(@now - 2, @now - 1)
  @now -= 1
}

pub fn Dig.move_later(edit self) {
  claim only_latest_moved(old self, self)
  claim @now == old @now + Int(0 < old @now < @order.size)

  if @now == 0 or @now == @order.size { return }
  @order.swap(@now - 1, @now)
  @now += 1
}
