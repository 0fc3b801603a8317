// The state of the game, and what the player can do to it. It knows nothing about the screen.
import ./atlas { SiteNumber, is_in_field, museum_size, parse_number, puzzle_at }
import ./dig { Dig, is_added, is_latest_removed, only_latest_moved }
import ./event { FrameNumber, frame_count }
import ./app_spec {
  changes_only_current_site, destination, has_same_histories, has_same_progress, is_done, is_edit,
  is_untouched, peeks_after,
}

// A cliff stays solved, even if the player goes on to try other histories.
pub data Site { dig: Dig, is_solved: Bool = false }

fn Site.new(number: SiteNumber) -> Site { Site { dig: Dig.new(puzzle_at(number)) } }

// What's picked out on the cliffs. `clue` counts how many clues have been passed over.
pub type Lens = plain | trail | mismatches | clue(Size)

// A replay rests for this many frames at its start, and after each event.
const rest_frames = 5

type Motion =
  // The latest event is being seen to happen. In a replay, a rest follows by itself.
  | happening(frame: FrameNumber, is_replay: Bool)
  // A replay is waiting to go on to the next event, or to end.
  | resting(frame: Size)

const max_digits = 4

// Which site to go to. `is_refused` says that the last entry was no site's number.
pub data Question { digits: Text = "", is_refused: Bool = false }

pub type App {
  // Those that the player has been to.
  pub readonly sites: Map<SiteNumber, Site>,
  pub readonly current: SiteNumber,
  pub readonly lens: Lens = :plain,
  // Whether the real cliff is shown as it stood one event ago.
  pub readonly is_peeking: Bool = false,
  pub readonly shows_help: Bool = false,
  pub readonly question: Question? = none,
  motion: Motion? = none,
}
  claim @sites.has(@current)
  // A number has the same puzzle, whatever the player has done.
  claim every number, site in @sites { site.dig.puzzle == puzzle_at(number) }

// What the player can do to her history.
pub type Action =
  | add(Size)
  | remove
  | move_earlier
  | move_later
  | clear
  | step_back
  | step_forward
  | go_to_start
  | go_to_end

// What the player can do while the question is open.
pub type Reply = digit(Char) | erase | go | cancel

pub type Command =
  | dig(Action)
  | toggle_replay
  | next_cliff
  | previous_cliff
  | ask_for_site
  | reply(Reply)
  | toggle_lens(Lens)
  | next_clue
  | toggle_peek
  | put_away
  | toggle_help

pub fn App.new(start: SiteNumber = 1) -> App {
  claim result.current == start and not result.is_peeking
  claim every _, site in result.sites { is_untouched(site) }

  var sites = Map<SiteNumber, Site>()
  sites[start] = Site.new(start)
  App { sites, current: start }
}

pub fn App.dig(self) -> read Dig { @sites[@current].dig }

pub fn App.is_solved(self, number: SiteNumber) -> Bool { @sites.get(number)?.is_solved == true }

pub fn App.is_museum_solved(self) -> Bool {
  @sites.count((number, site) => not is_in_field(number) and site.is_solved) == museum_size
}

pub fn App.field_sites_solved(self) -> Size {
  @sites.count((number, site) => is_in_field(number) and site.is_solved)
}

pub fn App.is_moving(self) -> Bool { @motion is not none }

// How far the latest event has got, or none if it's over.
pub fn App.frame(self) -> FrameNumber? {
  claim @is_moving() or result is none

  if @motion is some(:happening(frame, _)) { frame } else { none }
}

pub fn App.obey(edit self, command: Command) {
  claim @current == destination(old self, command)
  claim @is_peeking == peeks_after(old self, command)
  claim if command is :toggle_peek { identical(self, App { ..old self, is_peeking: @is_peeking }) }
  claim if command is :dig(action) { is_done(action, (old self).dig(), @dig()) }
  claim changes_only_current_site(old self, self)
  claim (command is :dig(action) and is_edit(action)) or has_same_histories(old self, self)
  claim command is :dig(_) | :toggle_replay or has_same_progress(old self, self)

  match command {
    :toggle_lens(lens) => @lens = if @lens == lens { :plain } else { lens }
    :next_clue => @lens = :clue(if @lens is :clue(passed) { passed + 1 } else { 0 })
    :toggle_peek => @is_peeking = not @is_peeking
    :put_away => @put_away()
    :toggle_help => @shows_help = not @shows_help
    :next_cliff => @visit(atlas.next(@current))
    :previous_cliff => @visit(atlas.previous(@current))
    :ask_for_site => @question = Question {}
    :reply(reply) => @take_reply(reply)
    :toggle_replay => @toggle_replay()
    :dig(action) => @act(action)
  }
}

fn App.take_reply(edit self, reply: Reply) {
  var question = @question else return
  match reply {
    :digit(digit) => if question.digits.size < max_digits {
      @question = Question { digits: "{question.digits}{digit}" }
    }
    :erase => {
      _ = question.digits.pop()
      @question = question
    }
    :go => if parse_number(question.digits) is some(number) {
      @question = none
      @visit(number)
    } else {
      @question = Question { is_refused: true }
    }
    :cancel => @question = none
  }
}

fn App.visit(edit self, number: SiteNumber) {
  if not @sites.has(number) { @sites[number] = Site.new(number) }
  @current = number
  @put_away()
  @motion = none
}

fn App.put_away(edit self) {
  @lens = :plain
  @is_peeking = false
}

// An action never waits for an event to finish. It cuts that short, and stops a replay.
fn App.act(edit self, action: Action) {
  claim is_done(action, (old self).dig(), @dig())
  claim changes_only_current_site(old self, self)
  claim is_edit(action) or has_same_histories(old self, self)
  claim @is_peeking == old @is_peeking

  edit site = @sites[@current]
  if action is :add(choice) and choice >= site.dig.puzzle.offered.size { return }
  was = site.dig.now
  match action {
    :add(choice) => site.dig.add(choice)
    :remove => site.dig.remove()
    :move_earlier => site.dig.move_earlier()
    :move_later => site.dig.move_later()
    :clear => site.dig = Dig.new(site.dig.puzzle)
    :step_back => site.dig.go_to(was - 1)
    :step_forward => site.dig.go_to(was + 1)
    :go_to_start => site.dig.go_to(0)
    :go_to_end => site.dig.go_to(site.dig.order.size)
  }

  if site.dig.is_won() { site.is_solved = true }
  is_new_event = action is :add(_) or (action is :step_forward and site.dig.now > was)
  @motion = if is_new_event { :happening(0, is_replay: false) } else { none }
}

fn App.toggle_replay(edit self) {
  if @motion is some(:happening(_, true) | :resting(_)) {
    @motion = none
    return
  }

  @act(:go_to_start)
  @motion = :resting(0)
}

pub fn App.advance_frame(edit self) {
  claim changes_only_current_site(old self, self) and has_same_histories(old self, self)
  claim @is_peeking == old @is_peeking

  motion = @motion else return
  match motion {
    :happening(frame, is_replay) if frame + 1 < frame_count =>
      @motion = :happening(frame + 1, is_replay)
    :happening(_, is_replay) => @motion = if is_replay { :resting(0) } else { none }
    :resting(frame) if frame + 1 < rest_frames => @motion = :resting(frame + 1)
    :resting(_) if @dig().now < @dig().order.size => {
      @act(:step_forward)
      @motion = :happening(0, is_replay: true)
    }
    :resting(_) => @motion = none
  }
}
