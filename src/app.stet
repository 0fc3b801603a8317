// The state of the game, and what the player can do to it. It knows nothing about the screen.
import ./cliffs { puzzles }
import ./dig { Dig }

// A cliff stays solved, even if the player goes on to try other histories.
pub data Site { dig: Dig, is_solved: Bool = false }

// What's picked out on the cliffs. `clue` counts how many clues have been passed over.
pub type Lens = plain | trail | mismatches | clue(Size)

pub type App {
  pub readonly sites: List<Site>,
  pub readonly current: Size = 0,
  pub readonly lens: Lens = :plain,
}
  claim @current < @sites.size

pub type Command =
  | add(Size)
  | remove
  | move_earlier
  | move_later
  | clear
  | step_back
  | step_forward
  | go_to_start
  | go_to_end
  | next_cliff
  | previous_cliff
  | toggle_lens(Lens)
  | next_clue

pub fn App.new() -> App {
  App { sites: puzzles.map(puzzle => Site { dig: Dig.new(puzzle) }) }
}

pub fn App.dig(self) -> read Dig { @sites[@current].dig }

pub fn App.obey(edit self, command: Command) {
  count = @sites.size
  edit site = @sites[@current]
  match command {
    :add(choice) => if choice < site.dig.puzzle.offered.size { site.dig.add(choice) }
    :remove => site.dig.remove()
    :move_earlier => site.dig.move_earlier()
    :move_later => site.dig.move_later()
    :clear => site.dig = Dig.new(site.dig.puzzle)
    :step_back => site.dig.go_to(site.dig.now - 1)
    :step_forward => site.dig.go_to(site.dig.now + 1)
    :go_to_start => site.dig.go_to(0)
    :go_to_end => site.dig.go_to(site.dig.order.size)
    :next_cliff => (@current, @lens) = ((@current + 1) % count, :plain)
    :previous_cliff => (@current, @lens) = ((@current + count - 1) % count, :plain)
    :toggle_lens(lens) => @lens = if @lens == lens { :plain } else { lens }
    :next_clue => @lens = :clue(if @lens is :clue(passed) { passed + 1 } else { 0 })
  }

  if @dig().is_won() { @sites[@current].is_solved = true }
}
