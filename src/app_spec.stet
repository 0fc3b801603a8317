// The terms that app.stet's claims use, to say what a command may change. None of this runs.
import ./app { Action, App, Command, Site }
import ./atlas { SiteNumber, parse_number }
import ./dig { Dig, is_added, is_latest_removed, only_latest_moved }

pub spec fn is_untouched(site: Site) -> Bool { site.dig.order.is_empty() and not site.is_solved }

// Whether a tick is kept, is only given for a win, and is given for any change that makes a win.
spec fn has_right_tick(before: Site, after: Site) -> Bool {
  is_earned = before.is_solved or after.dig.is_won()
  after == before or (after.dig.puzzle == before.dig.puzzle and after.is_solved == is_earned)
}

pub spec fn is_edit(action: Action) -> Bool {
  action is :add(_) | :remove | :move_earlier | :move_later | :clear
}

// Whether no site is forgotten, and any new one has no history and no tick.
spec fn only_adds_untouched_sites(before: App, after: App) -> Bool {
  (every number, _ in before.sites { after.sites.has(number) })
    and every number, site in after.sites { before.sites.has(number) or is_untouched(site) }
}

pub spec fn has_same_histories(before: App, after: App) -> Bool {
  only_adds_untouched_sites(before, after) and every number, was in before.sites {
    after.sites.get(number) is some(site) and site.dig.order == was.dig.order
  }
}

// Whether each site has kept its history, its present time and its tick.
pub spec fn has_same_progress(before: App, after: App) -> Bool {
  only_adds_untouched_sites(before, after)
    and every number, was in before.sites { after.sites.get(number) == was }
}

// Whether only the cliff on the screen has changed, and its tick is right.
pub spec fn changes_only_current_site(before: App, after: App) -> Bool {
  only_adds_untouched_sites(before, after) and every number, was in before.sites {
    after.sites.get(number) is some(site)
      and if number == before.current { has_right_tick(was, site) } else { site == was }
  }
}

// Whether the action has been done. That a step keeps the history is `has_same_histories`.
pub spec fn is_done(action: Action, before: Dig, after: Dig) -> Bool {
  now = before.now
  end = before.order.size
  match action {
    :add(choice) => if choice < before.puzzle.offered.size {
      is_added(before, after, choice)
    } else {
      after == before
    }
    :remove => is_latest_removed(before, after)
    :move_earlier => only_latest_moved(before, after) and after.now == now - Int(now > 1)
    :move_later => only_latest_moved(before, after) and after.now == now + Int(0 < now < end)
    :clear => after.order.is_empty()
    :step_back => after.now == max(now - 1, 0)
    :step_forward => after.now == min(now + 1, end)
    :go_to_start => after.now == 0
    :go_to_end => after.now == end
  }
}

// The site that this command leaves on the screen.
pub spec fn destination(app: App, command: Command) -> SiteNumber {
  match command {
    :next_cliff => atlas.next(app.current)
    :previous_cliff => atlas.previous(app.current)
    :reply(:go) => {
      question = app.question else return app.current
      parse_number(question.digits) else app.current
    }
    else => app.current
  }
}

// Whether this command leaves the peek on.
pub spec fn peeks_after(app: App, command: Command) -> Bool {
  match command {
    :toggle_peek => not app.is_peeking
    :put_away | :next_cliff | :previous_cliff => false
    :reply(:go) => app.is_peeking
      and not (app.question is some(question) and parse_number(question.digits) is not none)
    else => app.is_peeking
  }
}
