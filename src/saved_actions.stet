// The actions that earlier consoles saved, each to be taken again just after its feed line.
import ./action { Action }
import ./portal { Portal, SessionId }

pub type SavedActions {
  // Those whose feed lines haven't been used, by the number of that line.
  pub readonly untried: Map<Int, List<Action>> = Map(),
  // How many haven't been taken, whether or not they've been tried.
  pub readonly untaken: Int,
}
  claim every number, actions in @untried {
    every saved in actions { saved.after_line == number }
  }

pub fn SavedActions.new(take actions: List<Action>) -> SavedActions {
  var all = SavedActions { untaken: actions.size }
  for saved in take actions { all.untried.get_or_insert(saved.after_line, []).push(saved) }
  all
}

// Tries the actions that were saved just after a line, in their order.
pub fn SavedActions.restore(edit self, edit portal: Portal, line_number: Size) {
  claim portal.follows(old portal, []) and portal.latest == (old portal).latest

  // Each is tried just after its own line, and is then gone, so it can't be taken again.
  claim before take_again(_, saved) { saved.after_line == line_number }
  claim take_again.calls.size == ((old @untried).get(line_number)?.size else 0)
  claim every number: Int {
    @untried.get(number) == if number == line_number { none } else { (old @untried).get(number) }
  }

  for saved in @untried.swap_remove(line_number) else return {
    if take_again(edit portal, saved) { @untaken -= 1 }
  }
}

// Returns false if the action doesn't fit, as when it was saved with another feed.
fn take_again(edit portal: Portal, saved: Action) -> Bool {
  claim portal.follows(old portal, []) and portal.latest == (old portal).latest

  // It changes only the session that it names, and only at the time that it gives.
  claim every id: SessionId {
    if (old portal).sessions.has(id) and portal.sessions.get(id) != (old portal).sessions.get(id) {
      portal.latest?.tick == saved.at.moment
        and portal.mac(id) == saved.mac
        and portal.username(id) == saved.user
    }
  }

  if portal.latest?.tick != saved.at.moment { return false }
  id = portal.find(saved.mac, saved.user) else return false
  portal.perform(id, saved.command(), saved.signature())
}
