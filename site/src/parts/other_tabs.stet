// How a form or a dialog notices another tab's work while it's open. Go by what yours does:
// - If it saves typing over a record, it needs `record_watch`, which a FormDialog has built in.
// - If it saves a decision, a promise or a pin, it needs `decision_watch`.
// - If it offers a choice of packets or issues, it also needs `selection_among`.
import ../rules/decisions { Decisions }
import ../rules/pieces { Piece }
import ../store

pub view OutdatedAlert() {
  <p class="alert warning" role="alert">
    "Another tab has changed this since you opened the form. Copy anything that you need, and "
    "open it again."
  </p>
}

// `saved` is what the register now has for all that a form relies on, and it has changed while it
// isn't as it was. A record that has gone has changed for good, since whatever is in its place
// later may be another.
pub helper record_watch<T: Equal + Copy + Owned>(saved: T, has_gone: Bool = false) {
  pub var opened_with = saved
  var has_ever_gone = false
  pub live has_changed = has_gone or @has_ever_gone or saved != @opened_with

  pub fn start_over() { @opened_with = saved }

  task remember {
    run while has_gone

    @has_ever_gone = true
  }
}

// Notices a change to these pieces' decisions. It goes step by step and never forgets one, since
// several changes together can look like a pin that has only followed its issue.
pub helper decision_watch(pieces: [Piece]) {
  live now = Decisions(pieces, store.register.schedule)
  var last_seen: Decisions? = @now
  pub live has_changed = not (@last_seen is some(seen) and seen.are_kept_in(@now))

  task follow {
    restart on @now

    @last_seen = if @has_changed { none } else { @now }
  }
}

// The editor's choice among things that another tab can take away, where a T is one of the types in
// rules/identities.stet. Once the chosen one isn't on offer, nothing is selected until she chooses
// again.
pub helper selection_among<T: Equal + Copy + Owned>(offered: [T], start: T? = none) {
  var picked = start
  var has_chosen = start is not none
  pub live position: Size? = if @picked is some(it) { offered.find(it) } else { none }
  pub live has_lapsed = @has_chosen and @position is none

  pub fn choose(thing: T) {
    @picked = some(thing)
    @has_chosen = true
  }

  task forget {
    run while @has_lapsed

    @picked = none
  }
}
