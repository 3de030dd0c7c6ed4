// What a dialog needs in order to notice another tab's work while it's open.
import ../rules/pieces { Piece }
import ../rules/terms { Terms }
import ../store

pub view OutdatedAlert() {
  <p class="alert warning" role="alert">
    "Another tab has changed this since you opened the form. Copy anything that you need, and "
    "open it again."
  </p>
}

// Notices a change to these pieces' terms. It goes step by step and never forgets one, since
// several changes together can look like a pin that has only followed its issue.
pub helper terms_watch(pieces: [Piece]) {
  live now = Terms(pieces, store.register.schedule)
  var last_seen: Terms? = @now
  pub live has_changed = not (@last_seen is some(terms) and terms.are_kept_in(@now))

  task follow {
    restart on @now

    @last_seen = if @has_changed { none } else { @now }
  }
}
