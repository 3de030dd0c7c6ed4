// A translation's permission, without which it's projected into no issue.
import time { Date }
import ../rules/dates { day_text }
import ../rules/pieces { Permission, Piece }
import ../rules/spelling { looks_blank }
import ../store
import ./form_dialog { FormDialog }

pub fn set_permission(piece: Piece, permission: Permission?) -> ignorable Bool {
  id = piece.id
  verb = if permission is none { "Removed" } else { "Recorded" }
  store.change(
    "{verb} the permission for “{piece.title}”.",
    it => it.amend(id, found => found.set_permission(permission)),
  )
}

pub view PermissionLine(piece: Piece, on.record) {
  if piece.translation?.permission is some(permission) {
    <p class="permission muted">
      "Permission from " <bdi>{permission.granted_by}</bdi> ", {day_text(permission.granted_on)}"
    </p>
  } else if piece.lacks_permission() and piece.status is :reading | :accepted(_) {
    <p class="permission">
      <span class="warning">"No permission yet. "</span>
      <button class="link" aria-label="Record permission for {piece.title}" on.click={on.record()}>
        "Record permission"
      </button>
    </p>
  }
}

pub view PermissionDialog(piece: Piece, on.close) {
  var granted_by = ""
  var granted_on: Date? = store.today

  fn save() {
    permission = Permission { granted_by: @granted_by.trim(), granted_on: @granted_on else return }
    if set_permission(piece, permission) { on.close() }
  }

  <FormDialog
    heading="Permission for “{piece.title}”"
    saved={(piece.writer, piece.translation)}
    can_submit={not looks_blank(@granted_by)}
    on.submit={save()}
    on.close={on.close()}
  >
    <label>
      "Granted by"
      <input dir="auto" aria-label="Granted by" value={edit @granted_by}/>
      <small>"The writer, their estate or their publisher, or else “the public domain”."</small>
    </label>
    <label>
      "Granted on" <input type="date" required max="{store.today}" value={edit @granted_on}/>
    </label>
  </FormDialog>
}
