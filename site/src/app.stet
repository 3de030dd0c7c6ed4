// The rules are in rules/, the state is in store.stet, and the views are in screens/ and parts/.
import calls { CallError }
import widgets/dialog
import ./rules/intake
import ./rules/packets { Packet }
import ./rules/pins
import ./rules/register { Register }
import ./rules/schedule { Schedule }
import ./sample
import ./screens/desk
import ./screens/flatplan
import ./screens/layout { Layout, NotFound }
import ./screens/new_packet
import ./screens/outbox
import ./screens/packet
import ./screens/packet_list
import ./screens/people_list
import ./screens/person
import ./screens/settings_screen
import ./store

// Nothing gets around the checks that come before a save, and a register that can't be read goes
// only when the editor says so.
claim never uses Storage.set except [store.save, store.discard_unreadable]
claim before store.discard_unreadable() { dialog.confirm returned true }

// No sent letter or accepted piece is deleted with its packet unless the editor said yes.
claim before Register.remove_packet(_, shown) {
  has_commitments = shown.letter is not none
    or any piece in shown.pieces { piece.status is :accepted(_) }
  is_refused = any piece in shown.pieces { piece.status is :printed(_) }
  dialog.confirm returned true or is_refused or not has_commitments
}

// Nor is an accepted piece removed from its packet, or an issue canceled with its pins.
claim never uses Packet.remove_piece except [Register.remove_piece]

claim before Register.remove_piece(_, shown) {
  dialog.confirm returned true or shown.status is not :accepted(_)
}

claim before pins.cancel_issue(_, _, shown) { dialog.confirm returned true or shown.is_empty() }

// A correction only has the editor's consent to drop a permission if she said yes.
claim before intake.correct_piece(_, _, _, consent) {
  dialog.confirm returned true or consent is none
}

// An issue is only moved or canceled by the functions that see to its pins.
claim never uses Schedule.plan except [pins.plan_issue, sample.magazine]
claim never uses Schedule.cancel except [pins.cancel_issue]

// A letter is only ever recorded in the words that the register composes for it.
claim never uses Packet.mark_sent except [Register.mark_sent]

view Lost(error: CallError) at else in Layout {
  <title>{error.message}</title>
  <NotFound what="page"/>
}
