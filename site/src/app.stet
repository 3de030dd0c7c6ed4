// The rules are in rules/, the state is in store.stet, and the views are in screens/ and parts/.
import calls { CallError }
import ./screens/desk
import ./screens/flatplan
import ./screens/layout { Layout, NotFound }
import ./screens/new_packet
import ./screens/outbox
import ./screens/packet
import ./screens/packet_list
import ./screens/people_list
import ./screens/person
import ./screens/settings_screen
import ./store

// Nothing gets around the checks that come before a save.
claim never uses Storage.set except [store.save]

view Lost(error: CallError) at else in Layout {
  <title>{error.message}</title>
  <NotFound what="page"/>
}
