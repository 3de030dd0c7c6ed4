// The rules are in rules/, the state is in store.stet, and the views are in screens/ and parts/.
import calls { CallError }
import ./screens/desk
import ./screens/layout { Layout, NotFound }
import ./screens/outbox
import ./screens/packet

view Lost(error: CallError) at else in Layout {
  <title>{error.message}</title>
  <NotFound what="page"/>
}
