// The page's state: the register, which is saved in the browser, and today's date.
import locale
import storage
import time { Date }
import ./rules/outlook { Outlook }
import ./rules/packets { Packet, Stage }
import ./rules/people { PersonId }
import ./sample

pub var today = local_today()

live saved = storage.slot("register", sample.magazine(@today), area: :unsent)

pub live register = @saved.value
pub live this_month = @today.year_month()
pub live outlook = Outlook(@register, @this_month)
pub live letters_owed = packets_at(:letter_owed)

fn local_today() -> Date {
  locale.local_date(Clock.now()) else panic("the device's date is in the calendar")
}

// A desk's tab may stay open for weeks.
task follow_the_date {
  loop {
    await sleep(1m)
    @today = local_today()
  }
}

pub fn name_of(person: PersonId) -> Text { @register.person(person).name }

// The packet that has waited longest comes first.
pub fn packets_at(stage: Stage) -> List<Packet> {
  @register.packets
    .filter(packet => packet.stage() == stage)
    .sorted_by(packet => packet.received_on)
}
