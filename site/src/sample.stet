// An invented quarterly for the first visit. Its dates are counted from today, so that it always
// has letters owed, an argument under way and a promise at risk.
import time { Date, YearMonth }
import ./rules/accepting
import ./rules/intake { Entry }
import ./rules/issues { Allowance, Issue }
import ./rules/packets { SentLetter }
import ./rules/pieces { Genre, Pages, Permission, PieceId, Verdict, Vote }
import ./rules/register { Masthead, Register }
import ./rules/wording { Signature }

// The numbers are months from now.
type Fate = reading | declined | withdrawn | queued | promised(Int) | printed(Int)

data Work { title: Text, genre: Genre, pages: Pages, fate: Fate, verdicts: List<Verdict> }

fn work(title: Str, genre: Genre, pages: Pages, fate: Fate, verdicts: [Verdict] = []) -> Work {
  Work { title, genre, pages, fate, verdicts }
}

fn says(reader: Str, vote: Vote, note: Str = "") -> Verdict { Verdict { reader, vote, note } }

type Sample { register: Register, today: Date }

pub fn magazine(today: Date) -> Register {
  masthead = Masthead {
    english: Signature { magazine: "Mirpeset", editor: "Dafna Oren" },
    hebrew: Signature { magazine: "מרפסת", editor: "דפנה אורן" },
  }

  register = Register {
    ..Register(),
    masthead,
    readers: ["Dafna", "Yoav", "Nasreen"],
    is_sample: true,
  }

  var sample = Sample { register, today }
  {
    sample.plan_issues()
    sample.add_answered_packets()
    sample.add_decided_packets()
    sample.add_open_packets()
  } catch _ {
    panic("the sample keeps the register's rules")
  }

  sample.register
}

fn Sample.plan_issues(edit self) {
  allowance = Allowance { poetry: 8, fiction: 18, essay: 12, review: 6 }
  @register.schedule.first_number = 41
  for at, theme in [
    "Night Shifts", "Concrete", "Keys", "Mother Tongues", "Harvest", "Salt Water", "",
  ] {
    @register.schedule.plan(Issue { month: @month(at * 3 - 4), theme, allowance })
  }

  for _ in 0..2 { @register.schedule.close_next() }
}

fn Sample.add_answered_packets(edit self) {
  @add(410, "Yonatan Peled", [
    work("The Night Bus to Eilat", :fiction, 16, :printed(-4)),
    work("Reserve Duty", :fiction, 12, :queued),
  ])
  @add(380, "Miriam Azoulay", [work("Preserved Lemons", :poetry, 4, :printed(-4))])
  @add(330, "Ruth Almagor", [
    work("Sabbath Elevator", :poetry, 3, :printed(-1)),
    work("Late Figs", :poetry, 2, :queued),
    work("Psalm for a Water Heater", :poetry, 2, :queued),
  ])
  @add(300, "Daniel Weisz", [
    work("Bauhaus and Bougainvillea", :essay, 11, :printed(-1)),
    work("Reading on the Coastal Train", :essay, 8, :queued),
  ])
  @add(260, "Tamar Ben-Horin", [
    work("Inventory of a Rented Flat", :poetry, 3, :promised(2)),
    work("Hamsin", :poetry, 2, :promised(2)),
    work("Ode to the Number 5", :poetry, 1, :declined),
  ])
  @add(240, "Avner Kedem", [work("The Locksmith's Widow", :fiction, 14, :promised(2))])
  @add(
    215,
    "Samira Haddad",
    [work("The Key Under the Basil", :poetry, 3, :promised(2))],
    translator: "Eli Navon",
    has_permission: true,
  )
  @add(
    190,
    "Vera Lisitskaya",
    [work("Snow in Ashdod", :fiction, 10, :promised(5))],
    translator: "Lev Gurvich",
  )
  @add(175, "Hila Carmi", [work("A History of the Stairwell", :fiction, 16, :queued)])
  @add(160, "Orly Mizrahi", [work("My Father's Three Alphabets", :essay, 10, :queued)])
  @add(140, "Boaz Lerner", [work("The Last Projectionist", :fiction, 11, :queued)])
  @add(120, "Gideon Roth", [work("Two New Versions of Job", :review, 3, :queued)])

  for packet in copy @register.packets {
    sent_on = packet.received_on.plus_days(60) else @today
    @register.mark_sent(packet.id, sent_on)
  }
}

fn Sample.add_decided_packets(edit self) {
  @add(88, "Almaz Tadesse", [
    work("Grandmother Counts in Amharic", :poetry, 3, :queued, [
      says("Yoav", :yes, "The best thing I've read this year."),
    ]),
    work("Absorption Center", :poetry, 2, :queued),
    work("Bus Station Sonnet", :poetry, 1, :declined),
    work("Teff", :poetry, 1, :withdrawn),
  ])
  @add(61, "נועם שגיא", [
    work("מרפסת בחיפה", :poetry, 2, :promised(5)),
    work("שיר ערש לעגורן", :poetry, 1, :declined),
  ])
  @add(47, "Michael Stern", [work("Against Nostalgia", :essay, 9, :declined)])

  for edit person in @register.people {
    if person.name == "נועם שגיא" {
      person.language = :hebrew
    } else {
      person.email = "{person.name.cut(' ').0.lower_ascii()}@example.org"
    }
  }
}

fn Sample.add_open_packets(edit self) {
  @add(74, "Miriam Azoulay", [
    work("Ferry Timetable, 1956", :poetry, 3, :reading, [
      says("Dafna", :yes, "This belongs in the Keys issue."),
      says("Nasreen", :yes),
    ]),
    work("Salt", :poetry, 1, :reading, [
      says("Dafna", :maybe),
      says("Yoav", :no, "The last stanza explains the first three."),
      says("Nasreen", :yes, "The last stanza is the whole point."),
    ]),
    work("Wedding Henna", :poetry, 2, :withdrawn, [says("Yoav", :yes)]),
    work("Small Hours", :poetry, 1, :declined, [says("Dafna", :no), says("Yoav", :no)]),
  ])
  @add(
    39,
    "Rokhl Fishbeyn",
    [
      work("A Coat from Lublin", :poetry, 2, :reading, [
        says("Yoav", :yes, "Who holds the rights?"),
      ]),
      work("Geese", :poetry, 1, :reading),
    ],
    translator: "Eli Navon",
  )
  @add(22, "Shira Dagan", [
    work("Jellyfish Season", :fiction, 6, :reading, [
      says("Nasreen", :maybe, "It starts on page two."),
    ]),
  ])
  @add(5, "Karim Mansour", [work("Street Signs of Wadi Nisnas", :essay, 7, :reading)])
}

fn Sample.month(self, from_now: Int) -> YearMonth {
  @today.year_month().plus_months(from_now) else panic("today is far from the calendar's ends")
}

fn Sample.add(
  edit self,
  days_ago: Int,
  writer: Str,
  works: [Work],
  translator: Str = "",
  has_permission: Bool = false,
) {
  received_on = @today.plus_days(-days_ago) else panic("today is far from the calendar's ends")
  entries =
    works.map(it => Entry { title: it.title, genre: it.genre, pages: it.pages, writer, translator })
  sender = if translator.is_empty() { writer } else { translator }
  packet = intake.log_packet(edit @register, sender, received_on, entries)
  for at, id in @register.packet(packet).pieces.map(piece => piece.id) {
    @register.amend(id, piece => {
      piece.verdicts = works[at].verdicts
      if has_permission {
        piece.set_permission(Permission { granted_by: writer, granted_on: received_on })
      }
    })

    @decide(id, works[at].fate)
  }
}

fn Sample.decide(edit self, id: PieceId, fate: Fate) {
  match fate {
    :reading => {}
    :declined => @register.set_status(id, :declined)
    :withdrawn => @register.set_status(id, :withdrawn)
    :queued => accepting.accept(edit @register, id, none)
    :promised(months) => accepting.accept(edit @register, id, @month(months))
    :printed(months) => {
      accepting.accept(edit @register, id, none)
      @register.set_status(id, :printed(@month(months)))
    }
  }
}
