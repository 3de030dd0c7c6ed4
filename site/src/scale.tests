// A register of the size that a busy monthly has after a few years.
import test_tabs { css, open_tab }
import ./driving { choose_issue, cost, pick_for, put_register }
import ./rules/fixtures { accepted, day, month }
import ./rules/intake { Entry }
import ./rules/issues { Issue }
import ./rules/packets { SentLetter }
import ./rules/pieces { Permission }
import ./rules/register { Register }

// One poem is accepted from every fifth packet, and the last packet is still being read.
fn busy_monthly() -> Register {
  var register = Register()
  first = register.schedule.suggestion(month("2027-03"))
  for when in month("2027-04").through(month("2029-03")) {
    register.schedule.plan(Issue { ..first, month: when })
  }

  for number in 1..=1001 {
    writer = "Poet {number}"
    entries = ["Dawn", "Noon", "Dusk", "Night"].map(title => Entry {
      title,
      genre: :poetry,
      pages: 1,
      writer,
    })

    id = intake.log_packet(edit register, writer, day("2026-12-01"), entries)
    if number == 1001 { break }
    for at, piece in copy register.packet(id).pieces {
      register.packet(id).set_status(
        piece.id,
        if at == 0 and number % 5 == 0 { accepted(number) } else { :declined },
      )
    }

    text = register.letter_for(register.packet(id)) else panic("the packet is decided")
    register.packet(id).mark_sent(SentLetter { sent_on: day("2027-01-01"), text })
  }

  register
}

test "a thousand packets and two years of issues still give the right wait" with test_tabs {
  set_time_limit(120s)
  tab = open_tab("/")
  put_register(tab, busy_monthly())
  tab.click("Poet 1001")
  tab.click("Accept Dawn")

  // Two hundred one-page poems fill sixteen issues of twelve pages, and part of the next.
  expect tab.texts(css("#likely")) == ["No. 17, August 2028 A wait of 17 months"]
  tab.click("Accept")
  tab.reload()
  expect tab.texts(css(".placement")) == ["Projected for No. 17, August 2028"]

  // Each of the sixteen full issues passes its last poem on to the next.
  pick_for(tab, "Dawn", "Pin to an issue…")
  choose_issue(tab, 1)
  expect cost(tab) == "Moves 16 pieces"
  tab.click("Pin")
  expect tab.texts(css(".placement")) == ["Projected for No. 1, April 2027"]
}

test "two packets are joined among a thousand" with test_tabs {
  set_time_limit(120s)
  var register = busy_monthly()
  late = Entry { title: "Midnight", genre: :poetry, pages: 1, writer: "Poet 1001" }
  id = intake.log_packet(edit register, late.writer, day("2026-12-08"), [late])
  tab = open_tab("/packets/{Int(id)}")
  put_register(tab, register)
  pick_for(tab, "this packet", "Join with another packet…")
  tab.click(css("dialog input"))
  tab.click("Join")
  expect tab.texts(css("article h2")) == ["Dawn", "Noon", "Dusk", "Night", "Midnight"]
}

test "a correction among a thousand packets asks before it drops a permission" with test_tabs {
  set_time_limit(120s)
  var register = busy_monthly()
  poem = Entry { title: "Snow", genre: :poetry, pages: 1, writer: "Poet 1", translator: "Poet 2" }
  id = intake.log_packet(edit register, poem.translator, day("2026-12-08"), [poem])
  permission = Permission { granted_by: "Poet 1", granted_on: day("2026-12-09") }
  register.amend(register.packet(id).pieces[0].id, it => it.set_permission(permission))
  tab = open_tab("/packets/{Int(id)}")
  put_register(tab, register)
  pick_for(tab, "Snow", "Correct the details…")
  tab.type("Writer", "Olga Lind")
  tab.click("Save")
  tab.click("Yes, drop the permission")
  expect tab.texts(css(".permission")) == ["No permission yet. Record permission"]
}
