import ./rules/fixtures { day }
import ./rules/outlook { Outlook }

test "on any day, the sample has three letters owed and one promise at risk" {
  today = day(each("2027-01-01", "2027-12-31", "2028-02-29"))
  register = magazine(today)
  expect register.packets.count(packet => packet.stage() == :letter_owed) == 3
  threatened = Outlook(register, today.year_month()).threatened()
  expect threatened.map(piece => piece.title) == ["Snow in Ashdod"]
}
