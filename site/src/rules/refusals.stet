// Every reason for which the register turns a change down, in the words that the editor sees.
pub table Refusal  | message: Str {
  gone             | "That's no longer in the register."
  wrong_status     | "That piece's status has changed, so this no longer applies."
  still_reading    | "Every piece in the packet has to be decided first."
  letter_sent      | "This packet's letter has already been sent."
  last_piece       | "A packet needs at least one piece."
  same_title       | "Give each piece its own title or first line, so the letter can tell them apart."
  not_a_pair       | "Only two packets from the same sender can be joined."
  in_print         | "A printed piece stays on record as it is."
  name_taken       | "Someone else in the register has that name."
  has_work         | "Someone who's named in a packet can't be removed."
  month_taken      | "Another issue is already planned for that month."
  month_printed    | "Choose a month after the last printed issue."
  packet_changed   | "That packet has just changed, so it wasn't deleted. Look it over again."
  piece_changed    | "That piece has just changed, so it wasn't removed. Look it over again."
  consent_needed   | "That would drop the translation's permission, so it wasn't corrected."
  consent_outdated | "That piece has just changed, so it wasn't corrected. Look it over again."
  lineup_changed   | "That issue has just changed. Look it over again before it goes to press."
  issue_changed    | "That issue has just changed, so it wasn't canceled. Look it over again."
  pins_changed     | "That issue's pins have just changed, so it wasn't canceled. Look it over again."
  out_of_date      | "Another tab has changed the register. Look it over, and then try again."
  unreadable       | "Nothing is saved until you discard the register that couldn't be read."
}
