# Reviews

The bugs below have since been fixed, but for the reader's name, which README.md now gives as a
limit. Of the questions, a month that goes now has to be chosen again, and a correction asks before
it drops a permission. On the rest, the owner chose to leave the page as it is.

## 9 January 2027, after joining was added

I drove the page in the simulated browser and in Chromium: two tabs against the dialogs, full
storage, a change of day, double presses, odd titles and numbers, the Email link, backups that were
cut short or restored twice, and small windows. In 60 random registers with pins, translations and
overdue issues, the issues' contents and the count of threatened promises matched a separate model.
With 4,000 packets and 36 issues, accepting, joining and the pin dialog took a few seconds at most.

### Bugs

All need two tabs, A and B, and start from the sample on 1 March 2027. I saw each in Chromium.

1. **An open dialog for accepting or pinning erases the promise or pin that another tab has saved.**
   - Input: in A, open "Accept…" for Shira Dagan's "Jellyfish Season". In B, accept it with "Promise
     by November 2027", and mark the letter as sent. In A, press the button, which now reads "Save".
   - Right: nothing is saved. README.md says "If another tab changes a record while its form is
     open, the form keeps your typing but can't be saved."
   - Seen: A has "Promise no date" chosen, says "This threatens no other promise", and mentions
     neither B nor the promise. Saving erases the promise, though the sent letter says "to appear by
     November 2027", so the Desk will never warn of it. B's Undo is cleared.
   - Likewise, open "Change the promise…" for "A History of the Stairwell" in A, promise it by
     November 2027 in B, and save in A. It has no promise, and goes from November to February 2028.
   - Likewise, open the pin dialog for "My Father's Three Alphabets" in A, pin it to No. 44 in B,
     and save in A. The pin is gone.
2. **A choice passes to a packet or an issue that the editor never chose.** The dialog does show the
   new one as chosen, but with no warning.
   - Input: in B, log "Low Tide" from Shira Dagan. In A, choose it for joining with "Jellyfish
     Season". In B, press Undo, and log "Breakwater" from her. In A, press "Join".
   - Right: README.md says that once the chosen packet is deleted, "nothing is joined, and you have
     to choose again".
   - Seen: A's warning goes, "Breakwater" is chosen, and it's joined with "Jellyfish Season".
   - Likewise, in A choose No. 44, "Mother Tongues", as the pin for "My Father's Three Alphabets".
     In B, move it to September, and "Harvest" to August. README.md says that A has to choose again,
     but it has "Harvest" chosen and "Pin" enabled. (I ran this one in the simulated browser only.)
3. **An issue's form closes, and loses its typing, when another tab changes the issue's month.**
   - Input: in A, open "Change its pages or month…" for No. 44, and type a theme. In B, move No. 44
     to September 2027.
   - Right: the form keeps the typing and can't be saved, by the rule in bug 1. The issue hasn't
     gone, and is still No. 44.
   - Seen: the form closes without a word.

### For the owner to decide

I saw each of these. They may be deliberate, but could hurt.

- **Should "It wasn't sent" ask first?** One click drops the letter's words and date, and after a
  reload they can't be had back. Deleting the same letter with its packet does ask. "Reopen the
  decision" also drops a promise without asking, though removing the piece asks.
- **Should the sender or a title be correctable once the letter has gone?** Changing Avner Kedem's
  packet to Karim Mansour leaves it answered by "Dear Avner Kedem", and Karim is owed nothing.
  Retitling its story leaves a sent letter that names no piece in the packet.
- **Should "Mark as sent" warn if the letter has changed since it was copied?** Copy Almaz Tadesse's
  letter, promise one poem a date, and mark it as sent. The record has a promise that she never got.
- **Should the dialog for accepting make you choose again if the chosen month goes?** If another tab
  cancels that issue, it falls back to "Promise no date" without a word, and can be saved.
- **Should a join in another tab keep what's being typed?** A personal note that's open on the later
  packet is lost, and that tab says "There's no such packet", as README.md warns.
- **Should a tab whose save failed say that another has saved since?** It then stops following the
  other tab and can't save again, even once there's room. It says only that the browser couldn't
  save, and no backup has both tabs' work.
- **Should notices stay off the forecast dialogs in a short laptop window too?** At 1024 by 600, the
  last change's notice covers most of "Cancel" and "Pin anyway".
- **Should a letter set off a title that's in the other direction?** In an English letter,
  מה עכשיו? has its question mark at the wrong end, though its card has it right.

## 9 January 2027, a second look

This one kept mostly to one tab, and drove the built page in Chromium. I tried names and titles,
corrections, the readers in Settings, searching, reordering the queue by mouse and keyboard, held
keys, Back and Escape over a form, bad addresses, 50 undos, and an empty register through to the
press. I also tried Hebrew, Arabic, Persian and Thai browsers, storage that's blocked, a browser
killed just after a save, a backup that a text editor had reformatted, and a window 360 wide.
With 4,000 people and 600 letters owed, no step took much more than a second.

The code hasn't changed since the review above, so its bugs and questions are still open.

### Bugs

Both need only one tab, and start from the sample on 1 March 2027.

1. **A space between initials makes one writer into two, who then get past the limit.**
   - Input: log "First Notice", a 3-page review by "S. Y. Levin", and accept it with "Promise by May
     2027". Log "Second Notice", a 3-page review by "S.Y. Levin", and accept it with no date.
   - Right: it runs in No. 46, February 2028, as it does if the name is typed as before. README.md
     says that two names are one person when they differ only in "case, spacing, or characters that
     can't be seen". Its list of what makes a second person doesn't have a missing space.
   - Seen: the name is "New to the register", and the first isn't suggested. The review is projected
     for No. 44, August 2027, which the writer has to sit out. Renaming the second person to match
     is refused. "א. ב. לוי" and "א.ב. לוי" do the same.
   - Likewise, one packet takes both "Poem No. 1" and "Poem No.1" as titles.
   - A test in intake.tests keeps "Ruth Al Magor" apart from "Ruth Almagor", so a space between two
     letters counts on purpose. README.md doesn't say that either.
2. **Back and a reload drop a reader's name that's being typed, without asking.** This one is small.
   - Input: open Settings from the Desk, and type "Amos" in Readers without pressing Enter. With the
     cursor still there, reload or go back.
   - Right: the page asks, as it does after typing in Editor. README.md says "Back and a reload ask
     before they drop what you've typed."
   - Seen: there's no question, and the name is gone.

### For the owner to decide

I saw each of these. They may be deliberate, but could hurt.

- **Should a correction warn that it will drop a permission?** Record one for "Geese", accept it
  with no date, and correct its writer's spelling to "Rokhl Fishbein". Who granted it and when are
  erased, and the poem leaves No. 44. README.md gives the rule, but the form doesn't, and the only
  notice is "Corrected “Geese”."
- **Should correcting a misspelled sender carry the rest with it?** Log a poem from "Olga Lnid",
  with an address and letters in Hebrew, and correct the sender to "Olga Lind". Her letter turns to
  English and loses its Email button. The pieces keep the misspelled writer too: after correcting
  "Ruth Almagro" to "Ruth Almagor", her review is offered No. 43, which Ruth has to sit out.
- **Should a pin warn that a missing permission would block it?** Pin "Snow in Ashdod" to No. 45.
  Pinning "A History of the Stairwell" there then reads "Moves nothing else", with a plain "Pin".
  Record the permission, and the second pin is blocked. No notice says so, though the Desk lists it.
- **Should a withdrawal ask first once the letter has gone?** One click withdraws "The Locksmith's
  Widow" and drops its promise. After a reload, the only way back begins with "It wasn't sent",
  which drops the letter.
- **Should the question before going to press name the promises that it breaks for good?** Send
  No. 43 to press, and then No. 44. The question doesn't mention "Snow in Ashdod", which is promised
  by that issue and held for permission.
- **Should logging a piece warn that the writer has sent that title before?** Ruth Almagor's
  "Sabbath Elevator", which ran in No. 42, can be logged and accepted again, and is projected for
  No. 45 without a word.
- **Should two titles be the same if only the kind of apostrophe differs?** They're two today, so
  one letter can accept "Father's Day" and decline "Father’s Day".
- **Should the form show whose address a known name has?** A packet from a second Michael Stern
  goes to the first. The form says "Already in the register" and hides the address field, and the
  letter's Email link is to the first one's address.
- **Should searching Packets find a translation's author, or a date as it's shown?** "Rokhl" finds
  nothing, though two of her poems are being read. "December" finds nothing either, though three
  rows show it.
