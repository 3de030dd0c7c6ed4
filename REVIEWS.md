# Reviews

## 9 January 2027, after joining was added

I drove the page in the simulated browser and in Chromium: two tabs against the dialogs, full
storage, a change of day, double presses, odd titles and numbers, the Email link, backups that were
cut short or restored twice, and small windows. In 60 random registers with pins, translations and
overdue issues, the issues' contents and the count of threatened promises matched a separate model.
With 4,000 packets and 36 issues, accepting, joining and the pin dialog took a few seconds at most.

### Bugs

All need two tabs, A and B, and start from the sample on 1 March 2027. I saw each in Chromium.

1. **An open dialog for accepting or pinning erases the promise or pin that another tab has saved.**
   - Input: in A, open "Accept…" for Shira Dagan's "Jellyfish Season". In B, accept it with "Promise
     by November 2027", and mark the letter as sent. In A, press the button, which now reads "Save".
   - Right: nothing is saved. README.md says "If another tab changes a record while its form is
     open, the form keeps your typing but can't be saved."
   - Seen: A has "Promise no date" chosen, says "This threatens no other promise", and mentions
     neither B nor the promise. Saving erases the promise, though the sent letter says "to appear by
     November 2027", so the Desk will never warn of it. B's Undo is cleared.
   - Likewise, open "Change the promise…" for "A History of the Stairwell" in A, promise it by
     November 2027 in B, and save in A. It has no promise, and goes from November to February 2028.
   - Likewise, open the pin dialog for "My Father's Three Alphabets" in A, pin it to No. 44 in B,
     and save in A. The pin is gone.
2. **A choice passes to a packet or an issue that the editor never chose.** The dialog does show the
   new one as chosen, but with no warning.
   - Input: in B, log "Low Tide" from Shira Dagan. In A, choose it for joining with "Jellyfish
     Season". In B, press Undo, and log "Breakwater" from her. In A, press "Join".
   - Right: README.md says that once the chosen packet is deleted, "nothing is joined, and you have
     to choose again".
   - Seen: A's warning goes, "Breakwater" is chosen, and it's joined with "Jellyfish Season".
   - Likewise, in A choose No. 44, "Mother Tongues", as the pin for "My Father's Three Alphabets".
     In B, move it to September, and "Harvest" to August. README.md says that A has to choose again,
     but it has "Harvest" chosen and "Pin" enabled. (I ran this one in the simulated browser only.)
3. **An issue's form closes, and loses its typing, when another tab changes the issue's month.**
   - Input: in A, open "Change its pages or month…" for No. 44, and type a theme. In B, move No. 44
     to September 2027.
   - Right: the form keeps the typing and can't be saved, by the rule in bug 1. The issue hasn't
     gone, and is still No. 44.
   - Seen: the form closes without a word.

### For the owner to decide

I saw each of these. They may be deliberate, but could hurt.

- **Should "It wasn't sent" ask first?** One click drops the letter's words and date, and after a
  reload they can't be had back. Deleting the same letter with its packet does ask. "Reopen the
  decision" also drops a promise without asking, though removing the piece asks.
- **Should the sender or a title be correctable once the letter has gone?** Changing Avner Kedem's
  packet to Karim Mansour leaves it answered by "Dear Avner Kedem", and Karim is owed nothing.
  Retitling its story leaves a sent letter that names no piece in the packet.
- **Should "Mark as sent" warn if the letter has changed since it was copied?** Copy Almaz Tadesse's
  letter, promise one poem a date, and mark it as sent. The record has a promise that she never got.
- **Should the dialog for accepting make you choose again if the chosen month goes?** If another tab
  cancels that issue, it falls back to "Promise no date" without a word, and can be saved.
- **Should a join in another tab keep what's being typed?** A personal note that's open on the later
  packet is lost, and that tab says "There's no such packet", as README.md warns.
- **Should a tab whose save failed say that another has saved since?** It then stops following the
  other tab and can't save again, even once there's room. It says only that the browser couldn't
  save, and no backup has both tabs' work.
- **Should notices stay off the forecast dialogs in a short laptop window too?** At 1024 by 600, the
  last change's notice covers most of "Cancel" and "Pin anyway".
- **Should a letter set off a title that's in the other direction?** In an English letter,
  מה עכשיו? has its question mark at the wrong end, though its card has it right.
