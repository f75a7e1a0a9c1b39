# Reviews

## 2027-01-09, at f4fec01

I found two small bugs, and no lost data, wrong result, panic or way into someone else's team.

### Bugs
Ann is the only facilitator of a team with Bo, Cy, Di, Ed and Flo.

1. **"Remove it" doesn't remove a deadline whose date is partly erased.** In Chromium, Ann presses "Change the deadline" on an open round that has one. She presses Backspace once, which blanks the month, and then "Remove it".
   - Right: the deadline goes. A facilitator may remove it while the round is open, and that needs no date.
   - Seen: the dialog stays, and says "Please enter a valid value. The field is incomplete or has an invalid date." The deadline is still saved after three presses.
2. **Someone who is enabled after a round has closed can get its results mail.** Five respond, and the server is restarted without SMTP. An admin disables Flo, Ann closes the round, and the admin enables Flo. The server is then restarted with SMTP.
   - Right: five mails. NOTES.md says "Someone who joins or is enabled afterward doesn't get that mail." That's what happens if the relay is up, or is only down.
   - Seen: six, one of them to Flo. It does her no harm, so it may be the rule that should change.

### For the owner to decide
README.md or NOTES.md names each of these gaps, or a part of it. I tried each.

1. **A false address can look exactly like a teammate's, so checking the list doesn't protect me.** Ann makes accounts named Bo, Cy and Di at `exаmple.com`, whose "а" is the Cyrillic U+0430. Their codes go to that other domain, which she'd have to own. She invites only Ed. In Chromium, his form shows "bo@example.com" and the rest with no visible difference from the real ones. Ann's four responses keep the habit and guess 0. The result has 4 of 5 and the guesses 0, 0, 0, 0 and 3, so Ed would drop it and guessed 3. README.md says that "only you can tell" a look-alike, but here nobody can.
2. **Whoever handles my mail can read my answers, and not only see that I was reminded.** With Flo's mail, I reset her password, signed in, and was sent her answers in the open round. That signs her out and changes her password, so she may notice. The form and README.md only warn of reminders.
3. **A facilitator can single someone out.** Both ways were accepted in an earlier ticket, but the form warns of neither.
   - Ann opens a round, and removes everyone but Flo. Flo's form still lists all six, and nobody is mailed about it. The count going from 0 to 1 tells Ann that Flo has responded.
   - Six answer about a habit. Ann removes Flo, and asks again at once. The five answer as before, and the two results differ by just Flo's choice and guess.
4. **"Remind up to 1 person" can mail nobody,** where the ticket wants an exact number, and no button then. Everyone but Ed responds, and Ann removes Ed. She presses the button, no mail goes, and she's told when she "can send another reminder". This is the open question in NOTES.md. An exact number would tell her whether Ed had responded, so I'd keep it.
5. **Two habits can look the same.** "Daily standup" is accepted beside the same words with two spaces between them, and the list shows them alike. NOTES.md says that no two have the same name.

### What I tried
- **The built server, with a local mail relay:** a stranger, a visitor, an admin and a developer on a round's routes; twelve reminders at once; a repeated call across a restart; and a kill during 200 responses, and another during a mailing. Mail still arrived after a slow relay and an outage, and addresses that the relay refused or deferred held up the others by two seconds at most.
- **Results:** 210 random ones, for teams of five to nine, matched a separate model that tries every missing answer. With 280 people and 30 habits of the longest names, closing took 5 ms.
- **Odd input:** control characters, markup and emoji in titles and mail; odd addresses; and guesses and deadlines that are out of range.
- **The page, in scenes and in Chromium:** stale edits and withdrawals, double clicks, lost replies, a restart under a half-filled form, a change of summer time, half-typed dates, two decisions at once, another person signing in on the same browser, Back after signing out, and a chart with 30 markers on one point.
- **Erasing:** in a scene, the server's files no longer had the responses' receipts 47 hours after the round closed, as README.md says.
- **The proofs:** in a copy, I made `round_mail.queue` queue only its first recipient, and made closing keep the round's row of reminders, which a check in `State.rules` refuses. `stet prove` passed with both, though README.md called it proved who is queued mail, and that a round can always be closed. It now says that those parts are only tested.
