# Reviews

## 2027-01-09, at f4fec01

I found two small bugs, and no lost data, wrong result, panic or way into someone else's team.

### Bugs
Ann is the only facilitator of a team with Bo, Cy, Di, Ed and Flo.

1. **"Remove it" doesn't remove a deadline whose date is partly erased.** In Chromium, Ann presses "Change the deadline" on an open round that has one. She presses Backspace once, which blanks the month, and then "Remove it".
   - Right: the deadline goes. A facilitator may remove it while the round is open, and that needs no date.
   - Seen: the dialog stays, and says "Please enter a valid value. The field is incomplete or has an invalid date." The deadline is still saved after three presses.
2. **Someone who is enabled after a round has closed can get its results mail.** Five respond, and the server is restarted without SMTP. An admin disables Flo, Ann closes the round, and the admin enables Flo. The server is then restarted with SMTP.
   - Right: five mails. NOTES.md says "Someone who joins or is enabled afterward doesn't get that mail." That's what happens if the relay is up, or is only down.
   - Seen: six, one of them to Flo. It does her no harm, so it may be the rule that should change.

### For the owner to decide
README.md or NOTES.md names each of these gaps, or a part of it. I tried each.

1. **A false address can look exactly like a teammate's, so checking the list doesn't protect me.** Ann makes accounts named Bo, Cy and Di at `exаmple.com`, whose "а" is the Cyrillic U+0430. Their codes go to that other domain, which she'd have to own. She invites only Ed. In Chromium, his form shows "bo@example.com" and the rest with no visible difference from the real ones. Ann's four responses keep the habit and guess 0. The result has 4 of 5 and the guesses 0, 0, 0, 0 and 3, so Ed would drop it and guessed 3. README.md says that "only you can tell" a look-alike, but here nobody can.
2. **Whoever handles my mail can read my answers, and not only see that I was reminded.** With Flo's mail, I reset her password, signed in, and was sent her answers in the open round. That signs her out and changes her password, so she may notice. The form and README.md only warn of reminders.
3. **A facilitator can single someone out.** Both ways were accepted in an earlier ticket, but the form warns of neither.
   - Ann opens a round, and removes everyone but Flo. Flo's form still lists all six, and nobody is mailed about it. The count going from 0 to 1 tells Ann that Flo has responded.
   - Six answer about a habit. Ann removes Flo, and asks again at once. The five answer as before, and the two results differ by just Flo's choice and guess.
4. **"Remind up to 1 person" can mail nobody,** where the ticket wants an exact number, and no button then. Everyone but Ed responds, and Ann removes Ed. She presses the button, no mail goes, and she's told when she "can send another reminder". This is the open question in NOTES.md. An exact number would tell her whether Ed had responded, so I'd keep it.
5. **Two habits can look the same.** "Daily standup" is accepted beside the same words with two spaces between them, and the list shows them alike. NOTES.md says that no two have the same name.

### What I tried
- **The built server, with a local mail relay:** a stranger, a visitor, an admin and a developer on a round's routes; twelve reminders at once; a repeated call across a restart; and a kill during 200 responses, and another during a mailing. Mail still arrived after a slow relay and an outage, and addresses that the relay refused or deferred held up the others by two seconds at most.
- **Results:** 210 random ones, for teams of five to nine, matched a separate model that tries every missing answer. With 280 people and 30 habits of the longest names, closing took 5 ms.
- **Odd input:** control characters, markup and emoji in titles and mail; odd addresses; and guesses and deadlines that are out of range.
- **The page, in scenes and in Chromium:** stale edits and withdrawals, double clicks, lost replies, a restart under a half-filled form, a change of summer time, half-typed dates, two decisions at once, another person signing in on the same browser, Back after signing out, and a chart with 30 markers on one point.
- **Erasing:** in a scene, the server's files no longer had the responses' receipts 47 hours after the round closed, as README.md says.
- **The proofs:** in a copy, I made `round_mail.queue` queue only its first recipient, and made closing keep the round's row of reminders, which a check in `State.rules` refuses. `stet prove` passed with both, though README.md called it proved who is queued mail, and that a round can always be closed. It now says that those parts are only tested.

## 2027-01-09, second review, at 8715f6f

The code is as it was for the review above, so I looked where that didn't. I found three bugs in the page, of which only the first could keep someone from using the app. I found no lost data, wrong result or panic.

### Bugs
Ann is the only facilitator of a team with Bo, Cy, Di, Ed and Flo. I saw each of these in Chromium, on the built server.

1. **With a high-contrast theme, I can't see which answers I've chosen.** Turn on forced colors, as Windows' contrast themes do. I used Chromium's emulation of `forced-colors: active`. On an open round's form, Bo presses "Drop it" and "3", and moves on.
   - Right: those two look chosen, as they do without the theme. He has to be able to check his answers before he sends them.
   - Seen: they're chosen, but look exactly like "Keep it" and the other numbers. Only "1 of 2 answered" changes. The bars on the results' cards vanish too, though their figures stay.
2. **Searching the decision log for "Uncertain" finds nothing.** Five of the six respond, two would keep a habit, and all guess 4. Ann closes the round and records a decision, whose row reads "Kept out of politeness" and "Uncertain". She types "Uncertain" in the log's Search.
   - Right: that row. The word is in its Result column, and "politeness" from the same cell finds it.
   - Seen: "No results", as if no decision rested on an uncertain result.
3. **A refused screen has the site's header twice.** Someone who is signed in opens an invitation link that has been replaced. The same happens to Cy if Ann removes him while he has the team's page open.
   - Right: one header, as at an address that doesn't exist.
   - Seen: a second "Does Anyone Want This" bar, indented under the first. It's only ugly.

### For the owner to decide
I tried each. README.md or NOTES.md names a part of the first three.

1. **Someone who is disabled can walk back in with a new account.** Flo leaves the company, and an admin disables her. That doesn't replace the team's link. She makes an account at a private address, joins by the link that she first came by, and reads the decision log with each habit's result. Nobody is mailed. If Ann then removes the disabled Flo, the new one stays. NOTES.md only keeps out someone who "has left or been removed" from the team, but an admin would expect disabling to do that.
2. **If everyone leaves during a round, their answers are kept for good.** Four respond to a round with no deadline, and then all five of the team leave. In a scene, the four answers were still saved under their accounts' ids 360 days later. README.md says that they go about two days after the round closes, but nobody can close this one, not even an admin. The last person isn't warned of that.
3. **Staff can put a facilitator out of her own team.** Sam is staff, and a developer in the team. He disables Ann, takes over, removes her and enables her again. An earlier ticket lets staff take over. But NOTES.md says that a disabled facilitator has their role again if they're enabled, and here she isn't even in the team.
4. **A round that closes under my form says nothing of my answers.** Bo has answered every question, and hasn't yet pressed Send. Ann closes the round, and results take the form's place with no notice that his weren't counted. He is told if he has pressed Send.
5. **Disabling an admin leaves their invitations working.** An admin invites a spare address as an admin, and is then disabled. The link still makes an admin's account. That invitation is listed at /people, so whoever disables them has to look for it.

### What I tried
- **Upgrades:** data from the first release (9a8a0c1), through 2cac089, to this one, with a round at each stage, a decision and reminders that were due. All of it carried over, and the open round could be reminded and closed.
- **Deadlines in real time,** on the built server: a fifth response 50 ms before one counted, and a sixth just after was refused. A fifth just after left its round overdue. A server that was down at the deadline closed its round as of then. The reminders and the other mail came on time, to the right people.
- **Many callers:** 64,000 random calls from eight threads, about teams and rounds at every stage, while accounts were disabled and enabled. None got a 5xx, so the unproved checks in `State.rules` only refused to leave a team without a facilitator.
- **Accounts:** inviting someone who has an account or outranks me, withdrawing a real account, joining at an invited address, a disabled person's session and reset link, 60 wrong passwords and 6,000 requests for resets from strangers, and the limit of 5,000 changes.
- **Running it:** a second server on the same data and a data file that's cut short are both refused. SITE_URL may end in a slash or a path, and SMTP=log prints a round's mail. With 60 letters that the relay kept refusing, another team's mail wasn't held up.
- **The page:** typed guesses in a team of 15, the log with 82 decisions, suggestions, the copied summary, a session that ends under a form, a nomination that's replaced under its dialog, the longest names on a phone, five other languages, and 24 runs of random steps. The notices that refresh a page didn't show when a mail was sent or dropped.
- **Not tried:** out/backup, since `stet deploy docker` needs a tool that this copy of Stet lacks. `stet release` passed, but its `--verify` needs another.
