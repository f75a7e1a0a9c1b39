# Does Anyone Want This

A team reviews its habits by asking what each person wants and what they think the others want. Developers nominate habits, and each says in private whether they'd keep them and guesses how many teammates would. The app mails them when a round opens, and reminds them a day before its deadline, if it has one, or when a facilitator asks. When the deadline or a facilitator closes the round, it charts real support against imagined support, flags the habits that are only kept out of politeness, marks the results that low turnout leaves uncertain, and keeps a log of what the team decides.

    stet run --watch    # serves it at http://127.0.0.1:8081, and prints the mail that it would send
    stet test           # checks the code and runs its tests
    stet prove          # proves its claims

It needs Node 22.15 or later, and no settings. Create an account with the code that's printed, start a team, and share its invitation link. Whoever starts a team is its facilitator. Results take five people, so /example has a made-up round to look at meanwhile. NOTES.md says who may do what, and has the rules that the brief leaves out.

## What's proved
The proofs take the store's and the sign-in library's word for what they do, and say nothing of a call that panics, or that the server turns away because it's full or the account has made too many changes that day.

**From a response to its result:**
- A round asks about just the habits that were nominated, and asks everyone who is in the team as it opens.
- A round only opens with the habits and the people that the facilitator's call names, and is only deleted with the habits that it names. A team is only left empty by someone whose call says that they're its last person. That the page names what it showed, and that these calls are otherwise accepted, are only tested.
- An open round's page is sent everyone whom it asks and nobody else, each with their own sign-in address. So it has the address behind every response that's saved for that round. A team's list has just its people, each with theirs.
- If I was asked, am still in the team and the round is open and hasn't been closed by its deadline, my complete response is accepted and saved as I sent it, unless my form is stale. Telling whether it's stale is only tested.
- A facilitator can always close an open round.
- A habit is flagged exactly when fewer than half of the responses would keep it and the middle guess is more than half. The middle guess is the median, which is halfway between two if there's an even number. So a habit is never flagged if most people guessed half or fewer, and always flagged if most would drop it and most guessed more than half. The other labels follow their rules too.
- A result is uncertain exactly when some answers and guesses from all who didn't respond would have given it another label. So that's never said of a full turnout, and a flag is only sure if most of all who were asked have said that they'd drop the habit. The headline and the range of possible support are only tested.
- A decision is saved as it was typed, for its own habit and no other.
- A closed round's page is sent each of its habits once, with that habit's saved totals, verdict, uncertainty and decision. No other round's page is sent results. Wherever a round is listed, its counts and its deadline are the saved ones, with its sure and its uncertain flags counted apart, and each entry in the decision log has its own habit's verdict, uncertainty and decision. That the log leaves nothing out, the order of each list, and which round is a team's latest are only tested.

**Deadlines,** going by the server's clock:
- A facilitator can set, move or remove the deadline of a round that's still open, unless their form is stale or the time is out of range. It's saved as they gave it, and so is one that's given as the round opens.
- When the server acts on a deadline that has come, the round closes as of that time if it has five responses. Otherwise it keeps them, and is marked overdue. That the server does act, on time or as soon as it's back, is only tested.

**Mail about a round:**
- Opening a round queues mail for just those whom it asks, a lapsed deadline for just the facilitators, and closing with results for just the team. When reminders fall due, they're queued for all who were asked, unless the deadline has passed or the last ones were under 24 hours ago. Reminders that go within a minute of their time count as on time. A reminder by hand is queued for all who were asked too. No other code queues any.
- A reminder by hand is accepted exactly when I'm a facilitator of the round's team, the round is open and hasn't been closed by its deadline, and it has had no reminders in the last 24 hours. It then counts as the last ones, and changes neither the deadline nor when its reminders are due.
- A round's page is only sent the button, or the time of the next reminder, for a facilitator of an open round. It's sent the time just while a reminder would be too soon, and neither if the button's number would be 0.
- That number is never less than how many a reminder would mail at that moment, and it's exact while all who were asked are in the team and enabled. That takes as given that the round asks nobody twice, and that the viewer isn't disabled. That it's otherwise as exact as it can be without giving someone away is only tested.
- A queued mail is wanted exactly when its recipient is in the team and isn't disabled. If it asks them to answer, the round also has to be open, and they have to have been asked and not responded. A mail is only sent if it's wanted by the saved data, and only to that person's address.
- Whether I'm mailed, and the facts that my mail is made from, don't depend on anyone else's secrets.
- Only tested: the mail's words and its link, the button's words, when reminders fall due, that the queue keeps and retries each mail, the second look just before the relay takes one, and that the requests which closing or a newer reminder withdraws are really gone. A mail can arrive twice, if the server stops just as the relay takes it.

**When a team's facilitators are gone:**
- Taking over is accepted exactly when I'm in the team and all of its facilitators are disabled. It makes me a facilitator, and changes nothing else in the app's tables but that team's link.
- The team's list and its rounds' pages are sent whether that's so, and the list is sent which accounts are disabled.

**For every mutation and timed step, including any that's added later:**
- A round only gets results as it closes. It then saves the true counts and guesses of its own responses, for every habit if five or more have responded, and for none otherwise. It's never reopened, and its results never change.
- A round only closes without a facilitator at a deadline that one of them set, from an hour to 30 days ahead, and only with five responses. From that moment no response is saved or changed, and nothing can happen to the round but closing as of then. With fewer, no response is saved until the deadline has been marked as lapsed, or replaced or removed by a facilitator, and a lapsed one never closes the round.
- A round's reminders only start while it's open, and only when a facilitator of its team asks or they're due. They start at most once in 24 hours, where a deadline's count from their own time if they went within a minute of it. That goes by the time that's saved with them, which both ways of queuing them are proved to save.
- Only I can save my response, only if I was asked and am still in the team, and only while the round is open. Its habits and its people can't change meanwhile.
- Every saved response belongs to an open round, and has a possible answer for each of its habits. A new release checks that of the responses that it starts with.
- Opening a round deletes its nominations, which say who made them, and closing it deletes its responses.
- Only a team's facilitators run its rounds, record its decisions, rename it, give roles or remove others. Apart from what a deadline does, the one exception is that I can make myself facilitator of a team that I'm in, while all of its facilitators are disabled. A nomination is only changed by its nominator or a facilitator.
- Nobody is put in a team by someone else, or joins one that exists as its facilitator. A team is never removed.
- Nobody joins a team while all of its facilitators are disabled. At any other time, its current link always works, and nothing else does. Apart from starting a new team, no other code can insert or put a new member. That wouldn't stop code that replaced the whole table.
- Whenever a team is inserted or put, its link is either unchanged or an id that the store drew during that call. So it's never made from an earlier link, or anything else that a leaver knows. That the store's ids can't be guessed is taken on trust, and this wouldn't stop a new mutation that used `update`.
- No team or round is inserted without a call to the daily allowance. That the allowance counts rightly is only tested, and this wouldn't stop code that added one with `put`.

**Secrets,** for each query, mutation and timed step about teams and rounds that there is today:
- No reply or refusal depends on what someone else answered, on which of the others have responded, or on which of them nominated a habit. That holds for any number of rounds and habits, whatever anyone's role, and whether or not the secret's owner is still in the team.
- No mutation copies one of those secrets to where someone else could see it, even if it's the caller's own. The exceptions are the count of responses, which also decides what a deadline does, and the totals that closing saves, which are the same whoever gave which answer.
- Responding, and making, editing or withdrawing a nomination, leave the others with the same view whoever did it, and whenever, apart from whether a deadline had passed.
- A query about a team or a round is answered exactly when you're in that team, apart from the one that shows someone who has its link its name, and whether it can be joined. Its list of people only comes with the link for a facilitator.

The first three are in src/secrets.stet and src/secret_changes.stet, and stop at what each export returns and saves. They leave out what someone sees happen as they watch, how long a call takes, the notices that tell a page to refresh, the routes for accounts (apart from reading your own name), and any export that's added without a proof there. The compiler also checks that a saved response is only looked into to give it to its owner, to close its round, or by the State's own checks.

Two kinds of call take a second step, because the prover can't run them twice and compare:
- **The list of people, a round's page and the invitation page** also read the accounts, which Stet doesn't hand to a query, so they ask the store themselves. What's said of them here is proved of a plain function, for any State and any accounts. Each query is then proved to call that for its own caller with the saved State and accounts, to send just its result or its refusal, and otherwise to fail only if the store's own read does, as any query's can when it runs out of time. What remains is that the State and the accounts are read a moment apart, since the store has no call that gives both, and that nothing is proved of when that read fails.
- **A call that can queue mail** is compared on its reply and on what it does to the app's tables and the accounts, since two edits of the library's queue can't be proved to end alike. What it queues is fixed by the claims under "Mail about a round" instead.

## What's checked or tested
- **Checked on every change:** a team that has people has a facilitator, and its link is replaced when someone leaves or takes over. Only an open round has reminders, and they're due 24 hours before its deadline.
- **Secrets are also tested on the whole server,** which covers the routes for accounts and any new export. src/secrets.tests plays scenes twice, changing only what someone answered, who responded or who nominated, and compares what the others are sent. In four of them there's an earlier round and several habits, and the secrets' owners leave, are removed or change roles. In one, a developer takes over, and in two, reminders go out, by a deadline and by hand. src/access.tests tries the routes as a stranger, a developer and someone who has been removed.
- **The page is only tested,** by scenes that read back its figures, lists and chart, and check that the addresses come before the form. In Chromium, they check time zones, and that a team of six has its warnings, its addresses and the first question on a phone's first screen. A larger team's addresses push the question down, since none is hidden. They also cover the arrow keys, stale screens, races, lost replies and crashes. The chart's layout is tested on drawn results.
- **Also only tested:** that someone who is removed isn't sent the new link, that results and the copied summary have no addresses, accounts and signing in, the limits on a round, such as 30 habits with different names, and the daily limits on an account.

## What it can't hide
Answers are private from the app's users, and not from whoever runs the server. Closing a round removes every record of who responded or was reminded from the app's tables and its queue of mail. But the server's files tie each answer to an account until about two days after the round closes, its backups do for as long as they're kept, and its log shows who sent a request.

- **The app doesn't judge an address, so the team has to look.** Anyone can make several accounts and name them after colleagues. If all the other responses are theirs, they can read yours off the totals. The form lists the address of everyone who is asked, and only you can tell that one isn't your teammate's, or just looks like it.
- **Whoever handles your mail can see that you were reminded,** and so that you hadn't responded by then. That goes for the site's mail relay and your own provider or employer, and the form says so. They can also tell from a reminder that doesn't come, or from an opening mail that was dropped after a delay, that you had responded. A facilitator can choose when a reminder goes, and might watch whose phone lights up.
- **Results are exact.** If everyone responds and all say the same, anyone can tell what each said. At "1 of 5 would keep it", that one person can tell what the other four said. People who pool their own answers can work out the rest.
- **The count of responses is live.** "5 of 5" says that everyone has responded. The team sees responses and nominations as they arrive, so someone who knows that only one person could just have acted can tell that they did. A facilitator can bring that about, by removing everyone else from the team during a round.
- **A habit may be asked about again at once.** If that's with one person fewer, and the others answer as before, the difference between the two totals is that person's answer.

## When a facilitator has gone
Have an admin disable their account. Once all of a team's facilitators are disabled, any of its people can press "Become facilitator". **A facilitator who is only away can't be replaced until their account is disabled,** so give a team more than one. Staff and admins have no rights in a team that they aren't in. In one that they are in, they can take over like anyone else, even if it was they who disabled its facilitators.

## Finding your way
- share/tally.stet counts the answers and flags a habit.
- src/ is the server. state.stet has the tables and their rules, access.stet says who may do what, and secrets.stet says what each person may know. A round goes through rounds, nominations, answers, closing, results and decisions.stet. Beside those are deadlines, reminders, reminder_offer and round_mail.stet.
- site/src/ is the page, which starts in app.stet.

The page uses Stet's look, data table, dialogs, menus, toasts, avatars and icons. The form for a deadline is a plain dialog, and so is the question about taking over, since `dialog.confirm` would be withdrawn if someone else took over first. The page leaves out widgets/tabs, since a team's sections are links with addresses of their own, and widgets/tooltips, since the list beside the chart names every marker. Stet has no part for charts, so that's plain SVG.

## Putting it online
Stet's pages are experimental.

For a hosting service, run `stet release --verify --target x86_64-linux-gnu` and then `stet deploy docker`, which adds a Dockerfile and out/backup. Ship everything in out/, and give it these settings. `stet doc DEPLOY BACKUPS` has the rest.
- HOST=0.0.0.0 serves other machines, and PORT is 8080 by default. HOSTS lists the names that people call it by, separated by commas, such as notes.example.com or a router's nas.lan or nas.fritz.box. The server refuses any other, apart from an address or a local name such as localhost.
- STET_BEHIND_PROXY=https says that a proxy in front of it handles TLS. With no proxy, as on a local network, set it to `none`. Passwords and cookies then travel unencrypted.
- DATA is the folder that it saves in, which has to be on a disk that lasts. After the first start, set DATA_THERE=1, so that it won't start empty if that disk is missing. Back it up with `out/backup --from FOLDER --to NEW_FOLDER`, and never with cp.
- ADMIN_EMAIL and ADMIN_PASSWORD add an admin. Use an address that's yours, since its mail can reset the password. If no admin can sign in, a new address adds another.
- SMTP is the mail relay's HOST:PORT, and SMTP_LOGIN is user:password@HOST if it needs a login. MAIL_FROM is the sender's address, and SITE_URL is where a mail's links lead. A built server starts without them, but nobody can make an account until SMTP is set, and mail about rounds waits until then. To print the mail instead, as `stet run` does, set it to `log`.
- An admin manages accounts at /people, and has no rights in a team. Admins can demote or disable each other. Each account has daily limits, but anyone can make more accounts. To let only invited people make one, edit share/joining.stet.
