# Does Anyone Want This

A team reviews its habits by asking what each person wants and what they think the others want. Developers nominate habits, and each says in private whether they'd keep them and guesses how many teammates would. The app mails them when a round opens, and reminds them a day before its deadline, if it has one, or when a facilitator asks. When the deadline or a facilitator closes the round, it charts real support against imagined support, flags the habits that are only kept out of politeness, marks the results that low turnout leaves uncertain, and keeps a log of what the team decides.

    stet run --watch    # serves it at http://127.0.0.1:8081, and prints the mail that it would send
    stet test           # checks the code and runs its tests
    stet prove          # proves its claims

It needs Node 22.15 or later, and no settings. Create an account with the code that's printed, start a team, and share its invitation link. Whoever starts a team is its facilitator. Results take five people, so /example has a made-up round to look at meanwhile. NOTES.md says who may do what, and has the rules that the brief leaves out.

## What's proved
These limits apply to every rule below:
- **The proofs are about the server,** up to what it saves and what it sends to the page. What the page shows, and what its forms send, are only tested, apart from which characters an address's mark has. The store and the sign-in library are taken on trust.
- **"Can" and "is accepted" mean that the app's own code for that call doesn't refuse it.** The call could still panic, or be turned away because the server is full, the account has made too many changes that day, or it fails one of the checks under "Checked on every change". That those checks let every proper call through is only tested. Where a rule doesn't say that a call is accepted, that's only tested too.
- **Times go by the server's clock.** A round that has five responses at its deadline stops being open at that moment, even if the server hasn't yet closed it.

**From a response to its result:**
- A round asks about just the habits on its list of nominations, and asks everyone who is in the team as it opens. That a nomination is saved as it was typed is only tested.
- A round only opens with the habits and the people that the facilitator confirmed, and is only deleted with the habits that they confirmed. The last person only leaves a team after confirming that they're the last.
- An open round's page is sent the sign-in address of everyone whom it asks, and of nobody else. That includes everyone whose response could be counted with mine. A team's list has just its people, each with their own address.
- If I was asked and am still in the team, I can respond while the round is open. My complete response is saved as I sent it, unless my form is stale. Telling whether it's stale is only tested.
- A facilitator can close an open round, however few have responded.
- A habit is flagged exactly when fewer than half of the responses would keep it, and the middle guess is more than half of a person's teammates. With an even number of guesses, the middle is halfway between two. The other labels follow their rules too.
- So a habit is never flagged if most people guessed half or fewer. It's always flagged if most would drop it and most guessed more than half.
- A result is uncertain exactly when those who didn't respond could have given it another label. So a full turnout is never uncertain, and a flag is only sure if most of all who were asked have said that they'd drop the habit.
- A decision is saved as it was typed, for its own habit and no other.
- Only a closed round's page is sent results. It's sent each habit once, with that habit's own totals, label, uncertainty and decision.
- Wherever a round is listed, its counts and its deadline are the saved ones, with its sure and its uncertain flags counted apart. Each entry in the decision log has its own habit's label, uncertainty and decision.
- An address's mark is made from each of its characters that's outside ASCII, once, and no others. That every screen shows the mark, and the order of its codes, are only tested.
- Only tested: the headline, the range of possible support, the order of each list, which round is a team's latest, and that the log leaves nothing out.

**Deadlines:**
- A facilitator can set, move or remove an open round's deadline, unless their form is stale or the time is out of range. A deadline is saved as they gave it, then or as the round opens.
- When the server acts on a deadline that has come, the round closes as of that time if it has five responses. Otherwise it keeps its responses, and is marked overdue. That the server does act, on time or as soon as it's back, is only tested.

**Mail about a round.** The proofs cover whom the app picks for each mail, and what it checks before it sends one. That each of those people's mail is then queued, kept, retried and delivered is only tested.
- Opening a round picks just those whom it asks. A lapsed deadline picks just the facilitators, and closing with results just the team. A reminder picks all who were asked, and the check in the next rule drops those who have responded. Nothing else picks anyone.
- A mail is only sent to its recipient's own address, and only if they're in the team and aren't disabled. If it asks them to answer, the round also has to be open, and they have to have been asked and not responded. This check drops no other mail.
- When a deadline's reminders fall due, they start unless the deadline has passed or the last ones were under 24 hours ago.
- A reminder by hand is accepted exactly when I'm a facilitator of the team, the round is open, and it has had no reminders in the last 24 hours. It then counts as the last ones, and changes neither the deadline nor when the deadline's reminders are due.
- Only a facilitator of an open round is sent the button that reminds. While a reminder would be too soon, they're sent the time of the next in its place. They're sent neither if the button's number would be 0.
- That number is never less than how many a reminder would mail at that moment, and it's exact while all who were asked are in the team and enabled. The proof assumes that the round asks nobody twice, and that the viewer isn't disabled.
- Whether I'm mailed, and the facts in my mail, don't depend on anyone else's secrets.
- Also only tested: the mail's words and its link, when reminders fall due, the second check just before the relay takes a mail, that closing or a newer reminder really removes the requests that are waiting, and that the button's number is otherwise as exact as secrecy allows. A mail can arrive twice, if the server stops just as the relay takes it.

**When a team's facilitators are gone:**
- I can take over exactly when I'm in the team and all of its facilitators are disabled. That makes me a facilitator, and changes nothing else but the team's link.
- The team's list and its rounds' pages are told whether all of its facilitators are disabled. The list is also told which accounts are.

**For every change to the saved data, even by code that's added later:**
- A round only gets results as it closes, and only with five or more responses. They're the true counts and guesses of its own responses, for every habit. It's never reopened, and its results never change.
- A round only closes by itself at a deadline that a facilitator set, from an hour to 30 days ahead, and only if it has five responses by then. From that moment no response is saved or changed, and nothing can happen to the round but closing as of then.
- A deadline that comes with fewer than five responses never closes its round, however many arrive later.
- A round's reminders only start while it's open, and only when one of its facilitators asks or they're due. They start at most once in 24 hours. A deadline's reminders count as on time if they're under a minute late, so the real gap can be that much shorter.
- Only I can save my response, only if I was asked and am still in the team, and only while the round is open. Its habits and its people can't change meanwhile.
- Every saved response belongs to an open round, and has a possible answer for each of its habits. A new release checks that of the responses that it starts with.
- No habit is given the same name as another in its round, and no habit, round or team is given a name with nothing visible. Telling which names are the same, and which are visible, is only tested.
- Opening a round deletes the record of who nominated what, and closing it deletes its responses.
- Only a team's facilitators run its rounds, record its decisions, rename it, give roles or remove others. The exceptions are what a deadline does, and taking over. Anyone else can only replace its link as they leave or take over, or as staff while one of its people is disabled. A nomination is only changed by its nominator or a facilitator.
- Nobody is put in a team by someone else, or joins an existing team as its facilitator. Nobody joins while all of its facilitators are disabled. A team is never removed.

**For the code that there is today.** New code could get around these, by writing to a table in a way that the claims in src/main.stet don't watch.
- Joining a team takes its current link, which works unless all of its facilitators are disabled.
- Disabling an account gives each of its teams a new link, in the same change. Its place in them stays, and so does every other team's link. Enabling it changes no team. That the sign-in library then keeps the account out is only tested.
- A new link is always a fresh id from the store. So it's never made from an earlier link, or from anything else that a leaver knows. That the store's ids can't be guessed is taken on trust.
- Each new team or round is counted against its starter's daily allowance. That the allowance counts rightly is only tested.

**Secrets,** for each call and timed step about teams and rounds that there is today:
- No reply or refusal depends on what someone else answered, on which of the others have responded, or on which of them nominated a habit. That holds whatever anyone's role, and even if the secret's owner has left the team.
- No change copies one of those secrets to where someone else could see it. The exceptions are the count of responses, which also decides what a deadline does, and a closed round's totals, which are the same whoever gave which answer.
- When someone responds, or makes, edits or withdraws a nomination, the others are left with the same view whoever it was, and whenever. They can tell a first response from a changed one, by the count, and whether a deadline had passed.
- Only a team's people can read about it or its rounds, and all of them can. Its list of people only comes with the link for a facilitator who isn't disabled. Anyone with an account and the link can see the team's name, and whether it can be joined.

The first three are in src/secrets.stet and src/secret_changes.stet, and cover what each call returns and saves. They leave out what someone sees happen as they watch, how long a call takes, the notices that tell a page to refresh, and the routes for accounts, apart from disabling and enabling. "What it can't hide", below, says what can still be worked out. The compiler also checks that a saved response is only read to give it to its owner, to close its round, or to check the saved data.

Two kinds of call are proved in two steps:
- **The list of people, a round's page and the invitation page** read the accounts as well as the app's tables. Their rules are proved of a function that's given both. Each query is then proved to call that function for its own caller with the saved data, and to pass on its answer. The tables and the accounts are read a moment apart, and nothing is proved about when the store's own read fails.
- **A call that can queue mail** is proved to keep secrets out of its reply, the app's tables and the accounts. What it queues is covered by "Mail about a round" instead.

## What's checked or tested
- **Checked on every change:** a team that has people has a facilitator, and its link is replaced when someone leaves or takes over. Only an open round has reminders, and they're due 24 hours before its deadline. No person is given a name with nothing visible.
- **Secrets are also tested on the whole server,** which covers the routes for accounts and any new export. src/secrets.tests plays scenes twice, changing only what someone answered, who responded or who nominated, and compares what the others are sent. In four of them there's an earlier round and several habits, and the secrets' owners leave, are removed or change roles. In one, a developer takes over, and in two, reminders go out, by a deadline and by hand. src/access.tests tries the routes as a stranger, a developer and someone who has been removed.
- **The page is only tested,** by scenes that read back its figures, lists and chart, and check that the addresses come before the form. In Chromium, they check time zones, and that a team of six has its warnings, its addresses and the first question on a phone's first screen. A larger team's addresses push the question down, since none is hidden. They also cover the arrow keys, stale screens, races, lost replies and crashes. The chart's layout is tested on drawn results. test/forced_colors.mjs reads the built page's pixels with forced colors emulated in Chromium, in a light theme and a dark one. No other browser is tested.
- **Also only tested:** that someone who is removed isn't sent the new link, that results and the copied summary have no addresses, accounts and signing in, the limits on a round, such as 30 habits, that doubled and blank names from an earlier release still work, and the daily limits on an account.

## What it can't hide
Answers are private from the app's users, and not from whoever runs the server. Closing a round removes every record of who responded or was reminded from the app's tables and its queue of mail. But the server's files tie each answer to an account until about two days after the round closes, its backups do for as long as they're kept, and its log shows who sent a request. A round that's never closed keeps its answers, even once everyone has left the team.

- **The app doesn't judge an address, so the team has to look.** Anyone can make several accounts and name them after colleagues. If all the other responses are theirs, they can read yours off the totals. The form lists the address of everyone who is asked, in lower case, and marks any that has a character outside ASCII. Only you can tell that one isn't your teammate's, and "rn" for "m" or "1" for "l" is still for you to spot.
- **Whoever can read your mail can reset your password,** and so see your answers in an open round.
- **Whoever handles your mail can see that you were reminded,** and so that you hadn't responded by then. That goes for the site's mail relay and your own provider or employer, and the form says so. They can also tell from a reminder that doesn't come, or from an opening mail that was dropped after a delay, that you had responded. A facilitator can choose when a reminder goes, and might watch whose phone lights up.
- **Results are exact.** If everyone responds and all say the same, anyone can tell what each said. At "1 of 5 would keep it", that one person can tell what the other four said. People who pool their own answers can work out the rest.
- **The count of responses is live.** "5 of 5" says that everyone has responded. The team sees responses and nominations as they arrive, so someone who knows that only one person could just have acted can tell that they did. A facilitator can bring that about, by removing everyone else from the team during a round.
- **A habit may be asked about again at once.** If that's with one person fewer, and the others answer as before, the difference between the two totals is that person's answer.

## When a facilitator has gone
Have an admin disable their account, which replaces the links of all their teams. Once all of a team's facilitators are disabled, any of its people can press "Become facilitator". **A facilitator who is only away can't be replaced until their account is disabled,** so give a team more than one. Staff and admins have no other rights in a team that they aren't in. In one that they are in, they can take over like anyone else, even if it was they who disabled its facilitators, and can then remove those from the team.

Disabling someone leaves their other accounts, and any invitations to the site that they sent. Look for both at /people. Another account that's already in a team stays there until a facilitator removes it.

## Finding your way
- share/tally.stet counts the answers and flags a habit, and share/naming.stet says when two names are the same.
- src/ is the server. state.stet has the tables and their rules, access.stet says who may do what, and secrets.stet says what each person may know. A round goes through rounds, nominations, answers, closing, results and decisions.stet. Beside those are deadlines, reminders, reminder_offer and round_mail.stet.
- site/src/ is the page, which starts in app.stet.

The page uses Stet's look, data table, dialogs, menus, toasts, avatars and icons. The form for a deadline is a plain dialog, and so is the question about taking over, since `dialog.confirm` would be withdrawn if someone else took over first. The page leaves out widgets/tabs, since a team's sections are links with addresses of their own, and widgets/tooltips, since the list beside the chart names every marker. Stet has no part for charts, so that's plain SVG.

## Putting it online
Stet's pages are experimental.

For a hosting service, run `stet release --verify --target x86_64-linux-gnu` and then `stet deploy docker`, which adds a Dockerfile and out/backup. Ship everything in out/, and give it these settings. `stet doc DEPLOY BACKUPS` has the rest.
- HOST=0.0.0.0 serves other machines, and PORT is 8080 by default. HOSTS lists the names that people call it by, separated by commas, such as notes.example.com or a router's nas.lan or nas.fritz.box. The server refuses any other, apart from an address or a local name such as localhost.
- STET_BEHIND_PROXY=https says that a proxy in front of it handles TLS. With no proxy, as on a local network, set it to `none`. Passwords and cookies then travel unencrypted.
- DATA is the folder that it saves in, which has to be on a disk that lasts. After the first start, set DATA_THERE=1, so that it won't start empty if that disk is missing. Back it up with `out/backup --from FOLDER --to NEW_FOLDER`, and never with cp.
- ADMIN_EMAIL and ADMIN_PASSWORD add an admin. Use an address that's yours, since its mail can reset the password. If no admin can sign in, a new address adds another.
- SMTP is the mail relay's HOST:PORT, and SMTP_LOGIN is user:password@HOST if it needs a login. MAIL_FROM is the sender's address, and SITE_URL is where a mail's links lead. A built server starts without them, but nobody can make an account until SMTP is set, and mail about rounds waits until then. To print the mail instead, as `stet run` does, set it to `log`.
- An admin manages accounts at /people, and has no rights in a team. Admins can demote or disable each other. Each account has daily limits, but anyone can make more accounts. To let only invited people make one, edit share/joining.stet.
