# Does Anyone Want This

Some team habits, such as a daily meeting or a Friday demo, last only because each person thinks that the others like them. This web app finds those habits, without anyone having to be the first to say so.

A team reviews its habits in a *round*. Anyone can nominate a habit. Each person then says in private whether they would keep it, and guesses how many teammates would. When the round closes, the app charts real support against imagined support. It *flags* a habit if fewer than half want it while the middle guess is more than half. The team's *facilitator* runs the round, and records what the team decides. Answers are never shown with names, and results take at least five responses.

## Try a round
You can play all five people yourself, in one browser. You need Stet, and Node 22.15 or later. Run this in the project's folder:

    stet run --watch

When it prints "Open http://127.0.0.1:8081", go to that address. The app sends no mail here, and prints it in the terminal instead. If you only want a look, /example has a made-up round.

1. **Make an account for Ann.** Press "Create an account". Enter ann@example.com, the name Ann and the password `a-password`, and press "Join". The terminal shows her code on the line after "Your code to join". Enter that, and press "Join" again.
2. **Start a team.** Enter the team name Payments, and press "Start team". That makes Ann its facilitator. Press "Copy link", and keep the link somewhere.
3. **Bring in Bo, Cy, Di and Ed.** For each of them, press "Sign out" and open the link. Make their account as you did Ann's, with an address such as bo@example.com, and press "Join the team".
4. **Start a round.** Sign out, sign in as Ann, and choose Payments. Press "Start round". Enter the habit Friday demo, and press "Nominate".
5. **Open it.** Press "Open for answers", and then "Ask the team". A round can open once it has a habit and the team has five people.
6. **Answer as each person,** in the order of the table below. Sign out, sign in as them, choose Payments and press "Answer now". Pick their answer and their guess, and press "Send my answers".

   | Person | Would you keep it? | How many of your 4 teammates would keep it? |
   |-|-|-|
   | Bo | Keep it | 4 |
   | Cy | Drop it | 3 |
   | Di | Drop it | 4 |
   | Ed | Drop it | 2 |
   | Ann | Drop it | 3 |

7. **Close the round.** As Ann, press "Close the round", and then "Close it". The page says "1 habit is being kept out of politeness". The demo is flagged because only 1 of 5 would keep it, while the middle guess is 3 of 4 teammates.
8. **Decide.** Press "Record a decision". You can keep, change, pause or drop the habit, so choose "Pause it" and press "Save decision". The team's Decisions screen now lists it.

In a real team, the app mails people when a round opens and when it has results. A facilitator can give the round a deadline, at which it closes if five have responded. Those who haven't responded are reminded a day before that, or when a facilitator asks. A result is marked "Uncertain" if the people who didn't respond could have changed its label. NOTES.md has the rules in full.

## What it can't hide
Answers are private from the app's users, and not from whoever runs the server. Closing a round deletes its answers from the app's tables. But the server's files tie each answer to an account for about two more days, its backups do for as long as they're kept, and its log shows who sent a request. A round that's never closed keeps its answers, even once everyone has left the team.

- **The app doesn't judge an address, so the team has to look.** Anyone can make several accounts and name them after colleagues. If all the other responses are theirs, they can read yours off the totals. The form lists the address of everyone who is asked, in lower case, and marks any that has a character outside ASCII. Only you can tell that one isn't your teammate's, and "rn" for "m" or "1" for "l" is still for you to spot.
- **Whoever can read your mail can reset your password,** and so see your answers in an open round.
- **Whoever handles your mail can see that you were reminded,** and so that you hadn't responded by then. That goes for the site's mail relay and your own provider or employer. They can also tell from a reminder or an opening mail that never comes that you had responded. A facilitator can choose when a reminder goes, and might watch whose phone lights up.
- **Results are exact.** If everyone responds and all say the same, anyone can tell what each said. At "1 of 5 would keep it", that one person can tell what the other four said. People who pool their own answers can work out the rest.
- **The count of responses is live.** "5 of 5" says that everyone has responded. The team sees responses and nominations as they arrive, so someone who knows that only one person could just have acted can tell that they did. A facilitator can bring that about, by removing everyone else from the team during a round.
- **A habit may be asked about again at once.** If that's with one person fewer, and the others answer as before, the difference between the two totals is that person's answer.

## When a facilitator has gone
Have an admin disable their account at /people, which replaces the links of all their teams. Once all of a team's facilitators are disabled, any of its people can press "Become facilitator". **A facilitator who is only away can't be replaced until their account is disabled,** so give a team more than one, on its People screen.

Staff and admins have no other rights in a team that they aren't in. In one that they are in, they can take over like anyone else, even if it was they who disabled its facilitators, and can then remove those from the team.

Disabling someone leaves their other accounts, and any invitations to the site that they sent. Look for both at /people. Another account that's already in a team stays there until a facilitator removes it.

## Known faults
- "Remove it" fails while a deadline's date is partly erased.
- A refused screen shows the site's header twice.
- A round that closes under an unsent form gives no notice that those answers weren't counted.

## What's proved
Stet's prover shows that these rules hold for every input. They are about what the server saves and sends, by its own clock, and they take its store and its sign-in library on trust.

- **Secrets stay secret.** No reply about a team or a round depends on what someone else answered, on which of the others have responded, or on which of them nominated a habit. No change copies those to where someone else could see them. The exceptions are the count of responses, and a closed round's totals, which are the same whoever gave which answer. Opening a round deletes who nominated what, and closing it deletes its responses.
- **Results are true.** A round only gets results as it closes, and only with five or more responses. They are the true counts and guesses of its own responses, and they never change.
- **Flags follow the rule.** A habit is flagged exactly when fewer than half of the responses would keep it and the middle guess is more than half. A result is uncertain exactly when those who didn't respond could have given it another label.
- **My response is mine.** Only I can save it, and only while the round is open and I'm in the team. It's saved as I sent it, unless my form is stale or incomplete. The round's page is sent the address of everyone whose response could be counted with mine.
- **A round asks what was agreed.** It opens with the habits and the people that the facilitator confirmed, and those can't change afterward. A decision is saved as it was typed, for its own habit.
- **A team is its own.** Only its people can read about it, apart from what its invitation shows. Only its facilitators run its rounds, record its decisions, give roles and remove others, apart from what a deadline does and taking over. I can take over exactly when I'm in the team and all of its facilitators are disabled.
- **Joining takes the current link.** A new link is never made from an old one, and disabling an account gives each of its teams a new link.
- **A round only closes by itself at its deadline,** which a facilitator set, and only if it has five responses by then. It then counts none that came later.
- **Mail about a round stays in the team.** It's only sent to someone who is in the team and isn't disabled. A request to answer only goes to someone whom an open round is still waiting for. A round's reminders start at most once in 24 hours, to within a minute.

The proofs about secrets, links and who may read cover the calls that there are today, so a new call needs its own. Those about secrets leave out how long a call takes, what someone sees happen as they watch, the notices that refresh a page, the queue of mail, and the routes for accounts, apart from disabling and enabling. No proof says that a call can't crash, or be turned away by a limit or by one of the checks below. `stet prove --list-claims` lists every claim.

## What's only checked or tested
A few rules aren't proved, but are checked on every change, and a change that breaks one isn't saved. A team that has people has a facilitator, and its link is replaced when someone leaves or takes over. Only an open round has reminders, which are due 24 hours before its deadline. No person is given a name with nothing visible.

These things are only tested:
- **The page is tested in a simulated browser, and partly in Chromium.** That covers what it shows, what its forms send and when a form is stale. It includes the chart, the headline, the order of lists, phones and high-contrast themes. No other browser is tested.
- **Timing and delivery are tested with simulated crashes and outages.** That covers acting on a deadline or a reminder on time, the words of each mail, and queuing, retrying and withdrawing it, even as the relay takes it. A mail can arrive twice, if the server stops just as the relay takes it.
- **Accounts and limits are tested.** That covers signing in, keeping a disabled account out, the lengths of names, the 30 habits in a round and the daily limits.
- **Telling names apart is tested.** It's proved that no habit is given the name of another in its round, but which names count as the same, or as blank, is only tested.
- **Secrets are tested on the whole server too.** Scenes are played twice with only a secret changed, and what the others are sent is compared.

## Putting it online
Stet's pages are experimental.

For a hosting service, run `stet release --verify --target x86_64-linux-gnu` and then `stet deploy docker`, which adds a Dockerfile and out/backup. Ship everything in out/, and give it these settings. `stet doc DEPLOY BACKUPS` has the rest.
- HOST=0.0.0.0 serves other machines, and PORT is 8080 by default. HOSTS lists the names that people call it by, separated by commas, such as notes.example.com or a router's nas.lan or nas.fritz.box. The server refuses any other, apart from an address or a local name such as localhost.
- STET_BEHIND_PROXY=https says that a proxy in front of it handles TLS. With no proxy, as on a local network, set it to `none`. Passwords and cookies then travel unencrypted.
- DATA is the folder that it saves in, which has to be on a disk that lasts. After the first start, set DATA_THERE=1, so that it won't start empty if that disk is missing. Back it up with `out/backup --from FOLDER --to NEW_FOLDER`, and never with cp.
- ADMIN_EMAIL and ADMIN_PASSWORD add an admin. Use an address that's yours, since its mail can reset the password. If no admin can sign in, a new address adds another.
- SMTP is the mail relay's HOST:PORT, and SMTP_LOGIN is user:password@HOST if it needs a login. MAIL_FROM is the sender's address, and SITE_URL is where a mail's links lead. A built server starts without them, but nobody can make an account until SMTP is set, and mail about rounds waits until then. To print the mail instead, as `stet run` does, set it to `log`.
- An admin manages accounts at /people, and has no rights in a team. Admins can demote or disable each other. Each account has daily limits, but anyone can make more accounts. To let only invited people make one, edit share/joining.stet.

## Changing it
`stet test` checks the code and runs its tests, and `stet prove` proves its claims. AGENTS.md says where things are, and what to watch for.

The page uses Stet's look, data table, dialogs, menus, toasts, avatars and icons. The form for a deadline is a plain dialog, and so is the question about taking over, since `dialog.confirm` would be withdrawn if someone else took over first. The page leaves out widgets/tabs, since a team's sections are links with addresses of their own, and widgets/tooltips, since the list beside the chart names every marker. Stet has no part for charts, so that's plain SVG.
