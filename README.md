# Does Anyone Want This

A team reviews its habits by asking what each person wants and what they think the others want. Developers nominate habits, and each says in private whether they'd keep them and guesses how many teammates would. When a facilitator closes the round, the app charts real support against imagined support, flags the habits that are only kept out of politeness, and keeps a log of what the team decides.

    stet run --watch    # serves it at http://127.0.0.1:8081, and prints the mail that it would send
    stet test           # checks the code and runs its tests
    stet prove          # proves its claims

It needs Node 22.15 or later, and no settings. Create an account with the code that's printed, start a team, and share its invitation link. Whoever starts a team is its facilitator. Results take five people, so /example has a made-up round to look at meanwhile. NOTES.md says who may do what, and has the rules that the brief leaves out.

## What's proved
The proofs take the store's and the sign-in library's word for what they do, and say nothing of a call that panics, or that the server turns away because it's full or the account has made too many changes that day.

**From a response to its result:**
- A round asks about just the habits that were nominated, and asks everyone who is in the team as it opens.
- A round only opens with the habits and the people that the facilitator's call names, and is only deleted with the habits that it names. A team is only left empty by someone whose call says that they're its last person. That the page names what it showed, and that these calls are otherwise accepted, are only tested.
- An open round's page is sent everyone whom it asks and nobody else, each with their own sign-in address. So it has the address behind every response that's saved for that round. A team's list has just its people, each with theirs.
- If I was asked, am still in the team and the round is open, my complete response is accepted and saved as I sent it, unless my form is stale. Telling whether it's stale is only tested.
- A facilitator can always close an open round.
- A habit is flagged exactly when fewer than half of the responses would keep it and the middle guess is more than half. The middle guess is the median, which is halfway between two if there's an even number. So a habit is never flagged if most people guessed half or fewer, and always flagged if most would drop it and most guessed more than half. The other labels follow their rules too.
- A decision is saved as it was typed, for its own habit and no other.
- A closed round's page is sent each of its habits once, with that habit's saved totals, verdict and decision. No other round's page is sent results. Wherever a round is listed, its counts are the saved ones, and each entry in the decision log has its own habit's verdict and decision. That the log leaves nothing out, the order of each list, and which round is a team's latest are only tested.

**When a team's facilitators are gone:**
- Taking over is accepted exactly when I'm in the team and all of its facilitators are disabled. It makes me a facilitator, and changes nothing else in the app's tables but that team's link.
- The team's list and its rounds' pages are sent whether that's so, and the list is sent which accounts are disabled.

**For every mutation, including any that's added later:**
- A round only gets results as it closes. It then saves the true counts and guesses of its own responses, for every habit if five or more have responded, and for none otherwise. It's never reopened, and its results never change.
- Only I can save my response, only if I was asked and am still in the team, and only while the round is open. Its habits and its people can't change meanwhile.
- Every saved response belongs to an open round, and has a possible answer for each of its habits. A new release checks that of the responses that it starts with.
- Opening a round deletes its nominations, which say who made them, and closing it deletes its responses.
- Only a team's facilitators run its rounds, record its decisions, rename it, give roles or remove others. The one exception is that I can make myself facilitator of a team that I'm in, while all of its facilitators are disabled. A nomination is only changed by its nominator or a facilitator.
- Nobody is put in a team by someone else, or joins one that exists as its facilitator. A team is never removed.
- Nobody joins a team while all of its facilitators are disabled. At any other time, its current link always works, and nothing else does. Apart from starting a new team, no other code can insert or put a new member. That wouldn't stop code that replaced the whole table.
- Whenever a team is inserted or put, its link is either unchanged or an id that the store drew during that call. So it's never made from an earlier link, or anything else that a leaver knows. That the store's ids can't be guessed is taken on trust, and this wouldn't stop a new mutation that used `update`.
- No team or round is inserted without a call to the daily allowance. That the allowance counts rightly is only tested, and this wouldn't stop code that added one with `put`.

**Secrets,** for each query and mutation about teams and rounds that there is today:
- No reply or refusal depends on what someone else answered, on which of the others have responded, or on which of them nominated a habit. That holds for any number of rounds and habits, whatever anyone's role, and whether or not the secret's owner is still in the team.
- No mutation copies one of those secrets to where someone else could see it, even if it's the caller's own. The exceptions are the count of responses, and the totals that closing saves, which are the same whoever gave which answer.
- Responding, and making, editing or withdrawing a nomination, leave the others with the same view whoever did it, and whenever.
- A query about a team or a round is answered exactly when you're in that team, apart from the one that shows someone who has its link its name, and whether it can be joined. Its list of people only comes with the link for a facilitator.

The first three are in src/secrets.stet and src/secret_changes.stet, and stop at what each export returns and saves. A query that also reads the accounts is proved for any State and any accounts, and to return that result for its caller. That it's handed the saved ones, and isn't refused for some other reason, is only tested. They leave out what someone sees happen as they watch, how long a call takes, the notices that tell a page to refresh, the routes for accounts (apart from reading your own name), and any export that's added without a proof there. The compiler also checks that a saved response is only looked into to give it to its owner, to close its round, or by the State's own checks.

## What's checked or tested
- **Checked on every change:** a team that has people has a facilitator, and its link is replaced when someone leaves or takes over.
- **Secrets are also tested on the whole server,** which covers the routes for accounts and any new export. src/secrets.tests plays scenes twice, changing only what someone answered, who responded or who nominated, and compares what the others are sent. In half of them there's an earlier round and several habits, and the secrets' owners leave, are removed or change roles. In one, a developer takes over. src/access.tests tries the routes as a stranger, a developer and someone who has been removed.
- **The page is only tested,** by scenes that read back its figures, lists and chart, and check that the addresses come before the form. They also cover the arrow keys, stale screens, races, lost replies and crashes. The chart's layout is tested on drawn results.
- **Also only tested:** that someone who is removed isn't sent the new link, that results and the copied summary have no addresses, accounts and signing in, the limits on a round, such as 30 habits with different names, and the daily limits on an account.

## What it can't hide
Answers are private from the app's users, and not from whoever runs the server. Its files tie each answer to an account until about two days after the round closes, its backups do for as long as they're kept, and its log shows who sent a request.

- **The app doesn't judge an address, so the team has to look.** Anyone can make several accounts and name them after colleagues. If all the other responses are theirs, they can read yours off the totals. The form lists the address of everyone who is asked, and only you can tell that one isn't your teammate's, or just looks like it.
- **Results are exact.** If everyone responds and all say the same, anyone can tell what each said. At "1 of 5 would keep it", that one person can tell what the other four said. People who pool their own answers can work out the rest.
- **The count of responses is live.** "5 of 5" says that everyone has responded. The team sees responses and nominations as they arrive, so someone who knows that only one person could just have acted can tell that they did. A facilitator can bring that about, by removing everyone else from the team during a round.
- **A habit may be asked about again at once.** If that's with one person fewer, and the others answer as before, the difference between the two totals is that person's answer.

## When a facilitator has gone
Have an admin disable their account. Once all of a team's facilitators are disabled, any of its people can press "Become facilitator". **A facilitator who is only away can't be replaced until their account is disabled,** so give a team more than one. Staff and admins have no rights in a team that they aren't in. In one that they are in, they can take over like anyone else, even if it was they who disabled its facilitators.

## Finding your way
- share/tally.stet counts the answers and flags a habit.
- src/ is the server. state.stet has the tables and their rules, access.stet says who may do what, and secrets.stet says what each person may know. A round goes through rounds, nominations, answers, closing, results and decisions.stet.
- site/src/ is the page, which starts in app.stet.

The page uses Stet's look, data table, dialogs, menus, toasts, avatars and icons. The question about taking over is a plain dialog, since `dialog.confirm` would be withdrawn if someone else took over first. The page leaves out widgets/tabs, since a team's sections are links with addresses of their own, and widgets/tooltips, since the list beside the chart names every marker. Stet has no part for charts, so that's plain SVG.

## Putting it online
Stet's pages are experimental.

For a hosting service, run `stet release --verify --target x86_64-linux-gnu` and then `stet deploy docker`, which adds a Dockerfile and out/backup. Ship everything in out/, and give it these settings. `stet doc DEPLOY BACKUPS` has the rest.
- HOST=0.0.0.0 serves other machines, and PORT is 8080 by default. HOSTS lists the names that people call it by, separated by commas, such as notes.example.com or a router's nas.lan or nas.fritz.box. The server refuses any other, apart from an address or a local name such as localhost.
- STET_BEHIND_PROXY=https says that a proxy in front of it handles TLS. With no proxy, as on a local network, set it to `none`. Passwords and cookies then travel unencrypted.
- DATA is the folder that it saves in, which has to be on a disk that lasts. After the first start, set DATA_THERE=1, so that it won't start empty if that disk is missing. Back it up with `out/backup --from FOLDER --to NEW_FOLDER`, and never with cp.
- ADMIN_EMAIL and ADMIN_PASSWORD add an admin. Use an address that's yours, since its mail can reset the password. If no admin can sign in, a new address adds another.
- SMTP is the mail relay's HOST:PORT, and SMTP_LOGIN is user:password@HOST if it needs a login. MAIL_FROM is the sender's address, and SITE_URL is where a mail's links lead. A built server starts without them, but nobody can make an account until SMTP is set. To print the mail instead, as `stet run` does, set it to `log`.
- An admin manages accounts at /people, and has no rights in a team. Admins can demote or disable each other. Each account has daily limits, but anyone can make more accounts. To let only invited people make one, edit share/joining.stet.
