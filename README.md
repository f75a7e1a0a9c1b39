# Does Anyone Want This

A team reviews its habits by asking what each person wants and what they think the others want. Developers nominate habits, and each says in private whether they'd keep them and guesses how many teammates would. When a facilitator closes the round, the app charts real support against imagined support, flags the habits that are only kept out of politeness, and keeps a log of what the team decides.

    stet run --watch    # serves it at http://127.0.0.1:8081, and prints the mail that it would send
    stet test           # checks the code and runs its tests
    stet prove          # proves its claims

It needs Node 22.15 or later, and no settings. Create an account with the code that's printed, start a team, and share its invitation link. Whoever starts a team is its facilitator. Results take five people, so /example has a made-up round to look at meanwhile. NOTES.md says who may do what, and how the brief's open questions were settled.

## What's proved
For any answers:
- A habit is flagged exactly when fewer than half of the responses would keep it and the middle guess is more than half. So it's never flagged if most people guessed half or fewer, and always flagged if most would drop it and most guessed more than half. That an even number of guesses has its middle halfway between two is only tested.
- Each habit's result has the right count and the right guesses, and there's a result for every habit exactly when there are five or more responses. That closing a round hands over that round's responses is only tested.

For every mutation, including any that's added later:
- A round only gets results as it closes, and only if five or more have responded. It's never reopened, and its results never change.
- Only I can save my response, only if I was asked, and only while the round is open. Its habits and its people can't change meanwhile.
- Opening a round deletes its nominations, which say who made them, and closing it deletes its responses.
- Only a team's facilitators run its rounds, record its decisions, rename it, give roles or remove others. A nomination is only changed by its nominator or a facilitator.
- Nobody is put in a team by someone else, or joins one that exists as its facilitator. That joining takes the link is only tested.

The compiler also checks that just two functions can look inside a saved response: one that gives it to its owner, and the mutation that closes a round.

## What's checked or tested
- **Checked on every change:** a team that has people has a facilitator, and its link is replaced when someone leaves.
- **That no reply gives away a secret is tested.** src/secrets.tests plays scenes twice, changing only what someone answered, who responded or who nominated, and compares what the others are sent. src/access.tests tries the routes as a stranger, a developer and someone who has been removed.
- **The page is only tested,** by scenes that read back its figures, lists and chart. They also cover stale screens, races, lost replies and crashes.

## What it can't hide
Answers are private from the app's users, and not from whoever runs the server. Its files tie each answer to an account until about two days after the round closes, its backups do for as long as they're kept, and its log shows who sent a request. A unanimous result speaks for everyone, and people who pool their own answers can work out the rest.

## Finding your way
- share/tally.stet counts the answers and flags a habit.
- src/ is the server. state.stet has the tables and their rules, and access.stet says who may do what. A round goes through rounds, nominations, answers, closing, results and decisions.stet.
- site/src/ is the page, which starts in app.stet.

The page uses Stet's look, data table, dialogs, menus, toasts, avatars and icons. It leaves out widgets/tabs, since a team's sections are links with addresses of their own, and widgets/tooltips, since the list beside the chart names every marker. Stet has no part for charts, so that's plain SVG.

## Putting it online
Stet's pages are experimental.

For a hosting service, run `stet release --verify --target x86_64-linux-gnu` and then `stet deploy docker`, which adds a Dockerfile and out/backup. Ship everything in out/, and give it these settings. `stet doc DEPLOY BACKUPS` has the rest.
- HOST=0.0.0.0 serves other machines, and PORT is 8080 by default. HOSTS lists the names that people call it by, separated by commas, such as notes.example.com or a router's nas.lan or nas.fritz.box. The server refuses any other, apart from an address or a local name such as localhost.
- STET_BEHIND_PROXY=https says that a proxy in front of it handles TLS. With no proxy, as on a local network, set it to `none`. Passwords and cookies then travel unencrypted.
- DATA is the folder that it saves in, which has to be on a disk that lasts. After the first start, set DATA_THERE=1, so that it won't start empty if that disk is missing. Back it up with `out/backup --from FOLDER --to NEW_FOLDER`, and never with cp.
- ADMIN_EMAIL and ADMIN_PASSWORD add an admin. Use an address that's yours, since its mail can reset the password. If no admin can sign in, a new address adds another.
- SMTP is the mail relay's HOST:PORT, and SMTP_LOGIN is user:password@HOST if it needs a login. MAIL_FROM is the sender's address, and SITE_URL is where a mail's links lead. A built server starts without them, but nobody can make an account until SMTP is set. To print the mail instead, as `stet run` does, set it to `log`.
- An admin manages accounts at /people, and has no rights in a team. Admins can demote or disable each other. To let only invited people make an account, edit share/joining.stet.
