# Notes

## Rules that always hold

### Who may see and do what
| Person | May see | May do |
|-|-|-|
| A visitor | The welcome page and a made-up example | Create an account, or sign in |
| Anyone with an account | The name of a team whose invitation link they have, and whether it can be joined | Start a team, or join one by its link |
| A developer in a team | Its people and their addresses, its rounds, results and decisions, and their own answers until the round closes | Nominate habits, edit or withdraw their own, answer, and leave. Take over, while all of its facilitators are disabled |
| A facilitator of a team | The same, and its invitation link | The same, and start, open and close rounds, set their deadlines and send reminders, tidy any nomination, record decisions, and manage the team |
| The site's staff and admins | Accounts, and nothing of a team that they aren't in, even as they disable one of its people | Invite and disable accounts |

Nobody may see or do more than that.

### Answers
- Nobody is shown my answers but me, whatever their role.
- Nobody is told whether I've responded or been reminded, or which habits I nominated, and nothing that's sent afterward says when I did. The team only sees how many have responded.
- I have one response in a round, which answers about every habit. Only I can change it, and only while the round is open and I'm in the team.
- Everyone in a round is asked the same thing: its habits and its people are fixed once answering opens.
- When answering opens, the record of who nominated what is deleted.
- When a round closes, everyone's answers are deleted from the app's tables. Only the totals and the guesses are kept, with no names. Neither the tables nor the queue of mail then has a record of who responded or was reminded.

### Results
- Results appear only after a round has closed with at least five responses. One that closes with fewer never has any.
- A round's results are the exact totals of its own responses, however lopsided they are. The form says what that can give away before I answer.
- A habit is flagged when fewer than half of those who responded want it and the middle guess is more than half, and at no other time. Exactly half is neither.
- A guess leaves myself out. In a round of seven, I guess about the other six, so "more than half" is more than three. The middle of an even number of guesses is halfway between the two in the middle.
- A result is marked uncertain exactly when some answers and guesses from all who were asked but didn't respond would have given it another label. That never changes its flag or its label.
- A closed round is never reopened or changed, so nobody can compare its totals before and after my response.

### Deadlines
- A deadline is set, moved or removed as the round opens or while it's open. It's from one hour to 30 days ahead when it's set.
- A round closes by itself only at its deadline, and only if it has five responses by then. It's closed as of that time, even if the server was down or its facilitators are disabled, and it counts no response from that moment on.
- With fewer, the deadline lapses. The round is overdue until a facilitator closes it or changes the deadline, and later responses don't close it.

### Mail
- Each mail has one recipient, who is in the team and not disabled as it's sent.
- It names the team and the round, gives any coming deadline in UTC, and links to the round. It has no habits, counts or teammates' addresses.
- A request to answer is only sent to someone who was asked and hasn't responded, while the round is open.
- A round's reminders start at most once in 24 hours, whether by hand or for its deadline. The opening mail doesn't count. A deadline's reminders that go within a minute of their time count as on time, and the 24 hours run from that time.
- A reminder by hand is only sent while the round is open, and never changes its deadline.
- Rounds work without mail.

### Teams
- Nobody is put in a team by someone else. Joining takes its current link, and nobody new can join while all of its facilitators are disabled.
- A team's link is replaced whenever one of its people leaves, is removed, takes over or is disabled, even if they were disabled already or were its only facilitator. An old link never works again, and a new one can't be worked out.
- A team that has people has a facilitator, though they may be disabled.
- I can make myself facilitator of a team that exists only if I'm in it, and only while all of its facilitators are disabled, however that came about. The first to confirm gets the role. Nothing else changes but the link.
- Someone who is disabled stays in their teams with their role, until a facilitator removes or demotes them. So they're still asked and counted as a teammate, and the team's list of people marks them.

### Names and addresses
- No two habits in a round can be given the same name. Two are the same if they differ only in capitals, in characters that show nothing, or in the kind or amount of space between words.
- No habit, round, team or person can be given a name with nothing visible. It's refused with the message for an empty one.
- Whatever an earlier release saved goes on working, even if it has such a name.
- Before I answer, I can see the sign-in address of every account whose response could be counted with mine, even one that has since left or been removed. That tells me nothing of who has responded.
- I'm told that a team's people will see my address before I join or start it. Results, the copied summary and the decision log have no addresses.
- An address with a character outside ASCII is never shown to a teammate without its mark.

## Other rules

### Teams and accounts
- An account can start 50 teams and rounds between them each day, by UTC, and make 5,000 changes in 24 hours.
- The last facilitator who can sign in may leave or step down if a disabled one remains. Once the last person has left, nobody can reach the team.
- While all of a team's facilitators are disabled, its Rounds and People screens and its round under way say so, and offer "Become facilitator". The page for its current link says why nobody can join.
- Leaving is refused if I've become the last person since I was asked to confirm, or have stopped being that.

### Names and addresses
- A person's name has up to 100 characters, a team's 60, and a round's or a habit's 80. A habit's details have up to 200, and a decision's note 1,000.
- A name is saved as it's typed. The characters that show nothing are the control characters and those that Unicode says to ignore. They include what joins an emoji's parts, so two habits can't differ by that alone.
- A habit that was saved as a double, or with a blank name, can have its details edited and keep that name. A blank one isn't suggested for the next round.
- An address is shown with A to Z in lower case. Its mark is "Unusual characters:" and the code of each that's outside ASCII, once, in order of first appearance. That goes for the staff's list of accounts too. Signing in and mail use the address as it was given.

### Running a round
- A team has one round under way at a time. A round holds up to 30 habits, and can be deleted until answering opens.
- Opening or deleting a round is refused if its habits have changed since the facilitator was asked to confirm, and opening also if its people have.
- Someone who joins after answering has opened sits that round out, and sees its results. The response of someone who leaves during a round still counts.
- The list of whom an open round asks comes before its form, and tells me to check that they're my teammates. On a phone, the row of stages is left out to make room for the first question.
- A guess is picked from buttons if it's about 12 teammates or fewer, and is otherwise typed.
- Answers that haven't been sent aren't stored on the device, so the browser asks before they're left.
- A deadline is shown in the reader's time zone, on the open round and wherever that's listed.
- A fifth response that arrives while a facilitator is confirming "Close without results?" still gives the round results.

### Mail and reminders
- Everyone whom a round asks is mailed when it opens, its facilitators when a deadline lapses, and the whole team when it closes with results. Someone who joins afterward doesn't get that mail, but someone who is enabled while theirs is still waiting can.
- Failed mail is retried until it's sent or no longer wanted, with no time limit, even if the relay refuses it. A new reminder of either kind replaces one that's still waiting. Mail about a lapsed deadline is sent even if the round has since moved on.
- A deadline has no reminders if it was set with 24 hours or less to go, or if they'd come too soon after the last ones. If the server was down at their time, they go when it's back, unless the deadline has passed.
- A reminder by hand says that a facilitator asked for it, but not which. It works on an overdue round too.
- Its button counts whom it would mail, including the facilitator, as in "Remind 2 people". Where that number would tell whether someone who has left or is disabled had responded, it gives the most that it could be, as in "Remind up to 2 people", and may then mail nobody.
- While it's too soon for a reminder, facilitators see in place of that button when they can next send one, in their own time zone. A press that's refused as too soon gives that time in UTC as well. With nobody to mail, neither the button nor the time is shown.

### Results and decisions
- The habits that aren't flagged are labeled too: not wanted, evenly split, quietly liked (most want it, and the middle guess is under half) or wanted.
- "Uncertain" is beside the label in the results, the copied summary and the decision log. The log's search finds that word, and its filter by a label gives sure and uncertain rows together. If responses are missing, each habit's card gives the possible support among all who were asked.
- The headline counts uncertain flags apart from the others. With no flags and any uncertain result, it's "No habit was flagged". A list of rounds counts them apart too: "1 kept out of politeness, 1 more may be", or "1 may be kept out of politeness".
- The flagged habits are numbered first, and then the others, each from the least wanted to the most. Ties stay in the order of their nomination.
- Chart markers that would overlap are moved apart, but never across a halfway line, or into or out of the flagged quarter.
- With a high-contrast theme, choices, bars and a team's current section are drawn in the theme's own colors.
- A decision can be recorded for any habit that has a result, flagged or not, and revised later. A habit that was last paused or changed is suggested for the next round.
