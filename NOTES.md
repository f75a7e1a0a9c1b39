# Notes

## Open questions
None.

## Rules that always hold

### Who may see and do what
| Person | May see | May do |
|-|-|-|
| A visitor | The welcome page and a made-up example | Create an account, or sign in |
| Anyone with an account | The name of a team whose invitation link they have, and whether it can be joined | Start a team, or join one by its link |
| A developer in a team | Its people and their addresses, its rounds, results and decisions, and their own answers until the round closes | Nominate habits, edit or withdraw their own, answer, and leave. Take over, while all of its facilitators are disabled |
| A facilitator of a team | The same, and its invitation link | The same, and run rounds, set their deadlines and send reminders, tidy any nomination, record decisions, and manage the team |
| The site's staff and admins | Accounts, and nothing of a team that they aren't in | Invite and disable accounts. Disabling one replaces its teams' links |

### Answers
- Nobody is shown my answers but me. That includes the facilitator and the site's admin, and whoever takes over the team. But whoever can read my mail can reset my password, and so sign in as me and see my answers in an open round.
- Nobody is told whether I've responded or been reminded, or which habits I nominated, and nothing that's sent afterward says when I did. The team only sees how many have responded.
- A response is one person's answers about every habit in the round. Nobody can skip a habit, so each result rests on all five or more.
- I have one response in a round. Only I can change it, and only while the round is open and I'm in the team.
- Everyone in a round is asked the same thing: its habits and its people are fixed once answering opens.
- Before I answer, I can see the sign-in address of every account whose response could be counted with mine, even one that has since left or been removed. That tells me nothing of who has responded.
- When answering opens, the record of who nominated what is deleted.
- When a round closes, everyone's answers are deleted. Only the totals and the guesses are kept, with no names, and no record of who responded or was reminded. That covers the app's tables and its queue of mail, and not the server's own receipts, log and backups.

### Names
- No two habits in a round can be given the same name. Two are the same if they differ only in capitals, in characters that show nothing, or in the kind or amount of space between words.
- No habit, round, team or person can be given a name with nothing visible. It's refused with the message for an empty one.
- Whatever an earlier release saved goes on working, even if it has such a name.

### Deadlines
- Only a facilitator sets, moves or removes a deadline, as the round opens or while it's open. It's from one hour to 30 days ahead when it's set.
- A round closes by itself only at a deadline that a facilitator set, and only with at least five responses. It counts none that arrived later.
- With five or more at the deadline, it's closed as of then, even if the server was down or its facilitators are disabled.
- With fewer, the deadline lapses. The round is overdue until a facilitator closes it or changes the deadline, and later responses don't close it.

### Mail
- Each mail has one recipient, who is in the team and not disabled as it's sent.
- It names the team and the round, gives any coming deadline in UTC, and links to the round. It has no habits, counts or teammates' addresses.
- A request to answer is only sent to someone who was asked and hasn't responded, while the round is open.
- Only a team's facilitators can send a reminder by hand, and only while the round is open. That never changes a deadline.
- A round's reminders start at most once in 24 hours, whether by hand or by its deadline. The opening mail doesn't count.
- Rounds work without mail.

### Results
- Results appear only after a round has closed with at least five responses.
- A round's results are the totals of its own responses, each of which answers about every habit.
- A habit is flagged when fewer than half want it and the middle guess is more than half, and at no other time. Exactly half is neither.
- "Fewer than half want it" is measured among those who responded, since nothing is known about the rest.
- A guess leaves yourself out. In a round of seven, you guess how many of the other six would keep the habit, so "more than half" is more than three.
- The middle of an even number of guesses is halfway between the two in the middle.
- A result is marked uncertain exactly when some answers and guesses from all who were asked but didn't respond would have given it another label. That never changes its flag or its label.
- Results are exact, however lopsided they are. The form says what that can give away before you answer.
- A closed round is never reopened or changed, so nobody can compare its totals before and after my response.

### Teams
- Only a team's people can see or change anything in it.
- Only its people are shown the addresses of those who are in it or whom it asks. I'm told that they'll see mine before I join or start it.
- An address with a character outside ASCII is never shown to a teammate without its mark.
- Results, the copied summary and the decision log have no addresses.
- Only its facilitators start, open and close its rounds, apart from a deadline that one of them set, and only they record its decisions.
- Nobody is put in a team by someone else.
- I can make myself facilitator of a team that exists only if I'm in it, and only while all of its facilitators are disabled, however that came about. The first to confirm gets the role.
- Taking over replaces the invitation link, and changes nothing else. A disabled facilitator keeps their role, and has it again if they're enabled, unless a facilitator has removed or demoted them meanwhile. Staff who take over can do that too.
- A team that has people has a facilitator, though they may be disabled.
- Joining a team takes its current link. Nobody new can join while all of its facilitators are disabled.
- Someone who has left or been removed can't get back in by what they know. An old link doesn't work, and a new one can't be worked out.
- Once someone is disabled, no team link that they knew from being in that team works, even if they're enabled again. Whoever disables them is shown nothing of their teams.

## Other rules
- Whoever starts a team is its first facilitator. A team may have several, and they answer like everyone else.
- A team has one round under way at a time. A round can be deleted until answering opens.
- Opening or deleting a round is refused if its habits have changed since the facilitator was asked to confirm, and opening also if its people have. Leaving is refused if you've meanwhile become the last person, or stopped being that.
- A fifth response that arrives while a facilitator is confirming "Close without results?" still gives the round results.
- An account can start 50 teams and rounds between them each day, by UTC, and make 5,000 changes in 24 hours.
- A round holds up to 30 habits.
- A name is saved as it's typed. The characters that show nothing are the control characters and those that Unicode says to ignore. They include what joins an emoji's parts, so two habits can't differ by that alone.
- A habit that was saved as a double, or with a blank name, can have its details edited and keep that name. A blank one isn't suggested for the next round.
- Answering opens only when the round has a habit and the team has five people.
- The list of whom an open round asks comes before its form, and tells me to check that they're my teammates. On a phone, the row of stages is left out to make room for the first question.
- An address is shown with A to Z in lower case. Its mark is "Unusual characters:" and the code of each that's outside ASCII, once, in order of first appearance. That goes for the staff's list of accounts too, since staff can be teammates. Signing in and mail use the address as it was given, and nobody is refused for theirs.
- Answers that haven't been sent aren't stored on the device, so the browser asks before they're left.
- Someone who joins after answering has opened sits that round out, and sees its results.
- The response of someone who leaves during a round still counts.
- A deadline is shown in the reader's time zone, on the open round and wherever that's listed. A response at the very moment of the deadline is late.
- Everyone whom a round asks is mailed when it opens, its facilitators when a deadline lapses, and the whole team when it closes with results. Someone who joins afterward doesn't get that mail. Whether a person is disabled is looked at as their mail is sent, so mail that's still waiting, such as a round's results, can reach someone who has been enabled since.
- Those who haven't responded are reminded 24 hours before the deadline, unless it was set with 24 hours or less to go, or the round's last reminders were under 24 hours ago. If the server was down then, they're reminded when it's back, unless the deadline has passed.
- A facilitator's "Remind 2 people" sends the same people the same reminder, which says that a facilitator asked for it, but not which. It works on an overdue round too, and counts the facilitator if they haven't responded.
- Reminders skip anyone who has left or is disabled, so an exact number could tell whether such a person had responded. Where it would, the button gives the most that it could be, as in "Remind up to 2 people", and is offered even though it may mail nobody. Everywhere else it's exact.
- For 24 hours after any reminders, facilitators see in place of that button when they can next send one, in their own time zone. A press that's refused as too soon gives that time in UTC as well. With nobody to mail, neither the button nor the time is shown.
- A deadline's reminders that go within a minute of their time count as on time, and the 24 hours run from that time.
- Failed mail is retried until it's sent or no longer wanted, with no time limit, even if the relay refuses it. A new reminder of either kind replaces one that's still waiting. Mail about a lapsed deadline is sent even if the round has since moved on.
- The count of responses is live, so that a facilitator knows when to close.
- A habit may be asked about again at once, even of fewer people.
- A round that's never closed keeps its answers, even once everyone has left the team.
- A round that's closed with fewer than five responses never has results.
- The habits that aren't flagged are labeled too: not wanted, evenly split, quietly liked (most want it, and the middle guess is under half) or wanted.
- "Uncertain" is beside the label in the results, the copied summary and the decision log. The log's search finds that word, and its filter by a label gives sure and uncertain rows together. If responses are missing, each habit's card gives the possible support among all who were asked.
- The headline counts uncertain flags apart from the others. With no flags and any uncertain result, it's "No habit was flagged". A list of rounds counts them apart too: "1 kept out of politeness, 1 more may be", or "1 may be kept out of politeness".
- With a high-contrast theme, choices, bars and a team's current section are drawn in the theme's own colors.
- Chart markers that would overlap are moved apart, but never across a halfway line, or into or out of the flagged quarter.
- A decision is to keep, change, pause or drop a habit. It can be recorded for any habit that has a result, flagged or not, and revised later.
- A habit that was last paused or changed is suggested for the next round.
- The invitation link is replaced whenever someone leaves, is removed or is disabled, even if they were disabled already or were its only facilitator. An account that was disabled before that rule came in kept its teams' links. Once the last person has left, nobody can reach the team.
- Disabling an account doesn't take it out of its teams, so it's still asked and counted as a teammate until a facilitator removes it. The team's list of people marks it.
- Disabling someone leaves their other accounts as they are, and any invitations to the site that they sent still work.
- While all of a team's facilitators are disabled, its Rounds and People screens and its round under way say so, and offer "Become facilitator". The page for its current link says why nobody can join.
- The last facilitator who can sign in may leave or step down if a disabled one remains. Any of the team's people can then take over.
