# Notes

## Open questions
The brief leaves these open. Each has the answer that the app gives today.

1. **Half of whom?** "Fewer than half want it" is measured among those who responded, since nothing is known about the rest.
2. **Does a guess include yourself?** No. In a round of seven, you guess how many of the other six would keep the habit, so "more than half" is more than three.
3. **What's the middle of an even number of guesses?** Halfway between the two in the middle.
4. **What's a response?** One person's answers about every habit in the round. Nobody can skip a habit, so each result rests on all five or more.
5. **Should a unanimous result be hidden?** It's shown, as the brief asks. But if everyone responds and all say the same, anyone can tell what each said. The form says so before you answer.
6. **Who checks that five responses are five people?** The team. Someone with the invitation link and several email addresses could pad a round, and work out a real person's answers. So a round lists whom it asks, and nobody can be added once it's open.

## Rules that always hold

### Who may see and do what
| Person | May see | May do |
|-|-|-|
| A visitor | The welcome page and a made-up example | Create an account, or sign in |
| Anyone with an account | The name of a team whose invitation link they have | Start a team, or join one by its link |
| A developer in a team | Its people, rounds, results and decisions, and their own answers until the round closes | Nominate habits, edit or withdraw their own, answer, and leave |
| A facilitator of a team | The same, and its invitation link | The same, and run rounds, tidy any nomination, record decisions, and manage the team |
| The site's staff and admins | Accounts, and nothing of a team that they aren't in | Invite and disable accounts |

### Answers
- Nobody is shown my answers but me. That includes the facilitator and the site's admin.
- Nobody is told whether I've responded, or which habits I nominated. The team only sees how many have responded.
- I have one response in a round. Only I can change it, and only while the round is open.
- Everyone in a round is asked the same thing: its habits and its people are fixed once answering opens.
- When answering opens, the record of who nominated what is deleted.
- When a round closes, everyone's answers are deleted. Only the totals and the guesses are kept, with no names.

### Results
- Results appear only after a round has closed with at least five responses.
- A round's results are the totals of its own responses, each of which answers about every habit.
- A habit is flagged when fewer than half want it and the middle guess is more than half, and at no other time. Exactly half is neither.
- A closed round is never reopened or changed, so nobody can compare its totals before and after my response.

### Teams
- Only a team's people can see or change anything in it.
- Only its facilitators start, open and close its rounds, and record its decisions.
- Nobody is put in a team by someone else, and nobody makes themselves facilitator of a team that exists.
- A team that has people has a facilitator.
- Joining a team takes its current link.
- Someone who has left or been removed can't get back in by an old link.

## Other rules
- Whoever starts a team is its first facilitator. A team may have several, and they answer like everyone else.
- A team has one round under way at a time. A round can be deleted until answering opens.
- A round holds up to 30 habits, and no two have the same name.
- Answering opens only when the round has a habit and the team has five people.
- Someone who joins after answering has opened sits that round out, and sees its results.
- The response of someone who leaves during a round still counts.
- A round that's closed with fewer than five responses never has results.
- The habits that aren't flagged are labeled too: not wanted, evenly split, quietly liked (most want it, and the middle guess is under half) or wanted.
- A decision is to keep, change, pause or drop a habit. It can be recorded for any habit that has a result, flagged or not, and revised later.
- A habit that was last paused or changed is suggested for the next round.
- The invitation link is replaced whenever someone leaves or is removed. Once the last person has left, nobody can reach the team.
- Disabling an account doesn't take it out of its teams. A facilitator does that.
