// Mail about a round. A change only queues a letter for each person, which says nothing of whether
// they've responded. Whether it's still wanted, and its words, are worked out as it's sent.
import error
import json { Json }
import smtp
import time
import server/backend { Tx }
import server/jobs
import server/mail
import ./account_mail
import ./mail_settings { Mailer }
import ./state { Accounts, State, are_saved, database }

pub table Occasion      | mailing: Mailing | asks_to_answer: Bool {
  opened                | :opening         | true
  reminder_for_deadline | :reminders       | true
  reminder_by_hand      | :reminders       | true
  lapsed                | :lapse           | false
  results               | :results         | false
}

Occasion is Json { reminder_for_deadline as "reminder" }

// A round's letters that are withdrawn together. Waiting letters are saved under `key`, so that
// can't change.
pub table Mailing | key: Str {
  opening         | "opened"
  reminders       | "reminder"
  lapse           | "lapsed"
  results         | "results"
}

fn Mailing.of_round(self, round_id: Str) -> Text { "{round_id}/{@key}" }

pub data Letter { occasion: Occasion, round_id: Text, user_id: Text }
Letter is Json { is_saved = true }

data Letters {}

Letters is jobs.Queue {
  name = "round-mail"
  Value = Letter
}

pub fn queue(edit tx: Tx, occasion: Occasion, round_id: Str, user_ids: [Text]) {
  mailing = occasion.mailing.of_round(round_id)
  for user_id in user_ids {
    Letters {}.add(edit tx, mailing, Letter { occasion, round_id, user_id })
  }
}

// Removes these letters if they're still waiting. A request that's waiting would show that its
// recipient hasn't responded.
pub fn withdraw(edit tx: Tx, mailing: Mailing, round_id: Str) {
  Letters {}.remove_for(edit tx, mailing.of_round(round_id))
}

// ## What's sent, and to whom

// All that a mail is made from, so it can't have a habit, a count or another address.
pub data Notice {
  address: Text,
  occasion: Occasion,
  team_name: Text,
  round_id: Text,
  round_title: Text,
  coming_deadline: Moment?,
}

// Returns none if the letter is no longer wanted.
pub fn notice_for(db: State, accounts: Accounts, letter: Letter, now: Moment) -> Notice? {
  spec saved = db.rounds.row(letter.round_id)
  spec is_request = letter.occasion is :opened | :reminder_for_deadline | :reminder_by_hand
  claim (result is not none)
    == (saved is some(it)
      and db.teams.row(it.team_id) is not none
      and db.role_in(it.team_id, letter.user_id) is not none
      and accounts.get(letter.user_id)?.disabled == false
      and if is_request {
        it.stage is :answering(asked)
          and asked.asked_ids.has(letter.user_id)
          and db.ballots.row((letter.round_id, letter.user_id)) is none
          and db.is_open(letter.round_id, now)
      })

  claim if result is some(notice) {
    saved is some(it)
      and accounts.get(letter.user_id)?.name == notice.address
      and notice.occasion == letter.occasion
      and db.teams.row(it.team_id)?.name == notice.team_name
      and notice.round_id == letter.round_id
      and notice.round_title == it.title
      and notice.coming_deadline
        == if it.deadline is some(due) and now < due.at { some(due.at) } else { none }
  }

  round = try db.rounds.get(letter.round_id)
  member = try accounts.get(letter.user_id)
  if member.disabled or db.role_in(round.team_id, letter.user_id) is none { return none }
  if letter.occasion.asks_to_answer {
    if db.ballots.has((letter.round_id, letter.user_id)) { return none }
    survey = try db.open_survey(letter.round_id, now)
    if not survey.asked_ids.has(letter.user_id) { return none }
  }

  Notice {
    address: member.name,
    occasion: letter.occasion,
    team_name: (try db.teams.get(round.team_id)).name,
    round_id: letter.round_id,
    round_title: round.title,
    coming_deadline: if round.deadline is some(due) and now < due.at { due.at } else { none },
  }
}

// These stay true however late they're sent.
table subject_for(occasion: Occasion, round: Str) -> Text {
  :opened                                     | _ => "{round} is open for answers"
  :reminder_for_deadline or :reminder_by_hand | _ => "{round} is waiting for your answers"
  :lapsed                                     | _ => "{round} missed a deadline"
  :results                                    | _ => "{round} has results"
}

table words_for(occasion: Occasion) -> Str {
  :opened                => "Please say, in private, which habits you'd keep."
  :reminder_for_deadline => "The app sent this by itself, and nobody in your team is told that it did."
  :reminder_by_hand      => "A facilitator asked for this reminder, and nobody in your team is told who gets it."
  :lapsed                => "Too few had responded, so it didn't close. A facilitator has to close it, or give it another deadline."
  :results               => "The round has closed, and the whole team can see what it found."
}

fn mail_for(notice: Notice, sender: smtp.Address, site_url: Href) -> smtp.Mail {
  address = smtp.Address.parse_international(notice.address)
    else fail jobs.give_up(error.other("an account's address can't be mailed"))
  subject = subject_for(notice.occasion, one_line("“{notice.round_title}” in {notice.team_name}"))
  var text = "{subject}. {words_for(notice.occasion)}\n\n"
  if notice.coming_deadline is some(at) { text.add("The deadline is {in_utc(at)}.\n\n") }
  link: Href = "{site_url}/rounds/{notice.round_id}"
  smtp.Mail {
    sender: smtp.Mailbox { name: "", address: sender },
    to: [smtp.Mailbox { name: "", address }],
    subject,
    text: "{text}{link}\n",
  }
}

// A name may have a control character, which would get the whole mail refused.
fn one_line(text: Str) -> Text {
  var line = ""
  for char in text.chars {
    line.push_char(if char < ' ' or char == '\u{7f}' { ' ' } else { char })
  }

  line
}

const weekdays: [Str] = [
  "Monday", "Tuesday", "Wednesday", "Thursday", "Friday", "Saturday", "Sunday",
]

pub fn in_utc(at: Moment) -> Text {
  (date, clock) = (time.date(at), time.time_of_day(at))
  day = "{weekdays[date.weekday() - 1]} {date.day} {time.month_names[date.month - 1]} {date.year}"
  "{day} at {clock.hour.zero_pad(2)}:{clock.minute.zero_pad(2)} UTC"
}

// ## Sending

// Sends letters until the server stops. If mail isn't set up, they wait for a start when it is, and
// `account_mail.send_links` logs what's wrong.
pub fn send_all() {
  (mailer, site_url) = account_mail.read_settings() catch _ { return }
  options = jobs.Options { give_up: :not_ever }
  Letters {}.run_calls(database, :one_peer, job => send(mailer, site_url, job.value), options)
}

// If this fails, it's called again later.
fn send(mailer: Mailer, site_url: Href, letter: Letter) {
  // A mail goes to the one address that its letter's notice has, by the data as it's saved now.
  claim before notice_for(db, accounts, asked, _) { asked == letter and are_saved(db, accounts) }
  claim before mail.try_send_smtp_if(_, _, sent) {
    sent.to.size == 1
      and sent.cc.is_empty()
      and sent.bcc.is_empty()
      and any notice_for(_, _, _, _) returned some(it) {
        smtp.Address.parse_international(it.address) == sent.to[0].address
      }
  }

  notice = notice_now(letter) else return
  message = mail_for(notice, mailer.sender, site_url)

  // A relay can be slow, so this looks again just before the mail's last line.
  verdict = mail.try_send_smtp_if(mailer.relay, "", message, () => notice_now(letter) == notice)
  jobs.require_sent(verdict)
}

fn notice_now(letter: Letter) -> Notice? {
  notice_for(database.state(), database.members(), letter, Clock.now())
}
