// The mail about rounds that a scene has sent, or still has waiting.
import server/scenarios { Checkpoint, OutgoingCall, stored_rows, wait }
import ./accounts { address_of }

// The people of `crew_of(6)`.
pub const everyone: List<Text> = ["Ann", "Bo", "Cy", "Di", "Ed", "Flo"]

pub fn mail_to(name: Str, since: Checkpoint) -> List<OutgoingCall> {
  since.outgoing_calls("MAIL {address_of(name)}")
}

// Names the recipient of each mail whose subject has these words, once the queue has had a moment.
pub fn mailed(since: Checkpoint, words: Str = "“") -> List<Text> {
  wait(5s)
  (everyone + ["Gus"]).flat_map(name => {
    mail_to(name, since).filter(sent => sent.header("subject").contains(words)).map(_ => name)
  })
}

pub fn waiting_letters() -> Int { stored_rows().count(row => row.value.contains("occasion")) }
