// A posted diagram: what its asker wants to know, how soon, and who is describing it.
import json { Json }
import server/store
import ./labels
import ./subject { Subject }

// Where a helper finds the picture: a link, or words such as "slide 4 of the March review".
pub type Reference = Text where not it.is_blank() and it.size <= 2_000, "must have 1 to 2,000 bytes"
pub type Inquiry = Text where not it.is_blank() and it.size <= 4_000, "must have 1 to 4,000 bytes"

// The queue lists the lowest rank first.
pub table Urgency | rank: Int {
  urgent          | 0
  soon            | 1
  whenever        | 2
}

pub Urgency is Json

pub const descriptions_wanted = 2
const claim_lasts = 1h

// Work that's set aside for one helper. Once it has lapsed, someone else may take the work, but
// until they do it's still this helper's, so that being slow doesn't waste what they've done.
pub data Hold { helper: Text, until: Moment }

// Whether this helper can't take the work, because it's another's and hasn't lapsed.
pub fn Hold.keeps_out(self, helper: Str, now: Moment) -> Bool { helper != @helper and now < @until }

pub data Diagram {
  asker: Text,
  reference: Reference,
  question: Inquiry,
  urgency: Urgency,
  posted_at: Moment,
  claims: List<Hold> = [],
  describers: List<Text> = [],  // in the order that they handed in their descriptions

  // What she has asked about, the latest first. It comes from the descriptions, so helpers aren't
  // shown it.
  asked_about: List<Subject> = [],

  backlog: Backlog = Backlog {},
}

pub Diagram is store.Row {
  version = 2
  fn upgrade(take old: DiagramV1) -> Diagram {
    Diagram {
      asker: old.asker,
      reference: old.reference,
      question: old.question,
      urgency: old.urgency,
      posted_at: old.posted_at,
      claims: old.claims,
      describers: old.describers,
      asked_about: old.asked_about.map(key => Subject.labeled(labels.key(key))),
      backlog: old.backlog,
    }
  }
}

// A diagram as it was stored when she could only ask by label, and keys kept invisible characters.
data DiagramV1 {
  asker: Text,
  reference: Reference,
  question: Inquiry,
  urgency: Urgency,
  posted_at: Moment,
  claims: List<Hold> = [],
  describers: List<Text> = [],
  asked_about: List<Text> = [],
  backlog: Backlog = Backlog {},
}

pub DiagramV1 is store.Row

// A summary of a diagram's open questions, so that listing the queue doesn't have to work them out.
pub data Backlog { open: Size = 0, answered_all: List<Text> = [] }

pub fn Diagram.note_interest(edit self, subject: Subject) {
  claim @asked_about.first() == some(subject)
  claim every earlier in old @asked_about { @asked_about.has(earlier) }

  @asked_about.retain(earlier => earlier != subject)
  @asked_about.insert(0, subject)
}

pub type ClaimRefusal = already_described | fully_claimed

pub fn Diagram.is_claimed_by(self, helper: Str) -> Bool {
  @claims.any(held => held.helper == helper)
}

pub fn Diagram.claim_refusal(self, helper: Str, now: Moment) -> ClaimRefusal? {
  if @describers.has(helper) { return :already_described }
  rivals = @claims.count(held => held.keeps_out(helper, now))
  if @describers.size + rivals >= descriptions_wanted { :fully_claimed } else { none }
}

// Claims the diagram, or renews the helper's claim, and returns when that lapses.
pub fn Diagram.add_claim(edit self, helper: Str, now: Moment) -> Moment {
  if @claim_refusal(helper, now) is some(refusal) { fail refusal }
  @drop_claim(helper)
  if @describers.size + @claims.size >= descriptions_wanted {
    oldest = @claims.find_min_by(held => held.until) else panic("a lapsed claim fills the place")
    _ = @claims.remove(oldest)
  }

  until = now + claim_lasts
  @claims.push(Hold { helper, until })
  until
}

pub fn Diagram.drop_claim(edit self, helper: Str) { @claims.retain(held => held.helper != helper) }

// Turns the helper's claim into a place among the describers, and returns which.
pub fn Diagram.add_describer(edit self, helper: Str) -> Size {
  require @is_claimed_by(helper)

  @drop_claim(helper)
  @describers.push(helper)
  @describers.size - 1
}

// Whether anyone could help with it, now or once a claim lapses.
pub fn Diagram.needs_help(self) -> Bool {
  @describers.size < descriptions_wanted or @backlog.open > 0
}

pub fn Diagram.has_work_for(self, helper: Str, now: Moment) -> Bool {
  has_questions = @backlog.open > 0 and not @backlog.answered_all.has(helper)
  helper != @asker and (has_questions or @claim_refusal(helper, now) is none)
}
