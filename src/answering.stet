// Which answers a question takes, and what's kept of them.
import ./description { Label, invalid }
import ./disputes { Dispute }
import ./labels
import ./merge { Entry, Merged }
import ./questions { question_for }
import ./subject { origin_of }
import ./verdict { Answer, Choice }

// Fails with a 400 that names the field at fault.
pub fn answer_to(
  dispute: Dispute,
  merged: Merged,
  helper: Str,
  choice: Choice,
  typed: Label?,
) -> Answer {
  if not question_for(dispute, merged).options.any(option => option.answer == choice) {
    fail invalid("answer", "isn't one of this question's options")
  }

  if choice is not :corrected {
    if typed is not none {
      fail invalid("label", "only goes with the answer `corrected`")
    }

    (_, partner) = joined_by(choice, dispute, merged) else return Answer { helper, choice }
    return Answer { helper, choice, joins: origin_of(merged.nodes[partner].source).at }
  }

  label = labels.one_line(typed else fail invalid("label", "is needed for a correction"))
  if dispute.about is :node(_) and labels.is_blank(label) {
    fail invalid("label", "can't be blank")
  }

  if offered_labels(dispute.about, merged)
      .any(offered => labels.key(offered) == labels.key(label)) {
    fail invalid("label", "is a reading that this question offers already")
  }

  Answer { helper, choice, label }
}

// The positions of the question's node and its partner, if this answer joins them.
pub fn joined_by(choice: Choice, dispute: Dispute, merged: Merged) -> (Size, Size)? {
  (:yes, :node(at)) = (choice, dispute.about) else return none
  (at, try merged.partner_of(at))
}

fn offered_labels(about: Entry, merged: Merged) -> List<Text> {
  (own, rival) = match about {
    :node(at) => (merged.nodes[at].reading.label, merged.nodes[at].rival?.label)
    :link(at) => (merged.links[at].reading.label, merged.links[at].rival?.label)
  }

  if rival is some(other) { [own, other] } else { [own] }
}
