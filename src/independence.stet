// Proves that the first description stays hidden from helpers until the second is in. Nothing calls
// this code.
//
// There are two places where it's kept: the description itself, and the labels that the asker has
// asked about, which are in a row that every member may read.
import error
import server/private_rows { Private }
import ./access
import ./description { Description }
import ./diagram { Diagram }
import ./state { State }
import ./subject { Subject }
import ./views { view }

fn refusal(state: State, helper: Str, id: Str) -> error.Error? {
  _ = access.testimony(state, helper, id) catch e { return e }
  none
}

// Changing the description makes no difference to the words with which a helper is refused.
pub fn refusal_hides_description(
  edit state: State,
  helper: Str,
  id: Str,
  other: Description,
) -> ProofOnly<Bool> fails nothing {
  claim result

  diagram = state.diagrams.get(id) else return proof_only(true)
  if diagram.asker == helper or diagram.describers.size != 1 { return proof_only(true) }

  before = refusal(state, helper, id)
  state.descriptions.put((id, 0), Private(diagram.asker, other))
  after = refusal(state, helper, id)
  proof_only(before is not none and identical(before, after))
}

// What she has asked about makes no difference to how the diagram is shown, or to who may help.
pub fn labels_are_hidden(
  diagram: Diagram,
  id: Str,
  helper: Str,
  now: Moment,
  asked_about: List<Subject>,
) -> Bool {
  claim result

  other = Diagram { ..diagram, asked_about }
  view(id, diagram) == view(id, other)
    and diagram.has_work_for(helper, now) == other.has_work_for(helper, now)
    and diagram.claim_refusal(helper, now) == other.claim_refusal(helper, now)
}
