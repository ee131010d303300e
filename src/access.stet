// Who may do what. Handlers find a diagram through these functions, and don't test the caller
// themselves.
import error
import server/private_rows
import ./description { Description }
import ./diagram { Diagram, descriptions_wanted }
import ./merge { Testimony }
import ./state { State }
import ./verdict { Describers }

// Any member may see what was posted, since any of them may help.
pub fn posted_diagram(state: State, id: Str) -> Diagram { error.found(state.diagrams.get(id)) }

pub fn own_diagram(state: State, user_id: Str, id: Str) -> Diagram {
  claim if succeeds { result.asker == user_id }

  diagram = posted_diagram(state, id)
  if diagram.asker != user_id {
    fail error.forbidden("Only the person who posted this diagram can do that.", code: "not_yours")
  }

  diagram
}

pub fn diagram_to_help_with(state: State, user_id: Str, id: Str) -> Diagram {
  claim if succeeds { result.asker != user_id }

  diagram = posted_diagram(state, id)
  if diagram.asker == user_id {
    fail error.forbidden("You can't help with your own diagram.", code: "own_diagram")
  }

  diagram
}

pub fn claimed_diagram(state: State, user_id: Str, id: Str) -> Diagram {
  diagram = diagram_to_help_with(state, user_id, id)
  if not diagram.is_claimed_by(user_id) {
    fail error.conflict("You don't have a claim on this diagram.", code: "not_claimed")
  }

  diagram
}

// The only way to the stored descriptions.
pub fn descriptions(state: State, user_id: Str, id: Str) -> List<Description> {
  // Until both descriptions are in, only the asker can read one, so the two are independent.
  claim if succeeds {
    state.diagrams.row(id) is some(diagram)
      and (diagram.asker == user_id or diagram.describers.size == 2)
  }

  diagram = posted_diagram(state, id)
  if diagram.asker != user_id and diagram.describers.size != descriptions_wanted {
    fail error.conflict("It doesn't have two descriptions yet.", code: "not_compared_yet")
  }

  reader = private_rows.read_as(diagram.asker)
  state.descriptions.all().under(id).values().map(stored => {
    copy (stored.read(reader) else panic("a description belongs to its diagram's asker"))
  })
}

// All that helpers have said about the diagram, on the same terms as `descriptions`.
pub fn testimony(state: State, user_id: Str, id: Str) -> Testimony {
  // It has the diagram's own describers and answers, and until there are two describers, it has no
  // second description and no answers.
  claim if succeeds {
    state.diagrams.row(id) is some(diagram)
      and diagram.describers.get(0) == result.describers.first
      and if result.describers.second is some(helper) {
        diagram.describers.get(1) == helper
          and state.reviews.row(id) is some(review)
          and identical(result.answers, review.answers)
      } else {
        result.is_sole()
      }
  }

  describers = posted_diagram(state, id).describers
  match descriptions(state, user_id, id) {
    [] => fail error.conflict("Nobody has described it yet.", code: "not_described_yet")
    [only] => merge.sole_testimony(describers[0], only)
    [first, second, ..] => {
      review = state.review(id)
      Testimony {
        first,
        second,
        describers: Describers { first: describers[0], second: describers[1] },
        node_pairing: review.node_pairing,
        answers: review.answers,
      }
    }
  }
}
