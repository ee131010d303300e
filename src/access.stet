// Who may do what. Handlers find a diagram through these functions, and don't test the caller
// themselves.
import error
import ./diagram { Diagram }
import ./state { State }

// Any member may see what was posted, since any of them may help.
pub fn posted_diagram(state: State, id: Str) -> Diagram { error.found(state.diagrams.get(id)) }

pub fn own_diagram(state: State, user_id: Str, id: Str) -> Diagram {
  claim if succeeds { result.asker == user_id }

  diagram = posted_diagram(state, id)
  if diagram.asker != user_id {
    fail error.forbidden("Only the person who posted this diagram can do that.", code: "not_yours")
  }

  diagram
}

pub fn diagram_to_help_with(state: State, user_id: Str, id: Str) -> Diagram {
  claim if succeeds { result.asker != user_id }

  diagram = posted_diagram(state, id)
  if diagram.asker == user_id {
    fail error.forbidden("You can't help with your own diagram.", code: "own_diagram")
  }

  diagram
}

pub fn claimed_diagram(state: State, user_id: Str, id: Str) -> Diagram {
  diagram = diagram_to_help_with(state, user_id, id)
  if not diagram.is_claimed_by(user_id) {
    fail error.conflict("You don't have a claim on this diagram.", code: "not_claimed")
  }

  diagram
}
