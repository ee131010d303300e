// The routes for someone who needs a diagram described.
import json { Json }
import server/http { Created, Reply, Request, Response, SignedIn }
import server/verbs { Verbs }
import ./diagram { Diagram, Inquiry, Reference, Urgency }
import ./state { database }

pub fn add_routes(edit router: http.Router<Text>) { router.write("POST /diagrams", post) }

data NewDiagram is Json { reference: Reference, question: Inquiry, urgency: Urgency }

data DiagramView is Json {
  id: Text,
  reference: Text,
  question: Text,
  urgency: Urgency,
  posted_at: Moment,
}

fn view(id: Str, diagram: Diagram) -> DiagramView {
  Diagram { reference, question, urgency, posted_at, .. } = diagram
  DiagramView { id, reference, question, urgency, posted_at }
}

fn post(caller: SignedIn<Text>, request: Request, new: NewDiagram) -> Response {
  database.write(request, caller, (state, tx) => {
    NewDiagram { reference, question, urgency } = new
    diagram = Diagram { asker: tx.user_id, reference, question, urgency, posted_at: tx.now }
    id = tx.new_id()
    state.diagrams.insert(id, diagram)
    Created(view(id, diagram)).respond()
  })
}
