// How diagrams are listed and shown. Replies have their own types, so that a field that's added to
// a stored row isn't sent to clients by accident.
import json { Json }
import server/http
import ./diagram { Diagram, Urgency }

pub data DiagramView is Json {
  id: Text,
  reference: Text,
  question: Text,
  urgency: Urgency,
  posted_at: Moment,
  descriptions: Int,
  open_questions: Int,
}

pub fn view(id: Str, diagram: Diagram) -> DiagramView {
  Diagram { reference, question, urgency, posted_at, describers, backlog, .. } = diagram
  DiagramView {
    id,
    reference,
    question,
    urgency,
    posted_at,
    descriptions: describers.size,
    open_questions: backlog.open,
  }
}

pub type PageSize = Int where 1 <= it <= 200
pub data PageWanted is http.Query { from: Text = "", limit: PageSize = 50 }

pub data DiagramPage { diagrams: List<DiagramView>, next: Text? }
pub DiagramPage is Json { writes_null = true }
