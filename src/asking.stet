// The routes for someone who needs a diagram described.
import error
import json { Json }
import server/http { Created, Reply, Request, Response, SignedIn }
import server/updates
import server/verbs { Verbs }
import ./access
import ./diagram { Diagram, Inquiry, Reference, Urgency }
import ./explore { Direction, explore }
import ./labels { one_line }
import ./outline { outline }
import ./route { tell_route }
import ./state { State, database }
import ./subject { Name, find_subject }
import ./views { DiagramPage, DiagramView, PageWanted, view }

pub fn add_routes(edit router: http.Router<Text>) {
  router.write("POST /diagrams", post)
  router.read("GET /diagrams", list)
  router.read("GET /diagrams/:id", show)
  router.write("DELETE /diagrams/:id", delete)
  router.stream("GET /diagrams/:id/outline", show_outline)
  router.write("POST /diagrams/:id/ask", ask)
  router.write("POST /diagrams/:id/route", ask_route)
}

data NewDiagram is Json { reference: Reference, question: Inquiry, urgency: Urgency }

fn post(caller: SignedIn<Text>, request: Request, new: NewDiagram) -> Response {
  database.write(request, caller, (state, tx) => {
    NewDiagram { reference, question, urgency } = new
    diagram = Diagram { asker: tx.user_id, reference, question, urgency, posted_at: tx.now }
    id = tx.new_id()
    state.diagrams.insert(id, diagram)
    Created(view(id, diagram)).respond()
  })
}

// The caller's own diagrams, newest first.
fn list(caller: SignedIn<Text>, request: Request, wanted: PageWanted) -> DiagramPage {
  database.read(request, state => {
    rows = state.diagrams.all_with_key(it => it.asker, caller.id).reversed()
    page = rows.page(wanted.from, wanted.limit, (id, diagram) => view(id, diagram))
    DiagramPage { diagrams: page.items, next: page.next }
  })
}

fn show(_: SignedIn<Text>, request: Request, id: Str) -> DiagramView {
  database.read(request, state => view(id, access.posted_diagram(state, id)))
}

fn delete(caller: SignedIn<Text>, request: Request, id: Str) -> Response {
  database.write(request, caller, (state, tx) => {
    _ = access.own_diagram(state, tx.user_id, id)
    state.remove_diagram(id)
    http.empty(204)
  })
}

data Patience is http.Query { wait: Bool = false }

// With `?wait=true`, a request for an outline that doesn't exist yet is answered the moment it
// does, or refused as usual after 25 seconds.
fn show_outline(
  caller: SignedIn<Text>,
  edit out: http.Stream,
  request: Request,
  id: Str,
  patience: Patience,
) {
  if patience.wait {
    _ = updates.long_poll(request, caller.id, updates.PollOptions {}, edit out, () => {
      not access.own_diagram(database.state(), caller.id, id).describers.is_empty()
    })
  }

  out.send(database.read(request, state => outline_reply(state, caller.id, id)))
}

fn outline_reply(state: State, user_id: Str, id: Str) -> Response {
  // The reply ends with the whole outline of this diagram's testimony.
  claim before http.text(_, body) {
    last access.testimony(_, _, which) returned testimony
      and which == id
      and last outline(merged) returned text
      and merged == testimony.merge()
      and body.ends_with(text)
  }

  claim if succeeds { last http.text returned reply and identical(reply, result) }

  diagram = access.own_diagram(state, user_id, id)
  title = "Diagram: {one_line(diagram.reference)}\nYour question: {one_line(diagram.question)}\n"
  http.text(200, title + outline(access.testimony(state, user_id, id).merge()))
}

data Asked is Json { box: Name, direction: Direction? = none }

// This is a write because it also moves that box's disputes to the front.
fn ask(caller: SignedIn<Text>, request: Request, id: Str, asked: Asked) -> Response {
  directions: List<Direction> = if asked.direction is some(one) { [one] } else { [:to, :from] }
  database.write(request, caller, (state, tx) => {
    http.text(200, answer_about(edit state, tx.user_id, id, asked.box, directions))
  })
}

fn answer_about(
  edit state: State,
  user_id: Str,
  id: Str,
  box: Str,
  directions: [Direction],
) -> Text {
  // The answer is about what that name stands for in this diagram's testimony.
  claim if succeeds {
    last access.testimony(_, _, which) returned testimony
      and which == id
      and find_subject(testimony.merge(), box) is some(subject)
      and explore(testimony.merge(), subject, directions) == result
  }

  // That becomes the latest that she has asked about, and the earlier ones stay.
  claim if succeeds {
    (old state).diagrams.row(id) is some(was)
      and state.diagrams.row(id) is some(now)
      and last find_subject returned some(subject)
      and now.asked_about.first() == some(subject)
      and was.asked_about.all(earlier => now.asked_about.has(earlier))
  }

  var diagram = access.own_diagram(state, user_id, id)
  merged = access.testimony(state, user_id, id).merge()
  subject = find_subject(merged, box) else fail no_such_box()
  diagram.note_interest(subject)
  state.diagrams.put(id, diagram)
  explore(merged, subject, directions)
}

data RouteEnds is Json { from: Name, to: Name }

// This is a write because it counts as asking about both ends.
fn ask_route(caller: SignedIn<Text>, request: Request, id: Str, ends: RouteEnds) -> Response {
  database.write(request, caller, (state, tx) => {
    http.text(200, answer_route(edit state, tx.user_id, id, ends))
  })
}

fn answer_route(edit state: State, user_id: Str, id: Str, ends: RouteEnds) -> Text {
  // The route is between what those names stand for in this diagram's testimony. It counts as
  // asking about the one and then the other, and what she asked about earlier stays.
  claim if succeeds {
    last access.testimony(_, _, which) returned testimony
      and which == id
      and find_subject(testimony.merge(), ends.from) is some(from)
      and find_subject(testimony.merge(), ends.to) is some(to)
      and tell_route(testimony.merge(), from, to) == result
      and (old state).diagrams.row(id) is some(was)
      and state.diagrams.row(id) is some(now)
      and now.asked_about.first() == some(to)
      and now.asked_about.has(from)
      and was.asked_about.all(earlier => now.asked_about.has(earlier))
  }

  // Nothing else changes, so nothing that an outline is made from does.
  claim identical(state, State { ..old state, diagrams: state.diagrams })
  claim every any_id: Text {
    match ((old state).diagrams.row(any_id), state.diagrams.row(any_id)) {
      (some(was), some(now)) => now == Diagram { ..was, asked_about: now.asked_about }
      (was, now) => was is none and now is none
    }
  }

  var diagram = access.own_diagram(state, user_id, id)
  merged = access.testimony(state, user_id, id).merge()
  from = find_subject(merged, ends.from) else fail error.with_field(no_such_box(), "from")
  to = find_subject(merged, ends.to) else fail error.with_field(no_such_box(), "to")
  diagram.note_interest(from)
  diagram.note_interest(to)
  state.diagrams.put(id, diagram)
  tell_route(merged, from, to)
}

fn no_such_box() -> error.Error {
  error.new(404, "No box or group has that label.", code: "no_such_box")
}
