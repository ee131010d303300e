// The routes for a helper who finds a diagram and describes it.
import error
import json { Json }
import server/http { Created, Reply, Request, Response, SignedIn }
import server/private_rows { Private }
import server/verbs { Verbs }
import ./access
import ./checking
import ./description { Transcript }
import ./diagram { ClaimRefusal, descriptions_wanted }
import ./matching
import ./review { Review }
import ./state { State, database }
import ./views { DiagramPage, PageWanted, view }

pub fn add_routes(edit router: http.Router<Text>) {
  router.read("GET /queue", queue)
  router.write("POST /diagrams/:id/claim", add_claim)
  router.write("DELETE /diagrams/:id/claim", drop_claim)
  router.with(http.Options { max_body: 2 << 20 }, group => {
    group.write("POST /diagrams/:id/description", describe)
  })
}

// The diagrams that the caller can help with: the most urgent first, and then the oldest.
fn queue(caller: SignedIn<Text>, request: Request, wanted: PageWanted) -> DiagramPage {
  now = Clock.now()
  database.read(request, state => {
    page = state.diagrams.all_by(it => it.queue).page(wanted.from, wanted.limit, (id, diagram) => {
      if diagram.has_work_for(caller.id, now) { view(id, diagram) } else { none }
    })

    DiagramPage { diagrams: page.items, next: page.next }
  })
}

data Claimed is Json { until: Moment }

fn add_claim(caller: SignedIn<Text>, request: Request, id: Str) -> Response {
  database.write(request, caller, (state, tx) => {
    var diagram = access.diagram_to_help_with(state, tx.user_id, id)
    until = diagram.add_claim(tx.user_id, tx.now) catch refusal { fail claim_error(refusal) }
    state.diagrams.put(id, diagram)
    http.json_of(200, Claimed { until })
  })
}

fn claim_error(refusal: ClaimRefusal) -> error.Error {
  match refusal {
    :already_described =>
      error.conflict("You have described it already.", code: "already_described")
    :fully_claimed => error.conflict("It has two helpers already.", code: "fully_claimed")
  }
}

fn drop_claim(caller: SignedIn<Text>, request: Request, id: Str) -> Response {
  database.write(request, caller, (state, tx) => {
    var diagram = access.claimed_diagram(state, tx.user_id, id)
    diagram.drop_claim(tx.user_id)
    state.diagrams.put(id, diagram)
    http.empty(204)
  })
}

fn describe(caller: SignedIn<Text>, request: Request, id: Str, transcript: Transcript) -> Response {
  description = transcript.to_description()
  database.write(request, caller, (state, tx) => {
    var diagram = access.claimed_diagram(state, tx.user_id, id)

    // allow(slow-guard): a diagram has at most two claims.
    place = diagram.add_describer(tx.user_id)
    state.descriptions.insert((id, place), Private(diagram.asker, description))
    state.diagrams.put(id, diagram)
    if diagram.describers.size == descriptions_wanted { compare(edit state, tx.user_id, id) }
    Created(view(id, access.posted_diagram(state, id))).respond()
  })
}

fn compare(edit state: State, user_id: Str, id: Str) {
  [first, second] = access.descriptions(state, user_id, id) else panic("both descriptions are in")
  review = Review { node_pairing: matching.match_nodes(first, second) }
  checking.save_review(edit state, user_id, id, review)
}
