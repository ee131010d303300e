// Brings what earlier releases stored up to date. It runs at each start, before any request.
import server/rules
import ./access
import ./checking { current_backlog, save_backlog }
import ./diagram { Backlog }
import ./labels
import ./state { State, database }

// Releases that counted invisible characters found other questions in some diagrams, so the queue
// would list one that has none left, or leave out one that has.
pub fn recount_stale_backlogs() {
  for id, backlog in recounted_backlogs(database.state()) {
    database.change(rules.no_caller(), (state, _) => save_backlog(edit state, id, backlog))
  }
}

// The right backlog for each diagram whose stored one is stale, by the diagram's id.
fn recounted_backlogs(state: State) -> Map<Text, Backlog> {
  var recounted = Map<Text, Backlog>()
  for id in state.reviews.all().keys() {
    diagram = access.posted_diagram(state, id)
    is_affected = access.descriptions(state, diagram.asker, id).any(description => {
      description.nodes.any(node => labels.has_invisible(node.label))
        or description.links.any(link => labels.has_invisible(link.label))
    })

    if not is_affected { continue }
    backlog = current_backlog(state, diagram.asker, id)
    if backlog != diagram.backlog { recounted[id] = backlog }
  }

  recounted
}
