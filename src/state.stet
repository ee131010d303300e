// The stored data, and the rules that it follows. Rows are kept in memory, and each change is
// synced to a log on disk before its response is sent.
import server/private_rows { Private }
import server/saved_state { Tx }
import server/store
import ./description { Description }
import ./diagram { Diagram, descriptions_wanted }
import ./review { Review }

const max_diagrams_per_asker = 500

pub data DiagramIndexes { asker: store.Index<Text>, queue: store.Index<Int> }

pub DiagramIndexes is store.Indexes<Text, Diagram> {
  fn add_keys(edit self, _id: Text, diagram: Diagram) {
    @asker.add(diagram.asker)
    if diagram.needs_help() { @queue.add(diagram.urgency.rank) }
  }
}

pub type State {
  // Every member may read these, since any of them may help.
  pub diagrams: store.Table<Text, Diagram, store.InMemory, DiagramIndexes> = store.Table(),

  // By diagram and place among its describers. They belong to the diagram's asker.
  pub descriptions: store.Table<(Text, Int), Private<Description>> = store.Table(),

  // By diagram, once it has both descriptions. By then, any helper may hear of their labels.
  pub reviews: store.Table<Text, Review> = store.Table(),
}

pub State is store.Tables

pub const database = saved_state.Database<State>.new()

pub fn State.remove_diagram(edit self, id: Str) {
  // A new table won't compile until it's listed here.
  State { diagrams: _, descriptions: _, reviews: _ } = self
  @diagrams.remove(id)
  _ = @descriptions.remove_range(:under(id))
  @reviews.remove(id)
}

// Only for a diagram that has both descriptions.
pub fn State.review(self, id: Str) -> Review {
  @reviews.get(id) else panic("a diagram with two descriptions has a review")
}

// Deletes a removed member's diagrams. The library calls it as that member.
pub fn State.remove_member(edit self, edit tx: Tx, _member_id: Str) {
  for id in @diagrams.all_with_key(it => it.asker, tx.user_id).keys() { @remove_diagram(id) }
}

pub State is saved_state.Stored {
  keeps_members = true

  // This runs after every change, whichever route made it. If a rule is broken, nothing is saved.
  // Those that use `keeps_rule` are also proved for every route.
  fn rules(before: State, after: State, edit tx: Tx) {
    // A new table won't compile until it's listed here.
    State { diagrams, descriptions, reviews } = after

    is_askers_own = diagrams.all_changes(before.diagrams, (_, was, now) => match (was, now) {
      (some(earlier), some(later)) => earlier.asker == later.asker
      (some(diagram), none) | (none, some(diagram)) => diagram.asker == tx.user_id
      (none, none) => true
    })

    keeps_owner = tx.keeps_rule("only its asker posts or deletes a diagram", is_askers_own)
    proved require keeps_owner

    has_two_helpers = diagrams.all_changes(before.diagrams, (_, _, now) => {
      diagram = now else return true
      helpers = diagram.describers + diagram.claims.map(held => held.helper)
      helpers.size <= descriptions_wanted
        and Set.of(helpers).size == helpers.size
        and not helpers.has(diagram.asker)
    })

    tx.guard_rule(
      "at most two people describe a diagram, and neither is its asker",
      has_two_helpers,
    )

    // Who may be a second witness depends on this list, and on its order.
    are_describers_kept = diagrams.all_changes(before.diagrams, (_, was, now) => {
      later = now else return true
      earlier = was else return later.describers.is_empty()
      later.describers == earlier.describers
        or later.describers == earlier.describers + [tx.user_id]
    })

    keeps_describers =
      tx.keeps_rule("a describer adds only themselves, and keeps their place", are_describers_kept)
    proved require keeps_describers

    is_her_interest = diagrams.all_changes(before.diagrams, (_, was, now) => {
      (some(earlier), some(later)) = (was, now) else return true
      later.asker == tx.user_id
        or (later.question == earlier.question and later.asked_about == earlier.asked_about)
    })

    keeps_interest =
      tx.keeps_rule("only its asker changes what she has asked about a diagram", is_her_interest)
    proved require keeps_interest

    is_own_work = descriptions.all_changes(before.descriptions, ((id, place), was, now) => {
      stored = now else return not diagrams.has(id)
      diagram = diagrams.get(id) else return false
      was is none and stored.owner == diagram.asker and diagram.describers.get(place) == tx.user_id
    })

    keeps_work = tx.keeps_rule(
      "a description comes from its describer, and is then kept as it is",
      is_own_work,
    )
    proved require keeps_work

    is_complete = diagrams.all_changes(before.diagrams, (id, _, now) => {
      count = now?.describers.size else 0
      descriptions.count_under(id) == count and reviews.has(id) == (count == descriptions_wanted)
    })

    tx.guard_rule("a diagram has a description for each describer, and then a review", is_complete)

    is_own_answer = reviews.all_changes(before.reviews, (id, was, now) => {
      review = now else return not diagrams.has(id)
      diagram = diagrams.get(id) else return false
      earlier = was else return review.answers.is_empty()
      diagram.asker != tx.user_id and review.only_adds_answers_by(earlier, tx.user_id)
    })

    tx.guard_rule("a helper answers once, as themselves, and the answer is kept", is_own_answer)

    within_quota = diagrams.count_by(it => it.asker, tx.user_id) <= max_diagrams_per_asker
    tx.guard_rule(
      "a member has at most 500 diagrams",
      within_quota,
      message: "You have 500 diagrams. Delete one first.",
    )
  }
}
