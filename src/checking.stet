// The routes for a helper who answers questions about the differences between two descriptions.
import error
import json { Json }
import server/http { Request, Response, SignedIn }
import server/verbs { Verbs }
import ./access
import ./answering { answer_to, joined_by }
import ./description { Label }
import ./diagram { Backlog }
import ./disputes { open_disputes }
import ./namesakes
import ./priority { keep_hers, next_dispute }
import ./questions { Question, question_for }
import ./review { Review }
import ./state { State, database }
import ./verdict { Choice }

pub fn add_routes(edit router: http.Router<Text>) {
  router.write("POST /diagrams/:id/next-question", next_question)
  router.write("POST /diagrams/:id/answers", add_answer)
}

pub data HandedOut is Json { question: Question, until: Moment }

// Responds with 204 if there's nothing for this helper to answer just now.
fn next_question(caller: SignedIn<Text>, request: Request, id: Str) -> Response {
  database.write(request, caller, (state, tx) => {
    handed = give_question(edit state, tx.user_id, id, tx.now) else return http.empty(204)
    http.json_of(200, handed)
  })
}

pub fn give_question(edit state: State, helper: Str, id: Str, now: Moment) -> HandedOut? {
  // The choice is made from what's stored for this diagram, and for this helper.
  claim before next_dispute(diagram, merged, review, whom, when) {
    (old state).diagrams.row(id) is some(stored)
      and stored == diagram
      and (old state).reviews.row(id) is some(kept)
      and identical(kept, review)
      and last access.testimony(_, _, which) returned testimony
      and which == id
      and merged == testimony.merge()
      and whom == helper
      and when == now
  }

  // They're given the question that was chosen.
  claim if succeeds {
    last next_dispute returned chosen and chosen?.id == result?.question.id
  }

  diagram = access.diagram_to_help_with(state, helper, id)
  merged = access.testimony(state, helper, id).merge()
  var review = state.review(id)
  dispute = try next_dispute(diagram, merged, review, helper, now)
  set_aside = namesakes.count_for_follow_up(dispute.about, merged)

  // allow(slow-guard): it only looks through the answers to one question.
  until = review.hand_out(dispute.id, helper, now, set_aside)
  state.reviews.put(id, review)
  HandedOut { question: question_for(dispute, merged), until }
}

data NewAnswer is Json { question: Text, answer: Choice, label: Label? = none }

fn add_answer(caller: SignedIn<Text>, request: Request, id: Str, new: NewAnswer) -> Response {
  database.write(request, caller, (state, tx) => {
    take_answer(edit state, tx.user_id, id, new)
    http.empty(204)
  })
}

fn take_answer(edit state: State, helper: Str, id: Str, new: NewAnswer) {
  diagram = access.diagram_to_help_with(state, helper, id)
  merged = access.testimony(state, helper, id).merge()
  var review = state.review(id)
  if not review.is_held_by(new.question, helper) {
    fail error.conflict("That question isn't with you. Ask for the next one.", code: "not_held")
  }

  // Another answer may have ruled out or split a box that this question was about.
  disputes = open_disputes(merged)
  dispute = disputes.first_where(it => it.id == new.question)
    else fail error.conflict("That question no longer needs an answer.", code: "not_needed")
  answer = answer_to(dispute, merged, helper, new.answer, new.label)

  // Or it may have given this label to something else, which could be all that this helper saw.
  if answer.choice is :yes
      and review.is_outdated(dispute.id, namesakes.count_for_follow_up(dispute.about, merged)) {
    fail error.conflict("That question has changed. Ask for the next one.", code: "outdated")
  }

  review.add_answer(dispute.id, answer)
  if joined_by(new.answer, dispute, merged) is some((at, partner)) {
    keep_hers(edit review.her_joins, diagram, merged, at, partner)
  }

  save_review(edit state, helper, id, review)
}

// Saves a review that's new or has a new answer, and brings its diagram's backlog up to date.
pub fn save_review(edit state: State, user_id: Str, id: Str, review: Review) {
  state.reviews.put(id, review)
  save_backlog(edit state, id, current_backlog(state, user_id, id))
}

pub fn current_backlog(state: State, user_id: Str, id: Str) -> Backlog {
  open = open_disputes(access.testimony(state, user_id, id).merge())
  state.review(id).backlog(open.map(dispute => dispute.id))
}

pub fn save_backlog(edit state: State, id: Str, backlog: Backlog) {
  var diagram = access.posted_diagram(state, id)
  diagram.backlog = backlog
  state.diagrams.put(id, diagram)
}
