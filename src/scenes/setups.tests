// The diagrams that scenes start from. Ann asks, Bo and Cy describe, and Di, Eve and Fay check.
import server/scenarios { TestClient }
import ../sketch { transcript_of }
import ./steps { correct_next, describe, post, sign_up, usual_question }

// A diagram that Ann has posted, and that Bo and then Cy have described.
pub data Described { id: Text, ann: TestClient, bo: TestClient, cy: TestClient }

pub fn described_by_two(by_bo: Str, by_cy: Str, question: Str = usual_question) -> Described {
  (ann, bo, cy) = (sign_up("ann"), sign_up("bo"), sign_up("cy"))
  id = post(ann, question: question).text_at("id")
  describe(bo, id, by_bo)
  describe(cy, id, by_cy)
  Described { id, ann, bo, cy }
}

// The same, from sketches in place of JSON.
pub fn sketched_by_two(by_bo: Str, by_cy: Str, question: Str = usual_question) -> Described {
  described_by_two(transcript_of(by_bo), transcript_of(by_cy), question)
}

pub const shop = """
  \{"boxes": [\{"label": "Web"}, \{"label": "API"}, \{"label": "Cache"}, \{"label": "Ledger"}],
   "arrows": [\{"from": "Web", "to": "API", "label": "calls"}, \{"from": "API", "to": "Cache"},
              \{"from": "API", "to": "Ledger", "label": "writes"}]}
  """

// Cy misses the arrow to Cache, and has the one to Ledger as "reads".
pub fn disputed_shop(question: Str = usual_question) -> Described {
  by_cy = shop.replace("writes", "reads").replace(`{"from": "API", "to": "Cache"},`, "")
  described_by_two(shop, by_cy, question)
}

pub const two_stacks =
  "EU > App#1; App#1 > Orders; Orders > Backup; US > App#2; App#2 > Reports; Reports > Archive"

pub const web_to_ledger = "Web > API: calls; API > Ledger"

// Only Bo has the second "DB", which is Cy's "Ledger". Di corrects it to that.
pub fn about_to_join(question: Str) -> Described {
  described =
    sketched_by_two("Web > DB#1; Web > Log; DB#2 > Log: appends", "Web > DB; Log; Ledger", question)
  correct_next(sign_up("di"), described.id, "Ledger")
  described
}

// The follow-up to that correction.
pub const about_db = `Is the box entered as "DB" labeled "Ledger"?`

// The follow-up to a correction of "Legder".
pub const about_ledger = `Is the box entered as "Legder" labeled "Ledger"?`
