// A posted diagram: what its asker wants to know, and how soon.
import json { Json }

// Where a helper finds the picture: a link, or words such as "slide 4 of the March review".
pub type Reference = Text where not it.is_blank() and it.size <= 2_000, "must have 1 to 2,000 bytes"
pub type Inquiry = Text where not it.is_blank() and it.size <= 4_000, "must have 1 to 4,000 bytes"

pub type Urgency = urgent | soon | whenever
pub Urgency is Json

pub data Diagram {
  asker: Text,
  reference: Reference,
  question: Inquiry,
  urgency: Urgency,
  posted_at: Moment,
}
