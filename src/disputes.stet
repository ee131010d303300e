// Lists the differences between the descriptions that still need an answer.
import ./merge { Entry, Merged }

// A difference that's still open, and the id of its question.
pub data Dispute { id: Text, about: Entry }

pub fn open_disputes(merged: Merged) -> List<Dispute> {
  claim every dispute: Dispute { result.has(dispute) == is_open_dispute(dispute, merged) }

  var disputes = List<Dispute>()
  for at, node in merged.nodes {
    if node.is_open {
      disputes.push(Dispute { id: node.question, about: :node(at) })
    }
  }

  for at, link in merged.links {
    if link.is_open {
      disputes.push(Dispute { id: link.question, about: :link(at) })
    }
  }

  disputes
}

pub spec fn is_open_dispute(dispute: Dispute, merged: Merged) -> Bool {
  match dispute.about {
    :node(at) => merged.nodes.get(at) is some(node) and node.is_open and node.question == dispute.id
    :link(at) => merged.links.get(at) is some(link) and link.is_open and link.question == dispute.id
  }
}
