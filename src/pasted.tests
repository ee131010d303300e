// Tests that pasting invisible characters anywhere changes nothing that anyone hears.
import json
import random
import ./description { Description }
import ./disputes { open_disputes }
import ./drawing { Drawing }
import ./explore { Direction }
import ./merge { Testimony }
import ./outline { outline }
import ./priority { next_dispute }
import ./questions { question_for }
import ./review { Review }
import ./shared_labels { Arrow, sketch_by }
import ./sketch { anns_diagram, asked, sketch, sketched, testimony_of }

const invisibles: List<Text> = ["\u{200b}", "\u{2060}", "\u{feff}", "\u{ad}"]

type Paster { rng: random.Rng }

fn Paster.paste(edit self, text: Str) -> Text {
  var pasted = @noise()
  for char in text.chars { pasted.add("{char}{@noise()}") }
  pasted
}

fn Paster.noise(edit self) -> Text { invisibles.get(@rng.below(10)) else "" }

fn Paster.paste_labels(edit self, take description: Description) -> Description {
  var pasted = description
  for edit node in pasted.nodes { node.label = @paste(node.label) }
  for edit link in pasted.links { link.label = @paste(link.label) }
  pasted
}

fn as_heard(text: Str) -> Text {
  var heard: Text = text
  for invisible in invisibles { heard = heard.replace(invisible, "") }
  heard
}

test "a transcript's ends and groups are found, whatever is pasted into it" (
  drawing: Drawing,
  seed: u32,
) {
  var paster = Paster { rng: random.new(seed) }, transcript = drawing.transcript(:bo)
  plain = transcript.to_description()
  transcript.boxes = transcript.boxes.map(shape => paster.paste_shape(shape))
  transcript.groups = transcript.groups.map(shape => paster.paste_shape(shape))
  transcript.arrows = transcript.arrows.map(arrow => description.ArrowEntry {
    from: paster.paste(arrow.from),
    to: paster.paste(arrow.to),
    label: arrow.label,
  })

  pasted = transcript.to_description()
  expect pasted.links == plain.links
  expect pasted.nodes.map(node => as_heard(node.label)) == plain.nodes.map(node => node.label)
}

fn Paster.paste_shape(edit self, shape: description.ShapeEntry) -> description.ShapeEntry {
  var pasted = description.ShapeEntry { label: @paste(shape.label) }
  if shape.group is some(group) { pasted.group = @paste(group) }
  pasted
}

// The outline, each question with its hints, which of them is first, and her answers.
fn all_heard(testimony: Testimony, question: Text, names: [Text]) -> List<Text> {
  merged = testimony.merge()
  now = Moment.epoch()
  review = Review { node_pairing: testimony.node_pairing }
  var heard: List<Text> = [outline(merged)]
  for dispute in open_disputes(merged) { heard.push(json.encode(question_for(dispute, merged))) }
  heard.push(next_dispute(anns_diagram(question), merged, review, "di", now)?.id else "no question")
  for name in names {
    heard.push(asked(merged, name, Direction.all) else "refused")
  }

  heard.map(text => as_heard(text))
}

// The descriptions are made directly, so these may be labels that an earlier release stored.
test "all that's heard is the same, whatever is pasted into labels, names and her question" (
  arrows: List<Arrow>,
  seed: u32,
) {
  (bo, cy) = (sketch(sketch_by(:bo, arrows)), sketch(sketch_by(:cy, arrows)))
  question: Text = "What writes to the DB?"
  names: List<Text> = ["App", "Apps", "DB", "App number 2", `"DB" number 1`]
  var paster = Paster { rng: random.new(seed) }
  pasted = testimony_of(paster.paste_labels(bo), paster.paste_labels(cy))
  expect all_heard(pasted, paster.paste(question), names.map(name => paster.paste(name)))
    == all_heard(testimony_of(bo, cy), question, names)
}

test "a box that was stored with a blank label is still told of" {
  merged = sketched("\u{200b}#1 > A; \u{feff}#2").merge()
  expect as_heard(outline(merged)).contains(`Arrow from "" number 1 to "A", with no label.`)
  expect as_heard(asked(merged, `"" number 1`, [:from]) else "").contains("1 arrow leads from it")
}
