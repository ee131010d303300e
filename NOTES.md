# Notes

## What must always hold
1. I hear every arrow exactly once in the outline, even when the diagram has cycles, and through
   corrections and joins.
   An answer about a box that stands leaves out no arrow that leads to or from it. I'm never told
   that none does while the outline has one that does, even in its last section.
2. Anything that only one helper has seen is read to me as unconfirmed. So is a box farther on that
   only an unconfirmed arrow leads to, and a route that takes an unconfirmed arrow.
3. Disputes that touch the box I asked about are handed out before the others.
   I can ask about a numbered box alone, and its disputes are then handed out first.
4. My two descriptions are independent. They come from two people, neither of them me, and neither
   can see the other's work first.
5. I get an outline as soon as one helper has described the diagram.
6. Work that a helper has handed in is never lost or changed, unless I delete the diagram.
   Through corrections and joins, every description and answer stays as it was handed in.
7. A correction changes no label, and joins no boxes, until a second helper has agreed to it.
8. Two boxes that one describer entered as two never become one.
9. A route that I'm given begins and ends where I asked, and each step is an arrow from where the
   last one ended.
10. Asking for a route changes nothing in my outline.
11. When a check chooses between two arrows, I still hear the loser exactly once, unless it was just
    a slip.
12. Helpers who hold questions at the same time can't confirm one thing twice by answering
    truthfully.
13. No route that I'm given takes an arrow that failed its check.

## Other rules
These are the rules that neither SPEC.md nor README.md gives.

### Members and their work
- Every member sees every posted reference and question. Only the asker reads the outline, and helpers
  learn of the descriptions only from the questions that they're given.
- Two accounts are two helpers, even if a describer has just left and joined again. A helper's claim
  and description both outlast their account.
- A claim or a question that has lapsed is still its helper's until someone else takes it. Of two
  lapsed claims, the older goes first. A claim can be renewed any number of times.
- A helper has one question at a time for each diagram, and a refused answer leaves it with them.
  Nobody is asked the same question twice, even after "unsure".
- A very long route or answer about a box isn't kept, so a retry with its idempotency key gets 409.

### Invisible characters
- U+200B, U+2060, U+FEFF and U+00AD count for nothing wherever a label is compared or looked up, but
  it's kept and read out as it was typed. The joiners U+200C and U+200D do count.
- A label that's blank without those four is refused for a box or a group, and is no label for an
  arrow.
- Two stored labels that differ only by those four, and were matched, are one label, whatever a check
  said of them. Any that weren't matched are two boxes, which are numbered.

### Matching and checking
- Boxes with different labels are proposed as one if a label is a slip of two characters or less, or
  if more than two thirds of their ties to neighbors agree. So are a box and a group with the same
  label, if neither has a partner of its own kind.
- An arrow is unconfirmed while either of its ends is, and is ruled out if either of them is.
- Two helpers have seen an arrow if a check finds that their two labels were one box. So if one made
  up a box with the same arrows as a real one that they missed, those are confirmed with no question.
- If a reading would repeat a box, a group or an arrow, the question says "besides 1 other like it",
  so that one thing in the picture doesn't confirm two. A follow-up counts every namesake that a yes
  would leave, whether or not its question is open, apart from those that failed their checks.
- An answer of "neither" ends the question, and both readings stay in the outline as unconfirmed.
- An arrow that was checked and not found is in the outline's last section, as unconfirmed. So is one
  that lost to another, unless it points the same way as the winner, and its label is a slip of the
  winner's by the rule for boxes. A reading of a box, a group or a membership that lost is left out,
  and so are those that an agreed correction replaced.

### Corrections and joins
- `corrected` is offered for a box, a group or an arrow, unless two readings differ in kind or
  direction. Its label follows a description's rules, and no other answer takes a label.
- A correction's follow-up takes its question's place in the count, the queue and the order, and the
  first yes or no decides. After no, it's as if the corrector had been unsure, and another correction
  has a follow-up of its own.
- Until it's decided, the thing's own line ends with the checker's label, even if it's an arrow that
  has since been ruled out with a box.
- In deciding whether a yes leaves exactly two boxes with its label, those that weren't found count,
  and so does either reading of a disputed one. Only such a yes joins boxes, and correcting an arrow
  never joins it to another.
- A joined box has the label as the checker typed it. If the other box's correction was still waiting,
  its follow-up is withdrawn, and its label counts as one that lost.
- When a box is corrected or joined, its arrows and memberships that two helpers have seen stay
  seen, unless the join gives one a second reading. The rest are asked about afresh, of any helper,
  even those that were ruled out, though not one that lost to another arrow. An arrow's correction
  that was still waiting no longer counts.
- An arrow keeps its corrected label through a join. It's one with an arrow that has that label, or
  else with one that was entered alike, unless that was corrected to another. But if one of its ends
  proves to be two boxes, it's asked about afresh, under the label that was entered.

### Asking about a box
- A label stands for every box and group that has it, or that a checker's waiting correction gives it
  to. One that lost a check, or was corrected, still finds its box, unless another box or group has
  that label, or is called so by its number.
- `App number 2` or `"App" number 2` stands for just the box, or the box and the group, that the
  outline now calls so. The number goes with a disputed label's first reading, and one that the
  outline doesn't give is refused. If what she typed is itself a label in the outline, that wins.
  A name that's tried again with plain punctuation goes by these same rules.
- An arrow to a group isn't an arrow to its members, so the answer names the box's group, which she
  can ask about in turn.
- In each direction, an answer ends with any arrows from the outline's last section, under the same
  heading. They aren't counted, and no box is reached through them. If there are no others, it says
  "No arrows were found leading from it." If only one of two Apps was found, the answer about "App"
  has those arrows for both. It gives no arrows only if none of its boxes was found.

### Routes between boxes
- A route has the fewest steps even if another is all confirmed, and doesn't say which of its arrows
  is unconfirmed. Asking again gives the same one, until a helper's work changes the outline.
- A step by a disputed arrow has the label of the first reading that points its way, and never a
  checker's label that's waiting. An arrow whose direction is in dispute is a way there and back,
  since a check may find both readings.
- An arrow has failed its check if it got "neither", or is listed as not found, even if that's only
  because its box is. It's a step again if it's asked about afresh. A "neither" about a box doesn't
  fail that box's arrows.

### Which disputes come first
- Her boxes are those that she has asked for by name, the latest first, and then those whose labels
  are in her posted question. A refused request doesn't count, and a name that was tried again with
  plain punctuation counts as asking for each label that it fits.
- A box that she asked for by number stays hers if its number or its label later changes. A joined
  box is hers if either box was, even if another box has the label that she asked by.
- A dispute touches a box if it's about the box, an arrow to or from it, or its being in a group.
  Disputes about its neighbors come next, and then the rest, boxes before arrows.
- A label is in her posted question if its words are, in any case and with any punctuation, and not
  just as part of a longer label. So "a" names a box labeled A, and "C++" names one labeled C.
- In those words, a letter's accents, vowel signs and tones count. A word ends where the script
  changes, unless that's among Latin, Greek and Cyrillic, and at U+200C. In a script without spaces,
  and in Korean, each letter counts as a word.
