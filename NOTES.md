# Notes

## Open questions about the spec
- **What if she asks for "App", and only one of two Apps was found?** The answer gives the unfound
  arrows of both, so that "No arrows lead from it" never follows a box that has one. It's only when
  none of the boxes was found that the answer gives no arrows.

## What must always hold
1. I hear every arrow exactly once in the outline, even when the diagram has cycles.
   An answer about a box that stands leaves out no arrow that leads to or from it. I'm never told
   that none does while the outline has one that does, even in its last section.
2. Anything that only one helper has seen is read to me as unconfirmed. So is a box farther on that
   only an unconfirmed arrow leads to.
3. Disputes that touch the box I asked about are handed out before the others.
   I can ask about a numbered box alone, and its disputes are then handed out first.
4. My two descriptions are independent. They come from two people, neither of them me, and neither
   can see the other's work first.
5. I get an outline as soon as one helper has described the diagram.
6. Work that a helper has handed in is never lost or changed, unless I delete the diagram.

## Other rules
- Anyone who can reach the server may join, and then sees every posted reference and question. Two
  accounts are two helpers, even if a describer has just left and joined again.
- An arrow that was checked and not found stays once in the outline, as unconfirmed, in its last
  section. Where two readings of one arrow were checked, the one that lost is left out.
- Two helpers have seen an arrow if a check finds that their two labels were one box. So if one made
  up a box with the same arrows as a real one that they missed, those are confirmed with no question.
- Her boxes are those that she has asked for by name, the latest first, and then those whose labels
  are in her posted question. A refused request doesn't count.
- Helpers can't correct a label. If one describer misspells a box and the other misses it, the true
  answer to its question is no, and its arrows are ruled out with it.
- A claim that has lapsed is still good until another helper needs its place, and then the oldest
  one goes. A helper may renew a claim any number of times, and it outlasts their account.
- A description is final once it's handed in. If its helper deletes their account, it stays with
  the diagram.
- Only the asker reads the outline. Helpers see what was posted, and the questions that they're given.
- U+200B, U+2060, U+FEFF and U+00AD count for nothing wherever a label is compared or looked up, but
  it's kept and read out as it was typed. The joiners U+200C and U+200D do count.
- A label that's blank without those four is refused for a box or a group, and is no label for an
  arrow. A box that's already stored with one stays.
- Two stored labels that differ only by those four, and were matched, are one label, whatever a check
  said of them. Any that weren't matched stay two boxes, which are numbered.
- Boxes with different labels are proposed as one if a label is a slip of two characters or less, or
  if more than two thirds of their ties to neighbors agree.
- An arrow is unconfirmed while either of its ends is, and is ruled out if either of them is.
- A box and a group with the same label are proposed as one, if neither has a partner of its own kind.
- Asking about a label describes every box and group that has it. An arrow to a group isn't an arrow
  to its members, so the answer names the box's group, which she can ask about in turn.
- `App number 2` or `"App" number 2` describes just the box, or the box and the group, that the
  outline now calls so. The number goes with a disputed label's first reading, and one that the
  outline doesn't give is refused. If what she typed is itself a label in the outline, that wins.
- A box that she asked for by number stays hers if its number or its label later changes.
- In each direction, an answer ends with any arrows from the outline's last section, under the same
  heading. They aren't counted, and no box is reached through them. If there are no others, it says
  "No arrows were found leading from it."
- A label that a check corrected still finds its box, unless another box or group has that label,
  or is called so by its number.
- A very long answer about a box isn't kept, so a retry with its idempotency key gets 409.
- A helper has one question at a time for each diagram. If it lapses, they can still answer it until
  someone else takes it. Nobody is asked the same question twice, even after "unsure".
- If a reading would repeat a box, a group or an arrow, the question says "besides 1 other like it",
  so that one thing in the picture doesn't confirm two.
- An answer of "neither" ends the question, and both readings stay in the outline as unconfirmed.
- A label is in her posted question if its words are, in any case and with any punctuation, and not
  just as part of a longer label. So "a" names a box labeled A, and "C++" names one labeled C.
- A dispute touches a box if it's about the box, an arrow to or from it, or its
  being in a group. Disputes about its neighbors come next, and then the rest, boxes before arrows.
