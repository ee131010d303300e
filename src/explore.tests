import ./hearing { end_of, last_section, standing_part }
import ./outline { outline }
import ./shared_labels { Picture }
import ./sketch { answered, asked, sketched }

test "a box's arrows are listed both ways, with what lies beyond them" {
  agreed = "User > Web; Web > API: calls; API > DB; DB > API: rows; API in Cloud"
  merged = sketched("{agreed}; Cron > Web", "{agreed}; Cron").merge()
  expect asked(merged, " api", Direction.all) == """
    Box "API".
      "API" is inside group "Cloud".
    2 arrows lead to it:
      Arrow from "Web" to "API", labeled "calls".
      Arrow from "DB" to "API", labeled "rows".
    Farther back: "User".
    Unconfirmed: Farther back: "Cron".
    1 arrow leads from it:
      Arrow from "API" to "DB", with no label.

    """

  expect asked(merged, "User", [:to]) == "Box \"User\".\nNo arrows lead to it.\n"
  expect asked(merged, "Queue", Direction.all) is none
}

fn answer_for(merged: Merged, label: Str, direction: Direction) -> Text {
  asked(merged, label, [direction]) else panic("there's no such box")
}

test "an arrow whose direction is in dispute leads both ways, until that's settled" {
  both = sketched("A > B", "B > A")
  expect answer_for(both.merge(), "A", each(Direction.all)).contains("  Unconfirmed: Arrow from")
  expect answer_for(answered(both, [:second]).merge(), "A", :from) == """
    Box "A".
    No arrows were found leading from it.
    Entered by one helper, but not found when it was checked:
      Unconfirmed: Arrow from "A" to "B", with no label.

    """
}

test "boxes with one label are described together" {
  diagram = "W#1 > Mail; W#2 > Mail; Mail > Log"
  expect answer_for(sketched(diagram, diagram).merge(), "W", :from) == """
    Box "W" number 1.
    Box "W" number 2.
    2 arrows lead from them:
      Arrow from "W" number 1 to "Mail", with no label.
      Arrow from "W" number 2 to "Mail", with no label.
    Farther on: "Log".

    """
}

test "a box can be asked for by a label that lost" {
  merged = answered(sketched("A > Reddis", "A > Redis"), [:second]).merge()
  expect answer_for(merged, "Reddis", :to).starts_with(`Box "Redis".`)
}

test "a label that lost doesn't bring its box into the answer about another" {
  both = sketched("W > Mail; Cron > SMS", "W#1 > Mail; W#2 > SMS")
  expect answer_for(answered(both, [:first]).merge(), "W", :from) == """
    Box "W".
    1 arrow leads from it:
      Arrow from "W" to "Mail", with no label.

    """
}

test "what's ruled out leads nowhere" {
  merged = answered(sketched("Ghost > A", "A"), [:no]).merge()
  expect answer_for(merged, "A", :to).contains("No arrows were found leading to it.")
  expect answer_for(merged, "Ghost", :from).ends_with("It wasn't found when it was checked.\n")
}

test "an arrow to a box that wasn't found is still told of" {
  both = sketched("Web > API: calls; API > Legder: writes", "Web > API: calls")
  merged = answered(both, [:no]).merge()
  leading_to = """
    Box "API".
    1 arrow leads to it:
      Arrow from "Web" to "API", labeled "calls".

    """

  expect asked(merged, "API", Direction.all) == leading_to + """
    No arrows were found leading from it.
    Entered by one helper, but not found when it was checked:
      Unconfirmed: Arrow from "API" to "Legder", labeled "writes".

    """

  expect answer_for(merged, "API", :to) == leading_to
  about_web = asked(merged, "Web", Direction.all) else ""
  expect about_web.contains("No arrows lead to it.") and not about_web.contains("Legder")
}

test "an arrow that wasn't found comes last, isn't counted, and leads no farther" {
  agreed = each("A > B; B > C; D", "A > B; B > C; D > E")
  expect answer_for(answered(sketched("{agreed}; A > D", agreed), [:no]).merge(), "A", :from) == """
    Box "A".
    1 arrow leads from it:
      Arrow from "A" to "B", with no label.
    Farther on: "C".
    Entered by one helper, but not found when it was checked:
      Unconfirmed: Arrow from "A" to "D", with no label.

    """
}

test "boxes that are described together have an unfound arrow between them once each way" {
  merged = answered(sketched("W#1 > W#2", "W#1; W#2"), [:no]).merge()
  expect asked(merged, "W", Direction.all) == """
    Box "W" number 1.
    Box "W" number 2.
    No arrows were found leading to them.
    Entered by one helper, but not found when it was checked:
      Unconfirmed: Arrow from "W" number 1 to "W" number 2, with no label.
    No arrows were found leading from them.
    Entered by one helper, but not found when it was checked:
      Unconfirmed: Arrow from "W" number 1 to "W" number 2, with no label.

    """
}

test "the arrows of a namesake that wasn't found aren't denied either" {
  merged = answered(sketched("A > W#1; W#2 > B", "A > W; B"), [:no]).merge()
  expect answer_for(merged, "W", :from) == """
    Box "W" number 1.
    Unconfirmed: Box "W" number 2.
    It wasn't found when it was checked.
    No arrows were found leading from it.
    Entered by one helper, but not found when it was checked:
      Unconfirmed: Arrow from "W" number 2 to "B", with no label.

    """
}

test "an answer ends with the arrows of the outline's last section, and never denies one" (
  picture: Picture,
) {
  merged = picture.checked().merge()
  text = outline(merged)
  for label in ["App", "Apps", "DB"].filter(label => standing_part(text).contains("\"{label}\"")) {
    for direction in Direction.all {
      unfound = (last_section(text) else "").lines()
        .filter(line => { (end_of(line, direction) else "").contains("\"{label}\"") })

      answer = asked(merged, label, [direction]) else panic("the outline has that label")
      (found, rest) = (standing_part(answer), last_section(answer))
      told = (rest else "").lines().map(line => line.strip_prefix("  ") else "not indented")
      expect told.sorted() == unfound.sorted()
      expect (rest is none) == unfound.is_empty()

      count = found.count("Arrow from")
      heading = match (count, unfound.size) {
        (0, 0) => "No arrows lead"
        (0, _) => "No arrows were found leading"
        else => count.with_noun("arrow leads", "arrows lead")
      }

      expect found.contains("\n{heading} {direction.name} ")
    }
  }
}
