// Scenes of asking about a box, by its label, its number or a plainly typed name.
import server/scenarios
import ../sketch { transcript_of }
import ./setups { Described, shop, sketched_by_two, two_stacks }
import ./steps { ask, describe, outline_of, post, route_of, sign_up, with_server }

test "the asker can ask what leads to or from a box" with scenarios {
  with_server(() => {
    (ann, bo) = (sign_up("ann"), sign_up("bo"))
    id = post(ann).text_at("id")
    expect ask(ann, id, "API").text_at("error") == "not_described_yet"

    describe(bo, id, shop)
    both_ways = ask(ann, id, "api").body
    expect both_ways.contains("1 arrow leads to it") and both_ways.contains("2 arrows lead from it")
    one_way = ask(ann, id, "API", "from").body
    expect not one_way.contains("Web") and one_way.contains("Ledger")

    expect ask(ann, id, "Mainframe").text_at("error") == "no_such_box"
    expect ask(bo, id, "API").status() == 403
  })
}

test "she can ask about a box by the number that the outline gives it" with scenarios {
  with_server(() => {
    Described { id, ann, .. } = sketched_by_two(two_stacks, two_stacks)
    for name in ["app number 2", `"App" number 2`, " \" APP\"  Number\t2 "] {
      expect ask(ann, id, name, "from").body == """
        Box "App" number 2.
        1 arrow leads from it:
          Arrow from "App" number 2 to "Reports", with no label.
        Farther on: "Archive".

        """
    }

    for name in ["App number 3", "App number 0", "App number 02", "Orders number 1", `"App"`] {
      refused = ask(ann, id, name)
      expect refused.status() == 404 and refused.text_at("error") == "no_such_box"
    }

    expect ask(ann, id, "App").body.starts_with("Box \"App\" number 1.\nBox \"App\" number 2.\n")
  })
}

test "a label that reads like a numbered name wins" with scenarios {
  with_server(() => {
    ann = sign_up("ann")
    id = post(ann).text_at("id")
    describe(sign_up("bo"), id, transcript_of("App#1; App#2; App number 2"))
    no_arrows = "\nNo arrows lead to it.\nNo arrows lead from it.\n"
    expect ask(ann, id, "App number 2").body == `Unconfirmed: Box "App number 2".` + no_arrows
    expect ask(ann, id, `"App" number 2`).body == `Unconfirmed: Box "App" number 2.` + no_arrows
  })
}

test "the longest label can be asked for with its number" with scenarios {
  with_server(() => {
    label = "é".repeat(200)
    sketch = "{label}#1; {label}#2"
    Described { id, ann, .. } = sketched_by_two(sketch, sketch)
    expect ask(ann, id, "\"{label}\" number 2").body.starts_with("Box \"{label}\" number 2.\nNo")
    expect ask(ann, id, "\"{label}\" number 500").status() == 404
    expect ask(ann, id, "{label}s").text_at("field") == "box"
  })
}

const typeset = "Bob’s service > Auth–API: calls"

test "she can type a label's apostrophes and dashes plainly" with scenarios {
  with_server(() => {
    Described { id, ann, .. } = sketched_by_two(typeset, typeset)
    expect route_of(ann, id, "bob's service", "Auth-API")
      == `"Bob’s service" leads to "Auth–API" in 1 step: by "calls" to "Auth–API".`
    expect ask(ann, id, "Auth-API").body == ask(ann, id, "Auth–API").body
    expect ask(ann, id, "Auth API").status() == 404
  })
}

test "a name that's a label as she typed it stands for just that" with scenarios {
  with_server(() => {
    Described { id, ann, .. } = sketched_by_two("{typeset}; Auth-API", "{typeset}; Auth-API")
    expect ask(ann, id, "Auth-API").body
      == "Box \"Auth-API\".\nNo arrows lead to it.\nNo arrows lead from it.\n"
    expect ask(ann, id, "Auth—API").body.starts_with("Box \"Auth–API\".\nBox \"Auth-API\".\n")
  })
}

test "labels that differ by a straight or a curly quote read alike, and each finds its own box"
    with scenarios {
  with_server(() => {
    sketch = `19” rack; A > 19" rack`
    Described { id, ann, .. } = sketched_by_two(sketch, sketch)
    text = outline_of(ann, id)
    expect text.lines().count(line => line == `Box "19” rack".`) == 2
      and not text.contains("number")

    expect ask(ann, id, `19” rack`, "to").body == "Box \"19” rack\".\nNo arrows lead to it.\n"
    expect ask(ann, id, `19" rack`, "to").body == """
      Box "19” rack".
      1 arrow leads to it:
        Arrow from "A" to "19” rack", with no label.

      """
  })
}
