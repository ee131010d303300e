import ./hearing {
  arrows_in, end_of, failed_route, is_confirmed, names_in, no_route, standing_part,
}
import ./outline { outline }
import ./shared_labels { Picture }
import ./sketch { answered, asked, corrected, proposed, routed, sketched }

fn agreed(diagram: Str) -> Merged { sketched(diagram, diagram).merge() }

test "a route follows arrows the way that they point" {
  merged = agreed("Web > API: calls; API > Ledger")
  expect routed(merged, "web", "LEDGER")
    == `"Web" leads to "Ledger" in 2 steps: by "calls" to "API", `
      + `then by an unlabeled arrow to "Ledger".`
  expect routed(merged, "Web", "API") == `"Web" leads to "API" in 1 step: by "calls" to "API".`
  expect routed(merged, each("Ledger", "Web"), "Web") == no_route
}

test "a route has the fewest steps, and from a box to itself it's the shortest way round" {
  merged = agreed(
    "Gateway > Orders: REST; Orders > Kafka: placed; Kafka > Billing: placed; "
      + "Billing > Kafka: paid; Billing > Gateway: webhook; Gateway > Kafka: audit; "
      + "Orders > Orders: retry"
  )

  expect routed(merged, "Gateway", "Billing")
    == `"Gateway" leads to "Billing" in 2 steps: by "audit" to "Kafka", `
      + `then by "placed" to "Billing".`
  expect routed(merged, "Kafka", "Orders")
    == `"Kafka" leads to "Orders" in 3 steps: by "placed" to "Billing", `
      + `then by "webhook" to "Gateway", then by "REST" to "Orders".`
  expect routed(merged, "Kafka", "Kafka")
    == `"Kafka" leads to "Kafka" in 2 steps: by "placed" to "Billing", then by "paid" to "Kafka".`
  expect routed(merged, "Orders", "Orders")
    == `"Orders" leads to "Orders" in 1 step: by "retry" to "Orders".`
}

test "a shared label stands for any of its boxes, and a number for just one" {
  merged = agreed("LB > App#1: blue; LB > App#2: green; App#2 > DB: sql")
  expect routed(merged, "App", "DB") == `"App" number 2 leads to "DB" in 1 step: by "sql" to "DB".`
  expect routed(merged, "LB", "App number 1")
    == `"LB" leads to "App" number 1 in 1 step: by "blue" to "App" number 1.`
  expect routed(merged, "App number 1", "DB") == no_route
}

test "a route can lead from a box to its namesake, but doesn't jump there" {
  merged = agreed("Web > App#1; App#2 > App#1: syncs; App#2 > DB")
  expect routed(merged, "App", "App")
    == `"App" number 2 leads to "App" number 1 in 1 step: by "syncs" to "App" number 1.`
  expect routed(merged, "Web", "DB") == no_route
}

test "a route can start at, pass through or end at a group, but being inside one isn't a step" {
  merged = agreed("API in Cloud; Web > Cloud: HTTPS; Cloud > Logs: ships")
  expect routed(merged, "Web", "Logs")
    == `"Web" leads to "Logs" in 2 steps: by "HTTPS" to group "Cloud", then by "ships" to "Logs".`
  expect routed(merged, "Cloud", "Logs")
    == `group "Cloud" leads to "Logs" in 1 step: by "ships" to "Logs".`
  expect routed(merged, "Web", "Cloud")
    == `"Web" leads to group "Cloud" in 1 step: by "HTTPS" to group "Cloud".`
  expect routed(merged, "Web", "API") == no_route and routed(merged, "API", "Logs") == no_route
}

test "a box is called what the outline calls it, before and after a correction" {
  both = sketched("App > Postgress: sql", "App > Postgrse: sql")
  name = `"Postgress" (or "Postgrse")`
  expect routed(proposed(both, "Postgres").merge(), "App", "Postgres")
    == "Unconfirmed: \"App\" leads to {name} in 1 step: by \"sql\" to {name}."
  expect routed(corrected(both, "Postgres").merge(), "App", "Postgrse")
    == `"App" leads to "Postgres" in 1 step: by "sql" to "Postgres".`
}

test "a label of only invisible characters is no label" {
  expect routed(agreed("A > B: \u{200b}"), "A", "B")
    == `"A" leads to "B" in 1 step: by an unlabeled arrow to "B".`
}

test "a route is unconfirmed until two helpers have seen each of its arrows" {
  diagram = "A > B: x; B > C: y"
  words = `"A" leads to "C" in 2 steps: by "x" to "B", then by "y" to "C".`
  expect routed(sketched(diagram).merge(), "A", "C") == "Unconfirmed: " + words

  both = sketched(diagram, each("A > B: x; C", "A; B > C: y"))
  expect routed(both.merge(), "A", "C") == "Unconfirmed: " + words
  expect routed(answered(both, [:yes]).merge(), "A", "C") == words
}

test "an unconfirmed shortcut is taken, until it's checked and not found" {
  both = sketched("A > B: x; B > C: y; A > C: z", "A > B: x; B > C: y")
  expect routed(both.merge(), "A", "C") == `Unconfirmed: "A" leads to "C" in 1 step: by "z" to "C".`
  expect routed(both.merge(), "A", "B") == `"A" leads to "B" in 1 step: by "x" to "B".`
  expect routed(answered(both, [:no]).merge(), "A", "C")
    == `"A" leads to "C" in 2 steps: by "x" to "B", then by "y" to "C".`
}

test "no route starts at, passes through or ends at a box that wasn't found" {
  merged = answered(sketched("A > Ghost; Ghost > B", "A; B"), [:no]).merge()
  (from, to) = each(("Ghost", "B"), ("A", "B"), ("A", "Ghost"))
  expect routed(merged, from, to) == failed_route and routed(merged, to, from) == no_route
}

test "an arrow whose direction is in dispute leads each way by that reading's label" {
  both = sketched("A > B: asks", "B > A: tells")
  back = `"B" leads to "A" in 1 step: by "tells" to "A".`
  open = both.merge()
  expect routed(open, "A", "B") == `Unconfirmed: "A" leads to "B" in 1 step: by "asks" to "B".`
  expect routed(open, "B", "A") == "Unconfirmed: " + back

  rejected = answered(both, [:neither]).merge()
  expect routed(rejected, "A", "B") == failed_route and routed(rejected, "B", "A") == failed_route

  settled = answered(both, [:second]).merge()
  expect routed(settled, "A", "B") == failed_route and routed(settled, "B", "A") == back
}

test "an arrow whose direction is in dispute is a way round, since a check may find both" {
  both = sketched("A > B: asks", "B > A: tells")
  words = `"A" leads to "A" in 2 steps: by "asks" to "B", then by "tells" to "A".`
  expect routed(both.merge(), "A", "A") == "Unconfirmed: " + words
  expect routed(answered(both, [:both]).merge(), "A", "A") == words
  expect routed(answered(both, [each(:first, :second)]).merge(), "A", "A") == failed_route
}

test "an arrow that both entered is still a step after its box gets neither" {
  merged = answered(sketched("A > Redis: x", "A > Reddis: x"), [:neither]).merge()
  name = `"Redis" (or "Reddis")`
  expect routed(merged, "A", "Redis")
    == "Unconfirmed: \"A\" leads to {name} in 1 step: by \"x\" to {name}."
}

// The rest checks routes on drawn diagrams, against a slow search of the outline's text.

// Those of the arrows that can be followed from the one name to the other.
fn arrows_between(arrows: [Text], from: Str, to: Str) -> List<Text> {
  arrows.filter(arrow => {
    ends = (end_of(arrow, :from) else "", end_of(arrow, :to) else "")
    ends == (from, to) or (arrow.contains("The other helper") and ends == (to, from))
  })
}

// Tries one step, then two, and so on.
fn fewest_steps(text: Str, starts: [Str], goals: [Str]) -> Int? {
  (names, arrows) = (names_in(text), arrows_in(text))
  var places = copy starts
  for count in 1..=names.size {
    places = names.filter(to => places.any(from => not arrows_between(arrows, from, to).is_empty()))
    if places.any(place => goals.has(place)) { return count }
  }

  none
}

// The names that the route passes, from its start to its end, and the words that it begins with.
fn read_route(route: Str) -> (List<Str>, Str) {
  (opening, way) = route.trim_prefix("Unconfirmed: ").trim_suffix(".").cut_text(": ")
  steps = (way else "").split_text(", then ")
  ends = steps.map(step => step.trim_prefix("by an unlabeled arrow to "))
  ([opening.cut_text(" leads to ").0] + ends, opening)
}

test "a route is as short as any by arrows that no check rejected, and says if it's unconfirmed" (
  picture: Picture,
) {
  merged = picture.checked().merge()
  standing = standing_part(outline(merged))
    .lines()
    .filter(line => not (line.contains("Arrow from") and line.contains("neither reading right")))
    .join("\n")
  typed = ["App", "Apps", "DB", "App number 1", "App number 2", "DB number 2"]
  answers = typed.map(name => asked(merged, name, []))
  for i, from in typed {
    for j, to in typed {
      route = routed(merged, from, to)
      (some(about_from), some(about_to)) = (answers[i], answers[j]) else {
        expect route is none
        continue
      }

      (starts, goals) = (names_in(about_from), names_in(about_to))
      count = fewest_steps(standing, starts, goals) else {
        has_failed_way = fewest_steps(outline(merged), starts, goals) is not none
        expect route == if has_failed_way { failed_route } else { no_route }
        continue
      }

      text = route else panic("she can ask about both")
      (places, opening) = read_route(text)
      expect places.size == count + 1 and starts.has(places[0]) and goals.has(places[count])
      expect opening == "{places[0]} leads to {places[count]} in {count.with_noun("step")}"

      // Each step is one of these parallel arrows.
      taken =
        List.filled_by(count, at => arrows_between(arrows_in(standing), places[at], places[at + 1]))
      expect taken.all(arrows => not arrows.is_empty())
      expect if is_confirmed(text) {
        taken.all(arrows => arrows.any(arrow => is_confirmed(arrow)))
      } else {
        taken.any(arrows => arrows.any(arrow => not is_confirmed(arrow)))
      }
    }
  }
}
