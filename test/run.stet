// A check of the built server, for what a simulation can't show: real sockets and files, and speed.
// It takes the largest descriptions through every route, in the shapes that cost the most to match.
// It runs in an empty folder, with the program's path in PROGRAM and its address in URL.
import exec
import json { Json }
import settings
import unix
import web

data Login is Json { name: Text, password: Text }
data Joined is Json { token: Text }
data Posted is Json { id: Text }
data Shape is Json { id: Text, label: Text, group: Text? }
data Arrow is Json { from: Text, to: Text, label: Text }
data Transcript is Json { boxes: List<Shape>, groups: List<Shape>, arrows: List<Arrow> }
data NewAnswer is Json { question: Text, answer: Text, label: Text? }

const box_count = 200
const group_count = 50
const arrow_count = 600

type Layout = chain_of_namesakes | ladder_of_namesakes | near_misses | two_hubs | hubs_to_join

// A label of 200 characters, most of them four bytes long, that differs only in the middle.
fn long_label(middle: Int) -> Text { "𐐀".repeat(98) + middle.zero_pad(4) + "𐐀".repeat(98) }

const checkers_label: Text = "𐐁".repeat(200)

// `helper` is 0 or 1. The two descriptions differ in at least one arrow.
fn largest(layout: Layout, helper: Int) -> Transcript {
  groups = List.filled_by(group_count, at => {
    Shape { id: "g{at}", label: long_label(0), group: if at > 0 { "g{at - 1}" } else { none } }
  })

  boxes = List.filled_by(box_count, at => {
    if layout is :hubs_to_join and at == 0 {
      return Shape {
        id: "b0",
        label: if helper == 0 { long_label(0) } else { checkers_label },
        group: none,
      }
    }

    label = long_label(if layout is :near_misses { 2 * at + helper } else { 0 })
    Shape { id: "b{at}", label, group: "g{group_count - 1}" }
  })

  arrows = List.filled_by(arrow_count, at => {
    (from, to, label) = match layout {
      :chain_of_namesakes => (at % 199, at % 199 + 1, at / 199 + helper * Int(at == 599))
      :ladder_of_namesakes => {
        rung = 2 * (at / 4 % 99)
        (rung + at % 2, rung + 2 + at / 2 % 2, at / 396 + helper * Int(at == 599))
      }
      :near_misses =>
        (at % box_count, (at * (7 + helper) + at / box_count) % box_count, at + helper)
      :two_hubs => (0, 1, at + helper * arrow_count)
      :hubs_to_join => (0, 0, at + helper * arrow_count / 2)
    }

    Arrow { from: "b{from}", to: "b{to}", label: long_label(label) }
  })

  Transcript { boxes, groups, arrows }
}

// Starts the server, and waits until it says that it's ready.
fn start() -> exec.Child {
  program = settings.program("PROGRAM") else panic("PROGRAM isn't set")
  options = exec.Start { output: :pipe, error: :inherit, overrides: exec.any_environment() }
  :started(server) = exec.start(program, options) else panic("the server didn't start")
  if Exec.stream(server, :output)?.next() is none { panic("the server didn't start") }
  server
}

fn join(name: Str) -> web.Client {
  url = settings.url("URL") else panic("URL isn't set")
  var client = web.Client { site: web.site(url) }
  login = Login { name, password: "a long password" }
  client.auth =
    web.bearer_from_secret(client.post_json<Joined>("/join", json.encode(login)).token, url)
  client
}

fn timed<E>(what: Str, call: fn() -> web.Response fails E) -> Text {
  began = Clock.monotonic()
  response = call()
  Console.print("{what}: {(Clock.monotonic() - began).ms()} ms")
  response.text()
}

fn outline_of(asker: web.Client, id: Str) -> Text {
  timed("outline", () => asker.get("/diagrams/{id}/outline"))
}

fn route_of(asker: web.Client, id: Str, from: Str, to: Str) -> Text {
  body = json.object().put("from", from).put("to", to).finish()
  timed("route", () => asker.post("/diagrams/{id}/route", :json(body)))
}

fn numbered_name(number: Int) -> Text { "\"{long_label(0)}\" number {number}" }

fn answer_next(helper: web.Client, id: Str, answer: Str, label: Text? = none) {
  handed = timed("next question", () => helper.post("/diagrams/{id}/next-question", :empty))
  question = json.parse(handed).at("question").at("id").text()
  body = json.encode(NewAnswer { question, answer, label })
  _ = timed("answer {answer}", () => helper.post("/diagrams/{id}/answers", :json(body)))
}

// Returns the diagram's id.
fn go_through(layout: Layout, asker: web.Client, helpers: [web.Client]) -> Text {
  Console.print(layout.name)
  body = json.object().put("reference", "r".repeat(2_000)).put("question", "q ".repeat(2_000))
  id = asker.post_json<Posted>("/diagrams", body.put("urgency", "soon").finish()).id
  for place, helper in helpers {
    _ = helper.post("/diagrams/{id}/claim", :empty)
    transcript = json.encode(largest(layout, place))
    _ = timed("describe", () => helper.post("/diagrams/{id}/description", :json(transcript)))
    arrows = outline_of(asker, id).count("Arrow from")
    if arrows < arrow_count or (place == 0 and arrows > arrow_count) { panic("arrows are amiss") }
  }

  asked = json.object().put("box", long_label(0)).finish()
  _ = timed("ask", () => asker.post("/diagrams/{id}/ask", :json(asked)))
  numbered = json.object().put("box", numbered_name(group_count)).finish()
  _ = timed("ask by number", () => asker.post("/diagrams/{id}/ask", :json(numbered)))
  _ = route_of(asker, id, long_label(0), long_label(0))

  // A name with curly quotes is looked for twice, and so is a route that isn't there.
  curly = numbered_name(group_count).replace("\"", "”")
  _ = route_of(asker, id, curly, curly)
  if layout is :chain_of_namesakes {
    route = route_of(asker, id, numbered_name(1), numbered_name(box_count))
    if not route.contains(" in {box_count - 1} steps: ") { panic("the route is amiss") }
  }

  answer_next(helpers[1], id, "unsure")
  answer_next(helpers[0], id, "corrected", checkers_label)
  answer_next(helpers[1], id, "yes")
  outline = outline_of(asker, id)
  if outline.contains("A checker reads") or not outline.contains(checkers_label) {
    panic("the correction wasn't taken")
  }

  if layout is :hubs_to_join and outline.count("Arrow from") != arrow_count {
    panic("the hubs weren't joined")
  }

  id
}

fn main() {
  var server = start(), outlines = Map<Text, Text>()
  asker = join("ann")
  helpers = [join("bo"), join("cy")]
  for layout in Layout.all {
    id = go_through(layout, asker, helpers)
    outlines[id] = outline_of(asker, id)
  }

  // It's all really on the disk.
  _ = exec.stop(server, :kill, 0s)
  server = start()
  for id, outline in outlines {
    if outline_of(asker, id) != outline { panic("an outline has changed") }
  }

  // On Windows, :term is a kill.
  stopped = exec.stop(server, :term, 10s)
  if stopped is not :exited(0) and Process.system() is not :windows {
    panic("the server didn't stop cleanly")
  }
}
