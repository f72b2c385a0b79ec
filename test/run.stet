// A short check of the built server, for what a simulation can't show: real sockets and files, and
// the largest upload and revision. Tests of behavior, races and failures are in src/main.tests.
//
// This starts in an empty folder, with the program's path in PROGRAM, a free port in PORT, and its
// address in URL.
import exec
import json { Json }
import multipart
import settings
import tasks
import unix
import web

const example_export: [u8] = embed "../example/export.csv"
const example_layout: [u8] = embed "../example/layout.csv"

data Login is Json { name: Text, password: Text }
data Joined is Json { token: Text }
data Run is Json { id: Text, status: Text = "" }
data Revised is Json { revision: Int }

// Starts the server, and waits until it says that it's ready.
fn start() -> exec.Child {
  program = settings.program("PROGRAM") else panic("PROGRAM isn't set")
  options = exec.Start { output: :pipe, error: :inherit, overrides: exec.any_environment() }
  :started(server) = exec.start(program, options) else panic("the server didn't start")
  if Exec.stream(server, :output)?.next() is none { panic("the server didn't start") }
  server
}

fn upload(
  api: web.Client,
  raw_export: [u8],
  plan: [u8] = example_layout,
  fields: [multipart.Part] = [],
) -> Text {
  var parts: List<multipart.Part> = [
    :file("export", "export.csv", "text/csv", raw_export),
    :file("layout", "layout.csv", "text/csv", plan),
  ]

  parts.extend(fields)
  form = multipart.encode(parts)
  json.decode<Run>(api.post("/runs", :bytes(form.content_type, form.body)).text()).id
}

fn wait_for_fit(api: web.Client, id: Str, number: Int = 1) {
  for _ in 0..600 {
    if api.get_json<Run>("/runs/{id}/revisions/{number}").status == "fitted" { return }
    _ = tasks.sleep(100ms)
  }

  panic("the run wasn't fitted")
}

// Excludes all of a full plate but a blank and five standards, each for 200 of this escaped emoji.
fn largest_revision(emoji: Int) -> Text {
  reason = (`\ud83d\ude` + emoji.hex(2)).repeat(200)
  var entries = List<Text>()
  for row in "ABCDEFGH".chars {
    for column in 1..=12 {
      if column == 1 and row is not 'F' | 'G' { continue }
      entries.push("\{\"well\":\"{row}{column}\",\"reason\":\"{reason}\"\}")
    }
  }

  "\{\"exclude\":[{entries.join(",")}]\}"
}

fn revise_to_the_limit(api: web.Client) {
  full_plate = example_layout.replace("A5:H12,empty,,,", "A5:H12,unknown,serum,,1")
  id = upload(api, example_export, full_plate)
  for number in 2..=20 {
    revised = api.post_json<Revised>("/runs/{id}/revisions", largest_revision(number))
    if revised.revision != number { panic("a revision has the wrong number") }
  }

  wait_for_fit(api, id, 20)
  sheet = copy api.get("/runs/{id}/revisions/20/results.csv").text()
  if sheet.count("\u{1f614}".repeat(200)) != 90 { panic("the sheet lacks a reason") }
  if not api.get("/runs/{id}/revisions/20/curve.svg").text().contains("H12</text>") {
    panic("the plot lacks a well")
  }
}

// This is nearly the largest layout, with limits that are read by how it writes its numbers.
fn upload_largest_layout(api: web.Client) {
  plan = concat([example_layout, ",,,,\n".repeat(209_000)])
  id = upload(api, example_export, plan, [
    :field("lab_lloq", "31.250"),
    :field("lab_uloq", "500.000"),
  ])
  wait_for_fit(api, id)
  if not api.get("/runs/{id}/curve.svg").text().contains("quantifiable from 31.25 to 500") {
    panic("the lab's limits weren't applied")
  }
}

fn main() {
  url = settings.url("URL") else panic("URL isn't set")
  var api = web.Client { site: web.site(url) }, server = start()
  login = Login { name: "ann", password: "a long password" }
  token = api.post_json<Joined>("/join", json.encode(login)).token
  api.auth = web.bearer_from_secret(copy token, url)

  // This is nearly the largest upload, and short lines are the slowest to search for the grid.
  largest = concat([example_export, "a\n".repeat(522_000)])
  id = upload(api, largest)

  // The run is really on the disk, whether or not it had been fitted.
  _ = exec.stop(server, :kill, 0s)
  server = start()
  wait_for_fit(api, id)
  if api.get("/runs/{id}/export").full_body() != largest { panic("the export has changed") }
  if not api.get("/runs/{id}/curve.svg").text().starts_with("<svg") { panic("there's no plot") }

  sheet = copy api.get("/runs/{id}/results.csv").text()
  if not sheet.contains("C3,unknown,mouse 1,,10,0.966,0.918,,181.121,1811.21,") {
    panic("a result is wrong")
  }

  revise_to_the_limit(api)
  upload_largest_layout(api)

  // On Windows, :term is a kill.
  stopped = exec.stop(server, :term, 10s)
  if stopped is not :exited(0) and Process.system() is not :windows {
    panic("the server didn't stop cleanly")
  }
}
