// Listing and deleting runs, and leaving.
import tasks
import server/scenarios { day, wait }
import /src/example_plate { example_export }
import /src/main { with_server }
import /src/sample_plate { export_text, layout_text }
import ./requests { excluding, finished_run, revised, sign_up, upload }

with scenarios

test "runs are listed newest first, a page at a time" {
  with_server(() => {
    ann = sign_up("ann")
    for name in ["first", "second", "third"] { expect upload(ann, name).status() == 202 }
    page = ann.get("/runs?limit=2")
    expect page.text_at("runs.0.name") == "third" and page.text_at("runs.1.name") == "second"
    last_page = ann.get("/runs?limit=2&from={page.text_at("next")}")
    expect last_page.text_at("runs.0.name") == "first" and last_page.json_at("next") == "null"
  })
}

test "a query is ignored where it's empty, and by the list of runs" {
  with_server(() => {
    ann = sign_up("ann")
    run = finished_run(ann)
    expect ann.get("{run}?").status() == 200
    expect ann.get("/runs?status=rejected").body == ann.get("/runs").body
  })
}

test "a query is refused before a revision is looked up, unless the path can't be one" {
  with_server(() => {
    ann = sign_up("ann")
    run = finished_run(ann)
    expect ann.get("{run}/revisions/3?x=1").status() == 400
    expect ann.get("{run}/revisions/21?x=1").status() == 404
  })
}

test "a chunked request to delete a run is refused, even if its body is empty" {
  with_server(() => {
    ann = sign_up("ann")
    run = finished_run(ann)
    headers = ann.with_header("transfer-encoding", "chunked").headers
      .map(((name, value)) => "{name}: {value}\r\n")
    request = "DELETE {run} HTTP/1.1\r\nhost: 127.0.0.1\r\n{headers.join("")}\r\n0\r\n\r\n"
    replies = scenarios.write("ann", request, 5s)
    expect replies[0].status() == 400 and replies[0].contains("takes no body")
    expect ann.get(run).status() == 200
  })
}

test "trying to delete a revision is refused, and deletes nothing" {
  with_server(() => {
    (ann, bo) = (sign_up("ann"), sign_up("bo"))
    run = finished_run(ann)
    second = revised(ann, run, excluding(["E4"]))
    expect ann.delete("{run}?revision=2").status() == 400
    expect ann.call("DELETE", run, `{"revision": 2}`).status() == 400
    expect bo.call("DELETE", run, `{"revision": 2}`).body
      == bo.call("DELETE", "/runs/nothing", `{"revision": 2}`).body
    expect ann.get("{run}/export").body == example_export

    for part in ["", "/results.csv", "/curve.svg"] {
      for path in ["{run}{part}", "{second}{part}"] {
        expect ann.get(path).status() == 200 and ann.get("{path}?revision=2").status() == 400
      }
    }

    expect ann.get("{run}/export?revision=2").status() == 400
    expect ann.get("/runs?limit=1").status() == 200 and ann.delete(run).status() == 204
  })
}

// With `only: []` there are no faults, and just the order of the server's tasks changes.
test "when two requests delete the same run, only one succeeds" {
  with_server(() => {
    ann = sign_up("ann")
    id = upload(ann, "IL-6").text_at("id")
    statuses = simulate(only: [], () => tasks.map_index(2, _ => ann.delete("/runs/{id}").status()))
    expect statuses.has(204) and statuses.has(404)
    expect ann.get("/runs/{id}/export").status() == 404
  })
}

test "a run that's deleted while it's being fitted stays deleted" {
  with_server(() => {
    ann = sign_up("ann")
    simulate(only: [], () => {
      expect ann.delete("/runs/{upload(ann, "IL-6").text_at("id")}").status() == 204
      wait(1m)
    })

    expect ann.get("/runs").int_at("runs.size") == 0
  })
}

test "a run that's deleted while it's being revised leaves no revision" {
  with_server(() => {
    ann = sign_up("ann")
    run = finished_run(ann, export_text(), layout_text)
    statuses = simulate(only: [], () => tasks.map_index(2, i => if i == 0 {
      ann.post("{run}/revisions", excluding(["A1"])).status()
    } else {
      ann.delete(run).status()
    }))

    wait(1m)
    expect statuses[0] is 202 | 404 and statuses[1] == 204
    expect ann.get("{run}/revisions/2").status() == 404
  })
}

test "an old session needs the password to delete the account" {
  with_server(() => {
    ann = sign_up("ann")
    wait(day)
    expect ann.delete("/me").status() == 403
    expect ann.call("DELETE", "/me", `{"password":"ann password"}`).status() == 204
  })
}
