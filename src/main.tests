// These tests run the real server on a simulated network, disk and clock. They cover who may send
// each request, and what survives a crash. Those about what each route does are in scenes/.
import tasks
import server/access_test { Customer }
import server/request_search
import server/scenarios { anonymous, becomes_true, power_loss, start, wait }
import server/two_worlds
import ./example_plate { example_export }
import ./sample_plate { export_text, layout_text }
import ./scenes/requests {
  excluding, finished_run, log_in, revise, revised, sign_up, upload, upload_files,
}

pub fn with_server(scenario: fn()) { scenarios.run(main, scenario) }

// Creates what the library calls a customer, which here is a single scientist. The next three tests
// find each route by themselves, but can't make up an upload.
fn set_up_customer(name: Str) -> Customer {
  (owner, spare) = (sign_up(name), log_in(name))
  plan = layout_text.replace("serum", "{name}'s serum")
  fields: List<(Text, Text)> = [("name", "{name}'s plate")]
  expect upload_files(owner, "Operator: {name}\n{export_text()}", plan, fields).status() == 202
  run = "/runs/{owner.get("/runs").text_at("runs.0.id")}"
  _ = revised(owner, run, excluding(["A1"], "{name}'s bubble"))
  Customer { people: [owner], leavers: [(spare, spare.new_request("POST", "/logout", ""))] }
}

// This fails if one scientist can see or change another's data.
test "each route keeps scientists apart" with scenarios {
  set_time_limit(5m)
  access_test.run(with_server, set_up_customer)
}

// This sends thousands of generated requests, and fails if one breaks a rule in state.stet, causes
// a panic or gets a 500.
test "no sequence of requests breaks a rule" (seed: request_search.Seed) with scenarios {
  set_time_limit(120s)
  request_search.run(with_server, seed, set_up_customer)
}

// This runs in two worlds, and Ann uploads her plate in only one. Then Bo and a guest try every
// route, and the test fails if they're sent anything different.
test "nobody else can tell that Ann has a run" with scenarios {
  set_time_limit(120s)
  two_worlds.run(with_server, worlds => {
    (ann, bo) = (set_up_customer("ann").people[0], set_up_customer("bo").people[0])
    _ = worlds.secretly(owner: ann, outsiders: [bo, anonymous()], () => upload(ann, "IL-6"))
  })
}

// This finds each route by itself, so it covers those that are added later.
test "every route for one run, or that deletes, refuses any query and does nothing" with scenarios {
  with_server(() => {
    (ann, bo) = (sign_up("ann"), sign_up("bo"))
    run = finished_run(ann)
    before = ann.get(revised(ann, run, excluding(["E4"]))).body
    routes = scenarios.served_routes()
      .filter(((method, pattern)) => method == "DELETE" or pattern.starts_with("/runs/"))
    expect routes.size >= 10

    for (method, pattern) in routes {
      body = if method == "POST" { excluding(["D1"]) } else { "" }
      for query in ["revision=2", "limit=1", "2", "revision=", "&"] {
        target = "{pattern.replace(":n", "2")}?{query}"
        (real, absent) = (target.replace("/runs/:id", run), target.replace(":id", "nothing"))
        expect (method, target, ann.call(method, real, body).status()) == (method, target, 400)
        expect bo.call(method, real, body).body == bo.call(method, absent, body).body
      }
    }

    expect ann.get("{run}/revisions/2").body == before
    expect ann.get("{run}/export").body == example_export
  })
}

test "the raw export comes back byte for byte, even after a power failure" with scenarios {
  with_server(() => {
    ann = sign_up("ann")
    raw = concat(["Temperature: 25 ", [0xb0], "C\r\n", export_text()])  // This isn't UTF-8.
    id = upload_files(ann, raw, layout_text).text_at("id")

    power_loss()
    start([])
    download = ann.get("/runs/{id}/export")
    expect download.bytes() == raw
    expect download.header("content-disposition").contains("plate 7.txt")
    expect sign_up("bo").get("/runs/{id}/export").status() == 404
  })
}

test "a run's results are the same after a power failure" with scenarios {
  with_server(() => {
    ann = sign_up("ann")
    path = finished_run(ann, export_text(), layout_text)
    before = ann.get(path).body
    power_loss()
    start([])
    expect ann.get(path).body == before
  })
}

// This runs many times, each with a different fault inside `simulate`: a crash, a power loss, a
// full disk or a failed sync, at each write and sync in turn.
test "whatever fails, an accepted run is kept and fitted, and a retry doesn't save it twice"
    with scenarios {
  set_time_limit(120s)
  with_server(() => {
    ann = sign_up("ann")
    replies = simulate(() => tasks.map_index(2, i => upload(ann, "plate {i}")))

    // The server is running again now. A call that was cut off has no status, so this matches on
    // how it ended.
    saved = ann.get("/runs")
    for reply in replies {
      if reply.end is :status(202) { expect saved.contains(reply.text_at("id")) }
    }

    expect becomes_true(1m, () => not ann.get("/runs").contains("pending"))

    // A client that got no reply can't tell if its run was saved, so it tries again.
    ids = tasks.map_index(2, i => upload(ann, "plate {i}").text_at("id"))
    expect ann.get("/runs").int_at("runs.size") == 2
    for i, id in ids {
      expect ann.get("/runs/{id}/export").body == "Plate: plate {i}\n{export_text()}"
    }
  })
}

// The upload is saved, and then each fault strikes while it's being fitted.
test "a fit that's interrupted is picked up again" with scenarios {
  set_time_limit(120s)
  with_server(() => {
    ann = sign_up("ann")
    reply = simulate(() => {
      sent = upload(ann, "IL-6")
      wait(1s)
      sent
    })

    if reply.end is :status(202) {
      expect becomes_true(1m, () => ann.get("/runs").text_at("runs.0.status") == "fitted")
    }
  })
}

test "whatever fails, an accepted revision is kept and fitted, and the run is as it was"
    with scenarios {
  set_time_limit(120s)
  with_server(() => {
    ann = sign_up("ann")
    run = finished_run(ann, export_text(), layout_text)
    before = ann.get(run).json_at("results")
    reply = simulate(() => {
      sent = ann.post("{run}/revisions", excluding(["A1"]))
      wait(1s)
      sent
    })

    if reply.end is :status(202) {
      expect becomes_true(1m, () => ann.get("{run}/revisions/2").text_at("status") == "fitted")
    }

    expect revise(ann, run, excluding(["A1"])) == 2
    expect ann.get(run).json_at("results") == before
    expect ann.get("{run}/export").body == export_text()
  })
}
