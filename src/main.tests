// These tests run the real server on a simulated network, disk and clock.
import json
import tasks
import server/access_test { Customer }
import server/request_search
import server/scenarios { anonymous, becomes_true, power_loss, start, wait }
import server/two_worlds
import ./example_plate { bubble_in_d1, example_export, top_standard_missed }
import ./random_plate
import ./revision
import ./sample_plate { export_text, layout_text }
import ./scenes/replies {
  field_of, number_of, path_of, range_in, range_in_row, result_in, revision_in_row, sheet_row,
  verdict,
}
import ./scenes/requests {
  excluding, finished_run, log_in, revise, revised, sign_up, upload, upload_files, wait_for_fits,
}
import ./shown

pub fn with_server(scenario: fn()) { scenarios.run(main, scenario) }

test "the raw export comes back byte for byte, even after a power failure" with scenarios {
  with_server(() => {
    ann = sign_up("ann")
    raw = concat(["Temperature: 25 ", [0xb0], "C\r\n", export_text()])  // This isn't UTF-8.
    id = upload_files(ann, raw, layout_text).text_at("id")

    power_loss()
    start([])
    download = ann.get("/runs/{id}/export")
    expect download.bytes() == raw
    expect download.header("content-disposition").contains("plate 7.txt")
    expect sign_up("bo").get("/runs/{id}/export").status() == 404
  })
}

// This runs many times, each with a different fault inside `simulate`: a crash, a power loss, a
// full disk or a failed sync, at each write and sync in turn.
test "whatever fails, an accepted run is kept and fitted, and a retry doesn't save it twice"
    with scenarios {
  set_time_limit(120s)
  with_server(() => {
    ann = sign_up("ann")
    replies = simulate(() => tasks.map_index(2, i => upload(ann, "plate {i}")))

    // The server is running again now. A call that was cut off has no status, so this matches on
    // how it ended.
    saved = ann.get("/runs")
    for reply in replies {
      if reply.end is :status(202) { expect saved.contains(reply.text_at("id")) }
    }

    expect becomes_true(1m, () => not ann.get("/runs").contains("pending"))

    // A client that got no reply can't tell if its run was saved, so it tries again.
    ids = tasks.map_index(2, i => upload(ann, "plate {i}").text_at("id"))
    expect ann.get("/runs").int_at("runs.size") == 2
    for i, id in ids {
      expect ann.get("/runs/{id}/export").body == "Plate: plate {i}\n{export_text()}"
    }
  })
}

test "a run's results are the same after a power failure" with scenarios {
  with_server(() => {
    ann = sign_up("ann")
    path = finished_run(ann, export_text(), layout_text)
    before = ann.get(path).body
    power_loss()
    start([])
    expect ann.get(path).body == before
  })
}

// The upload is saved, and then each fault strikes while it's being fitted.
test "a fit that's interrupted is picked up again" with scenarios {
  set_time_limit(120s)
  with_server(() => {
    ann = sign_up("ann")
    reply = simulate(() => {
      sent = upload(ann, "IL-6")
      wait(1s)
      sent
    })

    if reply.end is :status(202) {
      expect becomes_true(1m, () => ann.get("/runs").text_at("runs.0.status") == "fitted")
    }
  })
}

test "a revision shows its own choices and outcome, and lists the run's others" with scenarios {
  with_server(() => {
    ann = sign_up("ann")
    run = finished_run(ann, export_text([("B8", "")]), layout_text)
    wait(1m)
    rejected = ann.get(revised(ann, run, excluding(["B1", "a8"], weighting: "1/y^2")))
    wells = `[{"well":"A8","reason":"bubble"},{"well":"B1","reason":"bubble"}]`
    expect rejected.text_at("reason") == "no_blank_reading" and rejected.int_at("revision") == 2
    expect rejected.json_at("exclude") == wells and rejected.text_at("weighting") == "1/y^2"

    first = ann.get(run)
    expect first.body == ann.get("{run}/revisions/1").body
    expect first.text_at("status") == "fitted" and first.int_at("revision") == 1
    expect first.json_at("exclude") == "[]" and first.text_at("weighting") == "none"
    expect ann.get("/runs").text_at("runs.0.status") == "fitted"

    (uploaded_at, later) = (first.json_at("uploaded_at"), first.json_at("revisions.1.created_at"))
    expect later > uploaded_at and rejected.json_at("uploaded_at") == uploaded_at
    expect first.json_at("revisions") == rejected.json_at("revisions")
    expect first.json_at("revisions")
      == [
        `[{"revision":1,"created_at":`,
        uploaded_at,
        `,"status":"fitted","weighting":"none","exclude":[]},{"revision":2,"created_at":`,
        later,
        `,"status":"rejected","weighting":"1/y^2","exclude":`,
        wells,
        "}]",
      ].join("")

    for number in ["0", "3", "21", "-1", "two"] {
      expect ann.get("{run}/revisions/{number}").status() == 404
    }
  })
}

test "revisions that are fitted at once each get their own results" (seeds: [u64; 3])
    with scenarios {
  set_time_limit(120s)
  with_server(() => {
    ann = sign_up("ann")
    made = random_plate.from_seed(seeds[0])
    fields: List<(Text, Text)> = [("max_cv", "{made.max_cv}")]
    run = "/runs/{upload_files(ann, made.export_text(), made.layout_text(), fields).text_at("id")}"
    chosen = seeds.map(seed => made.choices(seed))
    numbers = tasks.map_index(3, i => {
      exclude = chosen[i].exclude.map(each_one => revision.AskedExclusion {
        well: random_plate.well_name(each_one.well),
        reason: each_one.reason,
      })

      revise(ann, run, json.encode(revision.Asked {
        exclude,
        weighting: chosen[i].weighting.label,
      }))
    })

    wait_for_fits(ann, run)
    for i, choices in chosen {
      path = "{run}/revisions/{numbers[i]}"
      if made.report(choices.excluded_wells(), choices.weighting) is some(report) {
        shown.expect_json_shows(ann.get(path).body, report, choices)
        shown.expect_sheet_shows(
          ann.get("{path}/results.csv").body,
          report,
          "",
          numbers[i],
          choices,
        )
        expect ann.get("{path}/curve.svg").body.contains("Revision {numbers[i]},")
      } else {
        expect ann.get("{path}/curve.svg").text_at("error") == "rejected"
        expect ann.get("{path}/results.csv").text_at("error") == "rejected"
      }
    }
  })
}

test "the same choices give the same revision, and any difference gives another" with scenarios {
  with_server(() => {
    ann = sign_up("ann")
    run = finished_run(ann, export_text(), layout_text)
    bodies = [
      excluding(["A1", "B2"]),
      excluding(["b2", "A01"]),
      excluding(["A1", "B2"], "dust"),
      excluding(["A1", "B2"], weighting: "1/y^2"),
      excluding(["A1"]),
      `{"exclude":[],"weighting":"none"}`,
    ]

    expect bodies.map(body => revise(ann, run, body)) == [2, 2, 3, 4, 5, 1]
    expect ann.get("/runs").int_at("runs.0.revision_count") == 5
  })
}

test "a revision with a setting that wouldn't be used is refused" with scenarios {
  with_server(() => {
    ann = sign_up("ann")
    run = finished_run(ann, export_text(), layout_text)
    expect ann.post("{run}/revisions?weighting=1/y%5E2", `{}`).status() == 400
    for body in [
      `{"max_cv":5}`,
      `{"exclude":[{"well":"A1"}]}`,
      `{"exclude":[{"well":"A1","reason":"dry","weighting":"1/y^2"}]}`,
      `{"exclude":[{"well":"A1","well":"A2","reason":"dry"}]}`,
      `{"exclude":[{"well":"A1","reason":"dry"}],"exclude":[]}`,
    ] {
      expect (body, ann.post("{run}/revisions", body).status()) == (body, 400)
    }

    expect ann.get(run).int_at("revisions.size") == 1
  })
}

test "revisions that are asked for at once get one number for each set of choices" with scenarios {
  with_server(() => {
    ann = sign_up("ann")
    run = finished_run(ann, export_text(), layout_text)
    wells = ["A1", "A2", "A1"]
    numbers =
      simulate(only: [], () => tasks.map_index(3, i => revise(ann, run, excluding([wells[i]]))))
    expect numbers[0] == numbers[2] and numbers[..2].sorted() == [2, 3]
    for i, number in numbers {
      expect ann.get("{run}/revisions/{number}").text_at("exclude.0.well") == wells[i]
    }
  })
}

test "whatever fails, an accepted revision is kept and fitted, and the run is as it was"
    with scenarios {
  set_time_limit(120s)
  with_server(() => {
    ann = sign_up("ann")
    run = finished_run(ann, export_text(), layout_text)
    before = ann.get(run).json_at("results")
    reply = simulate(() => {
      sent = ann.post("{run}/revisions", excluding(["A1"]))
      wait(1s)
      sent
    })

    if reply.end is :status(202) {
      expect becomes_true(1m, () => ann.get("{run}/revisions/2").text_at("status") == "fitted")
    }

    expect revise(ann, run, excluding(["A1"])) == 2
    expect ann.get(run).json_at("results") == before
    expect ann.get("{run}/export").body == export_text()
  })
}

test "excluding a bad standard well restores the range, and leaves the run as it was"
    with scenarios {
  with_server(() => {
    ann = sign_up("ann")
    run = finished_run(ann, bubble_in_d1)
    expect range_in(ann.get(run)) == ("250", "1000")
    expect verdict(ann.get(run), :sample("mouse 1")) == ("1999", `["below_lloq"]`)

    path = revised(ann, run, `{"exclude": [{"well": "D1", "reason": "bubble"}]}`)
    second = ann.get(path)
    expect second.int_at("revision") == 2 and range_in(second) == ("15.625", "1000")
    expect verdict(second, :sample("mouse 1")) == ("1822", "[]")
    expect number_of(second, :well("D1"), "density") == "0.39"
      and number_of(second, :well("D1"), "response") == "0.342"
    expect field_of(second, :well("D1"), "exclusion_reason") == `"bubble"`
    expect verdict(second, :well("D1")) == ("", `["excluded"]`)
    expect verdict(second, :well("D2")) == ("124.2", "[]")
    expect verdict(second, :standard(125.0)) == ("124.2", `["excluded"]`)
    expect number_of(second, :standard(125.0), "cv_percent") == ""
    expect revision_in_row(sheet_row(ann, path, "D1")) == ("2", "none", "bubble")

    expect range_in(ann.get(run)) == ("250", "1000") and ann.get(run).int_at("revision") == 1
    row = sheet_row(ann, run, "D1")
    expect range_in_row(row) == ("250", "1000") and revision_in_row(row) == ("1", "none", "")
  })
}

test "a repeat gets its number, and revisions are the same after a restart" with scenarios {
  with_server(() => {
    ann = sign_up("ann")
    run = finished_run(ann, bubble_in_d1)
    expect [excluding(["D1"]), excluding(["D1"]), `{}`].map(body => revise(ann, run, body))
      == [2, 2, 1]

    third = ann.get(revised(ann, run, excluding(["D1"], weighting: "1/y^2")))
    expect third.int_at("revision") == 3
    expect verdict(third, :sample("mouse 1")).0 == "1826"
    expect result_in(third, "curve.b") == "1.083" and result_in(third, "curve.c") == "426.3"

    before = [1, 2, 3].map(n => ann.get("{run}/revisions/{n}").body)
    power_loss()
    start([])
    expect [1, 2, 3].map(n => ann.get("{run}/revisions/{n}").body) == before
    expect ann.get("/runs").int_at("runs.size") == 1
    expect ann.get("/runs").int_at("runs.0.revision_count") == 3
    expect ann.get("{run}/revisions/4").status() == 404
  })
}

test "excluding a sample's well leaves the curve alone, and the next revision doesn't inherit it"
    with scenarios {
  with_server(() => {
    ann = sign_up("ann")
    run = finished_run(ann)
    first = ann.get(run)
    expect verdict(first, :sample("mouse 3")) == ("1187", `["high_cv"]`)

    second = ann.get(revised(ann, run, excluding(["E4"])))
    expect second.json_at("results.curve") == first.json_at("results.curve")
    expect verdict(second, :well("E3")) == ("888", "[]")
    expect verdict(second, :sample("mouse 3")) == ("888", `["excluded"]`)
    expect number_of(second, :sample("mouse 3"), "cv_percent") == ""

    third = ann.get(revised(ann, run, excluding(["H2"])))
    expect result_in(first, "blank_mean") == "0.048" and result_in(third, "blank_mean") == "0.047"
    expect verdict(third, :sample("mouse 3")) == ("1187", `["high_cv"]`)
  })
}

test "the range reaches across an excluded standard, but not two neighboring ones" with scenarios {
  with_server(() => {
    ann = sign_up("ann")
    run = finished_run(ann)
    one = ann.get(revised(ann, run, excluding(["D1", "D2"])))
    expect one.int_at("results.levels.size") == 6 and range_in(one) == ("15.625", "1000")
    expect one.json_at(path_of(one, :standard(125.0)))
      == `{"role":"standard","nominal":125,"wells":["D1","D2"],"flags":["excluded"]}`

    apart = ann.get(revised(ann, run, excluding(["B1", "B2", "D1", "D2"])))
    expect range_in(apart) == ("15.625", "1000")

    neighbors = ann.get(revised(ann, run, excluding(["C1", "C2", "D1", "D2"])))
    expect range_in(neighbors) == ("15.625", "62.5")
    expect verdict(neighbors, :sample("mouse 1")) == ("1807", `["above_uloq"]`)
  })
}

test "a rejected run can be revised into a fitted one" with scenarios {
  with_server(() => {
    ann = sign_up("ann")
    run = finished_run(ann, top_standard_missed)
    expect ann.get(run).text_at("reason") == "not_monotone"

    path = revised(ann, run, excluding(["A1", "A2"]))
    second = ann.get(path)
    expect second.text_at("status") == "fitted" and range_in(second) == ("15.625", "500")
    expect verdict(second, :sample("QC high")) == ("719.9", `["above_uloq"]`)
    expect ann.get("{run}/results.csv").status() == 409
    expect ann.get("{path}/results.csv").status() == 200
  })
}

test "weighting alone gives another curve" with scenarios {
  with_server(() => {
    ann = sign_up("ann")
    run = finished_run(ann)
    weighted = ann.get(revised(ann, run, `{"weighting": "1/y^2"}`))
    expect result_in(weighted, "curve.a", 2) == "-0.0038"
      and result_in(weighted, "curve.b", 5) == "1.0865"
    expect result_in(weighted, "curve.c") == "420.6" and result_in(weighted, "curve.d") == "3.215"
    expect result_in(weighted, "curve.sum_of_squares") == "0.002238"
    expect verdict(weighted, :sample("QC low")).0 == "48.72"
    expect verdict(ann.get(run), :sample("QC low")).0 == "49.16"
  })
}

test "a bad revision is refused with the reason, and uses up no number" with scenarios {
  with_server(() => {
    ann = sign_up("ann")
    run = finished_run(ann)
    refusals: List<(Text, Text)> = [
      (excluding(["H1", "H2"]), "leave no blank"),
      (excluding(["A1", "A2", "B1", "B2", "C1", "C2"]), "leave 4 distinct standard concentrations"),
      (excluding(["A5"]), "well A5 is empty"),
      (excluding(["I1"]), "from A1 to H12"),
      (excluding(["D1", "D1"]), "well D1 is listed more than once"),
      (excluding(["D1"], "   "), "well D1 needs a reason"),
      (excluding(["D1"], "x".repeat(201)), "over 200 characters"),
      (`{"weighting": "1/x"}`, "must be none or 1/y^2"),
      (`{"excluded": [{"well": "D1", "reason": "bubble"}]}`, "excluded"),
    ]

    for (body, why) in refusals {
      reply = ann.post("{run}/revisions", body)
      expect (body, reply.status(), reply.contains(why)) == (body, 400, true)
    }

    expect revise(ann, run, excluding(["D1"])) == 2
  })
}

test "a run has at most 20 revisions, which only its owner sees, until it's deleted"
    with scenarios {
  with_server(() => {
    (ann, bo) = (sign_up("ann"), sign_up("bo"))
    run = finished_run(ann)
    var paths = List<Text>()
    for n in 1..=20 {
      if n > 1 { _ = revised(ann, run, excluding(["D1"], "reason {n}")) }
      for part in ["", "/curve.svg", "/results.csv"] { paths.push("{run}/revisions/{n}{part}") }
    }

    expect bo.post("{run}/revisions", `{}`).status() == 404
    expect paths.all(path => ann.get(path).status() == 200 and bo.get(path).status() == 404)

    expect ann.post("{run}/revisions", excluding(["D2"])).status() == 409
    expect revise(ann, run, excluding(["D1"], "reason 2")) == 2

    expect ann.delete(run).status() == 204
    expect paths.all(path => ann.get(path).status() == 404)
  })
}

// This finds each route by itself, so it covers those that are added later.
test "every route for one run, or that deletes, refuses any query and does nothing" with scenarios {
  with_server(() => {
    (ann, bo) = (sign_up("ann"), sign_up("bo"))
    run = finished_run(ann)
    before = ann.get(revised(ann, run, excluding(["E4"]))).body
    routes = scenarios.served_routes()
      .filter(((method, pattern)) => method == "DELETE" or pattern.starts_with("/runs/"))
    expect routes.size >= 10

    for (method, pattern) in routes {
      body = if method == "POST" { excluding(["D1"]) } else { "" }
      for query in ["revision=2", "limit=1", "2", "revision=", "&"] {
        target = "{pattern.replace(":n", "2")}?{query}"
        (real, absent) = (target.replace("/runs/:id", run), target.replace(":id", "nothing"))
        expect (method, target, ann.call(method, real, body).status()) == (method, target, 400)
        expect bo.call(method, real, body).body == bo.call(method, absent, body).body
      }
    }

    expect ann.get("{run}/revisions/2").body == before
    expect ann.get("{run}/export").body == example_export
  })
}

// Creates one customer, which here is a single scientist. The next three tests find each route by
// themselves, but can't make up an upload.
fn set_up_customer(name: Str) -> Customer {
  (owner, spare) = (sign_up(name), log_in(name))
  plan = layout_text.replace("serum", "{name}'s serum")
  fields: List<(Text, Text)> = [("name", "{name}'s plate")]
  expect upload_files(owner, "Operator: {name}\n{export_text()}", plan, fields).status() == 202
  run = "/runs/{owner.get("/runs").text_at("runs.0.id")}"
  _ = revised(owner, run, excluding(["A1"], "{name}'s bubble"))
  Customer { people: [owner], leavers: [(spare, spare.new_request("POST", "/logout", ""))] }
}

// This fails if one customer can see or change another's data.
test "each route keeps customers apart" with scenarios {
  set_time_limit(5m)
  access_test.run(with_server, set_up_customer)
}

// This sends thousands of generated requests, and fails if one breaks a rule in state.stet, causes
// a panic or gets a 500.
test "no sequence of requests breaks a rule" (seed: request_search.Seed) with scenarios {
  set_time_limit(120s)
  request_search.run(with_server, seed, set_up_customer)
}

// This runs in two worlds, and Ann uploads her plate in only one. Then Bo and a guest try every
// route, and the test fails if they're sent anything different.
test "nobody else can tell that Ann has a run" with scenarios {
  set_time_limit(120s)
  two_worlds.run(with_server, worlds => {
    (ann, bo) = (set_up_customer("ann").people[0], set_up_customer("bo").people[0])
    _ = worlds.secretly(owner: ann, outsiders: [bo, anonymous()], () => upload(ann, "IL-6"))
  })
}
