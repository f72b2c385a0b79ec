// These tests run the real server on a simulated network, disk and clock.
import codec
import json
import sha256
import tasks
import server/access_test { Customer }
import server/request_search
import server/scenarios { Reply, TestClient, anonymous, becomes_true, power_loss, start, wait }
import server/two_worlds
import ./calibration { LabLimits }
import ./example_plate {
  bubble_in_d1, example_export, example_layout, top_standard_missed, with_standards,
}
import ./random_plate
import ./revision
import ./sample_plate { density, export_text, layout_text }
import ./scenes/replies {
  field_of, lab_limits_in, number_of, path_of, range_in, range_in_row, result_in, revision_in_row,
  sheet_row, verdict,
}
import ./scenes/requests {
  excluding, finished_run, limits, log_in, revise, revised, sign_up, upload, upload_files,
  wait_for_fits,
}
import ./shown

pub fn with_server(scenario: fn()) { scenarios.run(main, scenario) }

test "the raw export comes back byte for byte, even after a power failure" with scenarios {
  with_server(() => {
    ann = sign_up("ann")
    raw = concat(["Temperature: 25 ", [0xb0], "C\r\n", export_text()])  // This isn't UTF-8.
    id = upload_files(ann, raw, layout_text).text_at("id")

    power_loss()
    start([])
    download = ann.get("/runs/{id}/export")
    expect download.bytes() == raw
    expect download.header("content-disposition").contains("plate 7.txt")
    expect sign_up("bo").get("/runs/{id}/export").status() == 404
  })
}

// This runs many times, each with a different fault inside `simulate`: a crash, a power loss, a
// full disk or a failed sync, at each write and sync in turn.
test "whatever fails, an accepted run is kept and fitted, and a retry doesn't save it twice"
    with scenarios {
  set_time_limit(120s)
  with_server(() => {
    ann = sign_up("ann")
    replies = simulate(() => tasks.map_index(2, i => upload(ann, "plate {i}")))

    // The server is running again now. A call that was cut off has no status, so this matches on
    // how it ended.
    saved = ann.get("/runs")
    for reply in replies {
      if reply.end is :status(202) { expect saved.contains(reply.text_at("id")) }
    }

    expect becomes_true(1m, () => not ann.get("/runs").contains("pending"))

    // A client that got no reply can't tell if its run was saved, so it tries again.
    ids = tasks.map_index(2, i => upload(ann, "plate {i}").text_at("id"))
    expect ann.get("/runs").int_at("runs.size") == 2
    for i, id in ids {
      expect ann.get("/runs/{id}/export").body == "Plate: plate {i}\n{export_text()}"
    }
  })
}

test "several scientists' uploads are all fitted, without waiting for a sweep" with scenarios {
  with_server(() => {
    people = [sign_up("ann"), sign_up("bo")]
    _ = simulate(
      only: [],
      () => tasks.map_index(4, i => upload(people[i % 2], "plate {i}").status()),
    )
    for person in people {
      wait_for_fits(person)
      listed = person.get("/runs")
      expect listed.text_at("runs.0.status") == "fitted"
        and listed.text_at("runs.1.status") == "fitted"
    }
  })
}

fn is_about(number: Str, wanted: F64) -> Bool {
  number.to_float() is some(value) and (value / wanted).is_near(1.0, 1e-4)
}

test "a fitted run shows its curve, its limits and each well's result" with scenarios {
  with_server(() => {
    ann = sign_up("ann")
    changes: List<(Text, Text)> = [("A11", density(0.5)), ("A12", "2.5")]
    run = ann.get(finished_run(ann, export_text(changes), layout_text, [("unit", "pg/mL")]))
    expect run.text_at("status") == "fitted" and run.text_at("unit") == "pg/mL"
    expect run.text_at("name") == "plate 7.txt" and run.json_at("max_cv") == "20"
    expect run.text_at("export_sha256") == codec.hex(sha256.sha256(export_text(changes)))
    expect is_about(run.json_at("results.curve.b"), 1.0)
      and is_about(run.json_at("results.curve.c"), 20.0)
    expect is_about(run.json_at("results.curve.d"), 2.0)
      and is_about(run.json_at("results.blank_mean"), 0.05)
    expect run.json_at("results.lloq") == "1" and run.json_at("results.uloq") == "64"

    serum = path_of(run, :well("A10"))
    expect run.text_at("{serum}.well") == "A10" and run.text_at("{serum}.sample") == "serum"
    expect is_about(run.json_at("{serum}.measured"), 30.0)
      and is_about(run.json_at("{serum}.concentration"), 300.0)
    expect run.json_at("{serum}.flags") == "[]"
    expect field_of(run, :well("A11"), "flags") == `["below_lloq"]`
    expect field_of(run, :well("A12"), "flags") == `["beyond_infinite_asymptote"]`
    expect not run.json_at(path_of(run, :well("A12"))).contains("concentration")

    expect field_of(run, :diluted("serum", 10.0), "wells") == `["A10","B10","C10"]`
    expect is_about(field_of(run, :diluted("serum", 10.0), "concentration"), 300.0)
    expect field_of(run, :diluted("serum", 100.0), "flags") == `["below_lloq"]`
  })
}

test "groups are listed in the order of their first wells" with scenarios {
  with_server(() => {
    ann = sign_up("ann")
    run = ann.get(finished_run(ann))
    firsts = List.filled_by(
      run.int_at("results.groups.size"),
      i => run.text_at("results.groups.{i}.wells.0"),
    )
    expect firsts.join(" ") == "A1 A3 B1 B3 C1 C3 D1 D3 E1 E3 F1 F3 G1 G3 H3"
  })
}

test "plates that are uploaded at once each get their own results" (seeds: [u64; 3])
    with scenarios {
  set_time_limit(120s)
  with_server(() => {
    people = [sign_up("ann"), sign_up("bo")]
    plates = seeds.map(seed => random_plate.from_seed(seed))
    labs = [LabLimits {}, plates[1].lab_limits(seeds[1]), plates[2].lab_limits(seeds[2])]
    ids = tasks.map_index(3, i => {
      var fields: List<(Text, Text)> = [("unit", "unit {i}"), ("max_cv", "{plates[i].max_cv}")]
      if labs[i].lloq is some(lloq) { fields.push(("lab_lloq", "{lloq}")) }
      if labs[i].uloq is some(uloq) { fields.push(("lab_uloq", "{uloq}")) }
      upload_files(people[i % 2], plates[i].export_text(), plates[i].layout_text(), fields)
        .text_at("id")
    })

    for i, id in ids {
      owner = people[i % 2]
      wait_for_fits(owner)
      run = owner.get("/runs/{id}")
      if plates[i].report(lab: labs[i]) is some(report) {
        shown.expect_json_shows(run.body, report)
        shown.expect_sheet_shows(owner.get("/runs/{id}/results.csv").body, report, "unit {i}")
        expect owner.get("/runs/{id}/curve.svg").status() == 200
      } else {
        expect run.text_at("status") == "rejected"
      }
    }
  })
}

test "the curve is served as a picture" with scenarios {
  with_server(() => {
    ann = sign_up("ann")
    picture =
      ann.get("{finished_run(ann, export_text(), layout_text, [("name", "IL-6 plate")])}/curve.svg")
    expect picture.header("content-type").starts_with("image/svg+xml")
    expect picture.body.starts_with("<svg") and picture.body.contains("IL-6 plate")
  })
}

test "the results sheet is a CSV download" with scenarios {
  with_server(() => {
    ann = sign_up("ann")
    download =
      ann.get("{finished_run(ann, export_text(), layout_text, [("unit", "pg/mL")])}/results.csv")
    expect download.header("content-type") == "text/csv; charset=utf-8"
    expect download.header("content-disposition").starts_with("attachment")
    expect download.body.lines()[0].ends_with(",lloq,uloq,revision,weighting,exclusion_reason")
    expect download.body.contains("A10,unknown,serum,,10,1.25,1.2,,30,300,pg/mL,,300,0,,1,64")
  })
}

test "a run's own max_cv decides which replicates are flagged" with scenarios {
  with_server(() => {
    ann = sign_up("ann")
    changes: List<(Text, Text)> = [("A10", density(27.0)), ("C10", density(33.0))]
    usual = ann.get(finished_run(ann, export_text(changes), layout_text))
    strict = ann.get(finished_run(ann, export_text(changes), layout_text, [("max_cv", "9.5")]))
    expect field_of(usual, :diluted("serum", 10.0), "flags") == "[]"
    expect field_of(strict, :diluted("serum", 10.0), "flags") == `["high_cv"]`
  })
}

fn flat_standards() -> List<(Text, Text)> {
  List.filled_by(14, i => ("{if i < 7 { "A" } else { "B" }}{i % 7 + 1}", "0.5"))
}

test "a rejected run says why and has no results, but keeps its raw export" with scenarios {
  with_server(() => {
    ann = sign_up("ann")
    path = finished_run(ann, export_text(flat_standards()), layout_text)
    run = ann.get(path)
    expect run.text_at("status") == "rejected" and run.text_at("reason") == "not_monotone"
    expect not run.body.contains("results")
    expect ann.get("{path}/curve.svg").text_at("error") == "rejected"
    expect ann.get("{path}/results.csv").text_at("error") == "rejected"
    expect ann.get("{path}/export").body == export_text(flat_standards())
  })
}

test "a run's results are the same after a power failure" with scenarios {
  with_server(() => {
    ann = sign_up("ann")
    path = finished_run(ann, export_text(), layout_text)
    before = ann.get(path).body
    power_loss()
    start([])
    expect ann.get(path).body == before
  })
}

// The upload is saved, and then each fault strikes while it's being fitted.
test "a fit that's interrupted is picked up again" with scenarios {
  set_time_limit(120s)
  with_server(() => {
    ann = sign_up("ann")
    reply = simulate(() => {
      sent = upload(ann, "IL-6")
      wait(1s)
      sent
    })

    if reply.end is :status(202) {
      expect becomes_true(1m, () => ann.get("/runs").text_at("runs.0.status") == "fitted")
    }
  })
}

test "a revision shows its own choices and outcome, and lists the run's others" with scenarios {
  with_server(() => {
    ann = sign_up("ann")
    run = finished_run(ann, export_text([("B8", "")]), layout_text)
    wait(1m)
    rejected = ann.get(revised(ann, run, excluding(["B1", "a8"], weighting: "1/y^2")))
    wells = `[{"well":"A8","reason":"bubble"},{"well":"B1","reason":"bubble"}]`
    expect rejected.text_at("reason") == "no_blank_reading" and rejected.int_at("revision") == 2
    expect rejected.json_at("exclude") == wells and rejected.text_at("weighting") == "1/y^2"

    first = ann.get(run)
    expect first.body == ann.get("{run}/revisions/1").body
    expect first.text_at("status") == "fitted" and first.int_at("revision") == 1
    expect first.json_at("exclude") == "[]" and first.text_at("weighting") == "none"
    expect ann.get("/runs").text_at("runs.0.status") == "fitted"

    (uploaded_at, later) = (first.json_at("uploaded_at"), first.json_at("revisions.1.created_at"))
    expect later > uploaded_at and rejected.json_at("uploaded_at") == uploaded_at
    expect first.json_at("revisions") == rejected.json_at("revisions")
    expect first.json_at("revisions")
      == [
        `[{"revision":1,"created_at":`,
        uploaded_at,
        `,"status":"fitted","weighting":"none","exclude":[]},{"revision":2,"created_at":`,
        later,
        `,"status":"rejected","weighting":"1/y^2","exclude":`,
        wells,
        "}]",
      ].join("")

    for number in ["0", "3", "21", "-1", "two"] {
      expect ann.get("{run}/revisions/{number}").status() == 404
    }
  })
}

test "revisions that are fitted at once each get their own results" (seeds: [u64; 3])
    with scenarios {
  set_time_limit(120s)
  with_server(() => {
    ann = sign_up("ann")
    made = random_plate.from_seed(seeds[0])
    fields: List<(Text, Text)> = [("max_cv", "{made.max_cv}")]
    run = "/runs/{upload_files(ann, made.export_text(), made.layout_text(), fields).text_at("id")}"
    chosen = seeds.map(seed => made.choices(seed))
    numbers = tasks.map_index(3, i => {
      exclude = chosen[i].exclude.map(each_one => revision.AskedExclusion {
        well: random_plate.well_name(each_one.well),
        reason: each_one.reason,
      })

      revise(ann, run, json.encode(revision.Asked {
        exclude,
        weighting: chosen[i].weighting.label,
      }))
    })

    wait_for_fits(ann, run)
    for i, choices in chosen {
      path = "{run}/revisions/{numbers[i]}"
      if made.report(choices.excluded_wells(), choices.weighting) is some(report) {
        shown.expect_json_shows(ann.get(path).body, report, choices)
        shown.expect_sheet_shows(
          ann.get("{path}/results.csv").body,
          report,
          "",
          numbers[i],
          choices,
        )
        expect ann.get("{path}/curve.svg").body.contains("Revision {numbers[i]},")
      } else {
        expect ann.get("{path}/curve.svg").text_at("error") == "rejected"
        expect ann.get("{path}/results.csv").text_at("error") == "rejected"
      }
    }
  })
}

test "the same choices give the same revision, and any difference gives another" with scenarios {
  with_server(() => {
    ann = sign_up("ann")
    run = finished_run(ann, export_text(), layout_text)
    bodies = [
      excluding(["A1", "B2"]),
      excluding(["b2", "A01"]),
      excluding(["A1", "B2"], "dust"),
      excluding(["A1", "B2"], weighting: "1/y^2"),
      excluding(["A1"]),
      `{"exclude":[],"weighting":"none"}`,
    ]

    expect bodies.map(body => revise(ann, run, body)) == [2, 2, 3, 4, 5, 1]
    expect ann.get("/runs").int_at("runs.0.revision_count") == 5
  })
}

test "a revision with a setting that wouldn't be used is refused" with scenarios {
  with_server(() => {
    ann = sign_up("ann")
    run = finished_run(ann, export_text(), layout_text)
    expect ann.post("{run}/revisions?weighting=1/y%5E2", `{}`).status() == 400
    for body in [
      `{"max_cv":5}`,
      `{"exclude":[{"well":"A1"}]}`,
      `{"exclude":[{"well":"A1","reason":"dry","weighting":"1/y^2"}]}`,
      `{"exclude":[{"well":"A1","well":"A2","reason":"dry"}]}`,
      `{"exclude":[{"well":"A1","reason":"dry"}],"exclude":[]}`,
    ] {
      expect (body, ann.post("{run}/revisions", body).status()) == (body, 400)
    }

    expect ann.get(run).int_at("revisions.size") == 1
  })
}

test "revisions that are asked for at once get one number for each set of choices" with scenarios {
  with_server(() => {
    ann = sign_up("ann")
    run = finished_run(ann, export_text(), layout_text)
    wells = ["A1", "A2", "A1"]
    numbers =
      simulate(only: [], () => tasks.map_index(3, i => revise(ann, run, excluding([wells[i]]))))
    expect numbers[0] == numbers[2] and numbers[..2].sorted() == [2, 3]
    for i, number in numbers {
      expect ann.get("{run}/revisions/{number}").text_at("exclude.0.well") == wells[i]
    }
  })
}

test "whatever fails, an accepted revision is kept and fitted, and the run is as it was"
    with scenarios {
  set_time_limit(120s)
  with_server(() => {
    ann = sign_up("ann")
    run = finished_run(ann, export_text(), layout_text)
    before = ann.get(run).json_at("results")
    reply = simulate(() => {
      sent = ann.post("{run}/revisions", excluding(["A1"]))
      wait(1s)
      sent
    })

    if reply.end is :status(202) {
      expect becomes_true(1m, () => ann.get("{run}/revisions/2").text_at("status") == "fitted")
    }

    expect revise(ann, run, excluding(["A1"])) == 2
    expect ann.get(run).json_at("results") == before
    expect ann.get("{run}/export").body == export_text()
  })
}

test "excluding a bad standard well restores the range, and leaves the run as it was"
    with scenarios {
  with_server(() => {
    ann = sign_up("ann")
    run = finished_run(ann, bubble_in_d1)
    expect range_in(ann.get(run)) == ("250", "1000")
    expect verdict(ann.get(run), :sample("mouse 1")) == ("1999", `["below_lloq"]`)

    path = revised(ann, run, `{"exclude": [{"well": "D1", "reason": "bubble"}]}`)
    second = ann.get(path)
    expect second.int_at("revision") == 2 and range_in(second) == ("15.625", "1000")
    expect verdict(second, :sample("mouse 1")) == ("1822", "[]")
    expect number_of(second, :well("D1"), "density") == "0.39"
      and number_of(second, :well("D1"), "response") == "0.342"
    expect field_of(second, :well("D1"), "exclusion_reason") == `"bubble"`
    expect verdict(second, :well("D1")) == ("", `["excluded"]`)
    expect verdict(second, :well("D2")) == ("124.2", "[]")
    expect verdict(second, :standard(125.0)) == ("124.2", `["excluded"]`)
    expect number_of(second, :standard(125.0), "cv_percent") == ""
    expect revision_in_row(sheet_row(ann, path, "D1")) == ("2", "none", "bubble")

    expect range_in(ann.get(run)) == ("250", "1000") and ann.get(run).int_at("revision") == 1
    row = sheet_row(ann, run, "D1")
    expect range_in_row(row) == ("250", "1000") and revision_in_row(row) == ("1", "none", "")
  })
}

test "a repeat gets its number, and revisions are the same after a restart" with scenarios {
  with_server(() => {
    ann = sign_up("ann")
    run = finished_run(ann, bubble_in_d1)
    expect [excluding(["D1"]), excluding(["D1"]), `{}`].map(body => revise(ann, run, body))
      == [2, 2, 1]

    third = ann.get(revised(ann, run, excluding(["D1"], weighting: "1/y^2")))
    expect third.int_at("revision") == 3
    expect verdict(third, :sample("mouse 1")).0 == "1826"
    expect result_in(third, "curve.b") == "1.083" and result_in(third, "curve.c") == "426.3"

    before = [1, 2, 3].map(n => ann.get("{run}/revisions/{n}").body)
    power_loss()
    start([])
    expect [1, 2, 3].map(n => ann.get("{run}/revisions/{n}").body) == before
    expect ann.get("/runs").int_at("runs.size") == 1
    expect ann.get("/runs").int_at("runs.0.revision_count") == 3
    expect ann.get("{run}/revisions/4").status() == 404
  })
}

test "excluding a sample's well leaves the curve alone, and the next revision doesn't inherit it"
    with scenarios {
  with_server(() => {
    ann = sign_up("ann")
    run = finished_run(ann)
    first = ann.get(run)
    expect verdict(first, :sample("mouse 3")) == ("1187", `["high_cv"]`)

    second = ann.get(revised(ann, run, excluding(["E4"])))
    expect second.json_at("results.curve") == first.json_at("results.curve")
    expect verdict(second, :well("E3")) == ("888", "[]")
    expect verdict(second, :sample("mouse 3")) == ("888", `["excluded"]`)
    expect number_of(second, :sample("mouse 3"), "cv_percent") == ""

    third = ann.get(revised(ann, run, excluding(["H2"])))
    expect result_in(first, "blank_mean") == "0.048" and result_in(third, "blank_mean") == "0.047"
    expect verdict(third, :sample("mouse 3")) == ("1187", `["high_cv"]`)
  })
}

test "the range reaches across an excluded standard, but not two neighboring ones" with scenarios {
  with_server(() => {
    ann = sign_up("ann")
    run = finished_run(ann)
    one = ann.get(revised(ann, run, excluding(["D1", "D2"])))
    expect one.int_at("results.levels.size") == 6 and range_in(one) == ("15.625", "1000")
    expect one.json_at(path_of(one, :standard(125.0)))
      == `{"role":"standard","nominal":125,"wells":["D1","D2"],"flags":["excluded"]}`

    apart = ann.get(revised(ann, run, excluding(["B1", "B2", "D1", "D2"])))
    expect range_in(apart) == ("15.625", "1000")

    neighbors = ann.get(revised(ann, run, excluding(["C1", "C2", "D1", "D2"])))
    expect range_in(neighbors) == ("15.625", "62.5")
    expect verdict(neighbors, :sample("mouse 1")) == ("1807", `["above_uloq"]`)
  })
}

test "a rejected run can be revised into a fitted one" with scenarios {
  with_server(() => {
    ann = sign_up("ann")
    run = finished_run(ann, top_standard_missed)
    expect ann.get(run).text_at("reason") == "not_monotone"

    path = revised(ann, run, excluding(["A1", "A2"]))
    second = ann.get(path)
    expect second.text_at("status") == "fitted" and range_in(second) == ("15.625", "500")
    expect verdict(second, :sample("QC high")) == ("719.9", `["above_uloq"]`)
    expect ann.get("{run}/results.csv").status() == 409
    expect ann.get("{path}/results.csv").status() == 200
  })
}

test "weighting alone gives another curve" with scenarios {
  with_server(() => {
    ann = sign_up("ann")
    run = finished_run(ann)
    weighted = ann.get(revised(ann, run, `{"weighting": "1/y^2"}`))
    expect result_in(weighted, "curve.a", 2) == "-0.0038"
      and result_in(weighted, "curve.b", 5) == "1.0865"
    expect result_in(weighted, "curve.c") == "420.6" and result_in(weighted, "curve.d") == "3.215"
    expect result_in(weighted, "curve.sum_of_squares") == "0.002238"
    expect verdict(weighted, :sample("QC low")).0 == "48.72"
    expect verdict(ann.get(run), :sample("QC low")).0 == "49.16"
  })
}

test "a bad revision is refused with the reason, and uses up no number" with scenarios {
  with_server(() => {
    ann = sign_up("ann")
    run = finished_run(ann)
    refusals: List<(Text, Text)> = [
      (excluding(["H1", "H2"]), "leave no blank"),
      (excluding(["A1", "A2", "B1", "B2", "C1", "C2"]), "leave 4 distinct standard concentrations"),
      (excluding(["A5"]), "well A5 is empty"),
      (excluding(["I1"]), "from A1 to H12"),
      (excluding(["D1", "D1"]), "well D1 is listed more than once"),
      (excluding(["D1"], "   "), "well D1 needs a reason"),
      (excluding(["D1"], "x".repeat(201)), "over 200 characters"),
      (`{"weighting": "1/x"}`, "must be none or 1/y^2"),
      (`{"excluded": [{"well": "D1", "reason": "bubble"}]}`, "excluded"),
    ]

    for (body, why) in refusals {
      reply = ann.post("{run}/revisions", body)
      expect (body, reply.status(), reply.contains(why)) == (body, 400, true)
    }

    expect revise(ann, run, excluding(["D1"])) == 2
  })
}

test "a run has at most 20 revisions, which only its owner sees, until it's deleted"
    with scenarios {
  with_server(() => {
    (ann, bo) = (sign_up("ann"), sign_up("bo"))
    run = finished_run(ann)
    var paths = List<Text>()
    for n in 1..=20 {
      if n > 1 { _ = revised(ann, run, excluding(["D1"], "reason {n}")) }
      for part in ["", "/curve.svg", "/results.csv"] { paths.push("{run}/revisions/{n}{part}") }
    }

    expect bo.post("{run}/revisions", `{}`).status() == 404
    expect paths.all(path => ann.get(path).status() == 200 and bo.get(path).status() == 404)

    expect ann.post("{run}/revisions", excluding(["D2"])).status() == 409
    expect revise(ann, run, excluding(["D1"], "reason 2")) == 2

    expect ann.delete(run).status() == 204
    expect paths.all(path => ann.get(path).status() == 404)
  })
}

test "a run is reported against its lab's limits" with scenarios {
  with_server(() => {
    ann = sign_up("ann")
    path = finished_run(ann, fields: limits("50", "500"))
    run = ann.get(path)
    expect lab_limits_in(run) == ("50", "500") and range_in(run) == ("50", "500")
    row = sheet_row(ann, path, "A1")
    expect range_in_row(row) == ("50", "500") and revision_in_row(row) == ("1", "none", "")
    expect ann.get("{path}/curve.svg").body.contains("quantifiable from 50 to 500")

    expect verdict(run, :sample("QC low")) == ("49.16", `["below_lloq"]`)
    expect verdict(run, :sample("QC high")) == ("731.8", `["above_uloq"]`)
    expect verdict(run, :sample("mouse 1")) == ("1816", "[]")
    expect number_of(run, :sample("mouse 1"), "measured") == "181.6"
    expect verdict(run, :diluted("mouse 5", 100.0)) == ("65040", `["above_uloq"]`)
    expect verdict(run, :well("B1")) == ("506.4", `["above_uloq"]`)
    expect verdict(run, :well("B2")) == ("497", "[]")
    expect run.int_at("results.levels.size") == 7 and result_in(run, "curve.c") == "399.4"
    expect run.json_at("results.curve") == ann.get(finished_run(ann)).json_at("results.curve")
  })
}

test "where a lab gives one limit, the other is the plate's own" with scenarios {
  with_server(() => {
    ann = sign_up("ann")
    lower = ann.get(finished_run(ann, fields: limits("100", none)))
    expect range_in(lower) == ("100", "1000") and not lower.body.contains("lab_uloq")
    expect verdict(lower, :well("E3")) == ("888", `["below_lloq","high_cv"]`)
    expect verdict(lower, :well("E4")).1 == `["high_cv"]`
    expect verdict(lower, :sample("mouse 3")) == ("1187", `["below_lloq","high_cv"]`)
    expect verdict(lower, :sample("QC high")).1 == "[]"

    upper = ann.get(finished_run(ann, fields: limits(none, "200")))
    expect range_in(upper) == ("15.625", "200") and not upper.body.contains("lab_lloq")
    expect verdict(upper, :sample("QC low")).1 == "[]"
    expect verdict(upper, :sample("mouse 1")).1 == "[]"
    expect verdict(upper, :well("C1")) == ("256.2", `["above_uloq"]`)
  })
}

test "a lab's limits hold for every revision, and after a restart" with scenarios {
  with_server(() => {
    ann = sign_up("ann")
    run = finished_run(ann, fields: limits("50", "500"))
    path = revised(ann, run, excluding(["E4"], weighting: "1/y^2"))
    second = ann.get(path)
    expect second.int_at("revision") == 2
    expect lab_limits_in(second) == ("50", "500") and range_in(second) == ("50", "500")
    expect verdict(second, :sample("QC low")) == ("48.72", `["below_lloq"]`)
    expect verdict(second, :sample("mouse 3")) == ("882.8", `["excluded"]`)
    expect ann.post("{run}/revisions", `{"lab_lloq": 20}`).status() == 400

    before = [ann.get(run).body, second.body]
    power_loss()
    start([])
    expect [ann.get(run).body, ann.get(path).body] == before
    expect finished_run(ann, fields: limits("50", "500")) == run
    expect finished_run(ann, fields: limits(" 50.0 ", "5e2")) == run

    other = finished_run(ann)
    plain = ann.get(other)
    expect other != run
      and not plain.body.contains("lab_")
      and range_in(plain) == ("15.625", "1000")
    expect verdict(plain, :sample("QC low")).1 == "[]"
    expect verdict(plain, :sample("QC high")).1 == "[]"
  })
}

test "a bad limit is refused by name, and makes no run" with scenarios {
  with_server(() => {
    ann = sign_up("ann")
    var refusals: List<(List<(Text, Text)>, Text)> = [
      (limits("500", "50"), "lab_lloq"),
      (limits("50", "50"), "lab_lloq"),
      (limits("50", none) + limits("60", none), "lab_lloq"),
    ]

    for text in ["abc", "0", "-5", "", "1e19", "500 pg/mL", "1e-19", "nan", "inf"] {
      refusals.push((limits(text, none), "lab_lloq"))
      refusals.push((limits(none, text), "lab_uloq"))
    }

    for (fields, field) in refusals {
      reply = upload_files(ann, example_export, example_layout, fields)
      expect (fields, reply.status(), reply.text_at("field")) == (fields, 400, field)
    }

    expect ann.get("/runs").int_at("runs.size") == 0
    expect upload_files(ann, example_export, example_layout, limits("1e-18", "1e18")).status()
      == 202
  })
}

test "a limit that may be in thousands is refused, as it would be in the layout" with scenarios {
  with_server(() => {
    ann = sign_up("ann")
    semicolons = layout_text.replace(",", ";")
    (with_comma, with_point) =
      (semicolons.replace(";64;", ";62,5;"), semicolons.replace(";64;", ";62.5;"))

    // Each has a layout, the two limits, and what lab_uloq is read as, if it's accepted.
    cases: List<(Str, Str?, Str, Str?)> = [
      (layout_text, none, "1,000", none),
      (with_comma, none, "1,000", none),
      (with_comma, none, "1.000", none),
      (semicolons, none, " 1.000 ", none),
      (layout_text, "0,5", "1.000", none),
      (layout_text, none, "15.625", "15.625"),
      (with_point, none, "15.625", "15.625"),
      (semicolons, "0.5", "15.625", "15.625"),
      (with_comma, none, "15.6250", "15.625"),
      (with_comma, none, "15,6250", "15.625"),
      (layout_text, none, "62,5", "62.5"),
    ]

    for (plan, lloq, uloq, read_as) in cases {
      reply = upload_files(ann, export_text(), plan, limits(lloq, uloq))
      if read_as is some(number) {
        expect ann.get("/runs/{reply.text_at("id")}").json_at("lab_uloq") == number
      } else {
        expect reply.status() == 400 and reply.text_at("field") == "lab_uloq"
        expect reply.contains("ambiguous")
      }
    }

    expect upload_files(ann, export_text(), layout_text, limits("1,000", none)).text_at("field")
      == "lab_lloq"
  })
}

test "a rejected run shows its lab's limits, and its revision is held to them" with scenarios {
  with_server(() => {
    ann = sign_up("ann")
    run = finished_run(ann, top_standard_missed, fields: limits("50", "400"))
    expect ann.get(run).text_at("reason") == "not_monotone"
    expect lab_limits_in(ann.get(run)) == ("50", "400")

    second = ann.get(revised(ann, run, excluding(["A1", "A2"])))
    expect second.text_at("status") == "fitted" and range_in(second) == ("50", "400")
  })
}

test "a lab's limits don't take in a standard that failed, or reach past the last" with scenarios {
  with_server(() => {
    ann = sign_up("ann")
    run = finished_run(ann, bubble_in_d1, fields: limits("50", "500"))
    expect lab_limits_in(ann.get(run)) == ("50", "500") and range_in(ann.get(run)) == ("250", "500")
    expect verdict(ann.get(run), :sample("mouse 1")) == ("1999", `["below_lloq"]`)
    expect range_in(ann.get(revised(ann, run, excluding(["D1"])))) == ("50", "500")
    expect range_in(ann.get(finished_run(ann, fields: limits("10", "2000")))) == ("15.625", "1000")

    apart = finished_run(ann, bubble_in_d1, fields: limits("50", "220"))
    row = sheet_row(ann, apart, "A1")
    expect range_in_row(row) == ("", "") and revision_in_row(row) == ("1", "none", "")
    expect ann.get("{apart}/curve.svg").body.contains("No quantifiable range")
    expect verdict(ann.get(apart), :sample("mouse 1")).1 == `["no_quantifiable_range"]`
    expect verdict(ann.get(apart), :sample("QC high")).1 == `["no_quantifiable_range","above_uloq"]`
  })
}

// This finds each route by itself, so it covers those that are added later.
test "every route for one run, or that deletes, refuses any query and does nothing" with scenarios {
  with_server(() => {
    (ann, bo) = (sign_up("ann"), sign_up("bo"))
    run = finished_run(ann)
    before = ann.get(revised(ann, run, excluding(["E4"]))).body
    routes = scenarios.served_routes()
      .filter(((method, pattern)) => method == "DELETE" or pattern.starts_with("/runs/"))
    expect routes.size >= 10

    for (method, pattern) in routes {
      body = if method == "POST" { excluding(["D1"]) } else { "" }
      for query in ["revision=2", "limit=1", "2", "revision=", "&"] {
        target = "{pattern.replace(":n", "2")}?{query}"
        (real, absent) = (target.replace("/runs/:id", run), target.replace(":id", "nothing"))
        expect (method, target, ann.call(method, real, body).status()) == (method, target, 400)
        expect bo.call(method, real, body).body == bo.call(method, absent, body).body
      }
    }

    expect ann.get("{run}/revisions/2").body == before
    expect ann.get("{run}/export").body == example_export
  })
}

fn weighted_revision(client: TestClient, run: Str) -> Reply {
  reply = client.get(revised(client, run, `{"weighting": "1/y^2"}`))
  expect reply.text_at("status") == "fitted"
  reply
}

test "1/y^2 fits standards that are nearly straight on a log axis" with scenarios {
  with_server(() => {
    ann = sign_up("ann")
    run = finished_run(
      ann,
      with_standards(
        "1.963 1.931 1.624 1.643 1.347 1.334 1.045 1.045 0.752 0.742 0.457 0.457 0.152 0.151"
      ),
    )

    expect verdict(ann.get(run), :sample("mouse 1")) == ("1048", "[]")
    weighted = weighted_revision(ann, run)
    expect range_in(weighted) == ("15.625", "1000")
    expect verdict(weighted, :sample("mouse 1")) == ("1035", "[]")
    expect verdict(weighted, :sample("QC low")) == ("23.37", "[]")
  })
}

test "1/y^2 fits a clean, steep curve" with scenarios {
  (densities, b, c, mouse) = each(
    (
      "1.925 1.876 1.705 1.689 1.101 1.080 0.423 0.422 0.138 0.137 0.068 0.068 0.051 0.053",
      "2.272",
      "234.8",
      "2248",
    ),
    (
      "1.886 1.902 1.715 1.685 1.060 1.047 0.322 0.324 0.096 0.097 0.055 0.056 0.049 0.049",
      "2.705",
      "239.4",
      "2353",
    ),
  )

  with_server(() => {
    ann = sign_up("ann")
    weighted = weighted_revision(ann, finished_run(ann, with_standards(densities)))
    expect result_in(weighted, "curve.b") == b and result_in(weighted, "curve.c") == c
    expect range_in(weighted) == ("15.625", "1000")
    expect verdict(weighted, :sample("mouse 1")) == (mouse, "[]")
  })
}

test "a shallow competitive plate gets its concentrations" with scenarios {
  with_server(() => {
    ann = sign_up("ann")
    run = finished_run(
      ann,
      with_standards(
        "0.146 0.150 0.512 0.516 0.907 0.930 1.293 1.257 1.393 1.540 1.926 1.851 2.286 2.323"
      ),
    )

    first = ann.get(run)
    expect not first.body.contains("off_scale") and range_in(first) == ("125", "1000")
    expect verdict(first, :sample("mouse 1")) == ("2047", "[]")
    expect verdict(first, :sample("QC low")) == ("733.1", "[]")

    // The line's ends lie among the dots of the lowest and the highest standard.
    svg = ann.get("{run}/curve.svg").body
    line = (svg.cut_text(`<polyline points="`).1 else "").cut('"').0.words().list()
    for (end, well) in [(line[0], "G1"), (line[100], "A1")] {
      dot = svg.cut_text("<title>{well}</title>").0.split_text("cy='").last() else ""
      expect end.cut(',').1?.to_float() is some(y)
        and dot.cut('\'').0.to_float() is some(dot_y)
        and y.is_near(dot_y, 10.0)
    }

    weighted = weighted_revision(ann, run)
    expect range_in(weighted) == ("125", "1000")
    expect verdict(weighted, :sample("mouse 1")).0 == "2120"
  })
}

// Creates one customer, which here is a single scientist. The next three tests find each route by
// themselves, but can't make up an upload.
fn set_up_customer(name: Str) -> Customer {
  (owner, spare) = (sign_up(name), log_in(name))
  plan = layout_text.replace("serum", "{name}'s serum")
  fields: List<(Text, Text)> = [("name", "{name}'s plate")]
  expect upload_files(owner, "Operator: {name}\n{export_text()}", plan, fields).status() == 202
  run = "/runs/{owner.get("/runs").text_at("runs.0.id")}"
  _ = revised(owner, run, excluding(["A1"], "{name}'s bubble"))
  Customer { people: [owner], leavers: [(spare, spare.new_request("POST", "/logout", ""))] }
}

// This fails if one customer can see or change another's data.
test "each route keeps customers apart" with scenarios {
  set_time_limit(5m)
  access_test.run(with_server, set_up_customer)
}

// This sends thousands of generated requests, and fails if one breaks a rule in state.stet, causes
// a panic or gets a 500.
test "no sequence of requests breaks a rule" (seed: request_search.Seed) with scenarios {
  set_time_limit(120s)
  request_search.run(with_server, seed, set_up_customer)
}

// This runs in two worlds, and Ann uploads her plate in only one. Then Bo and a guest try every
// route, and the test fails if they're sent anything different.
test "nobody else can tell that Ann has a run" with scenarios {
  set_time_limit(120s)
  two_worlds.run(with_server, worlds => {
    (ann, bo) = (set_up_customer("ann").people[0], set_up_customer("bo").people[0])
    _ = worlds.secretly(owner: ann, outsiders: [bo, anonymous()], () => upload(ann, "IL-6"))
  })
}
