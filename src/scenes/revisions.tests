// Asking for revisions: which are accepted, how they're numbered, and what each shows.
import json
import tasks
import server/scenarios { power_loss, start, wait }
import /src/example_plate { bubble_in_d1 }
import /src/main { with_server }
import /src/random_plate
import /src/revision
import /src/sample_plate { export_text, layout_text }
import /src/shown
import ./replies { result_in, verdict }
import ./requests { excluding, finished_run, revise, revised, sign_up, upload_files, wait_for_fits }

with scenarios

test "a revision shows its own choices and outcome, and lists the run's others" {
  with_server(() => {
    ann = sign_up("ann")
    run = finished_run(ann, export_text([("B8", "")]), layout_text)
    wait(1m)
    rejected = ann.get(revised(ann, run, excluding(["B1", "a8"], weighting: "1/y^2")))
    wells = `[{"well":"A8","reason":"bubble"},{"well":"B1","reason":"bubble"}]`
    expect rejected.text_at("reason") == "no_blank_reading" and rejected.int_at("revision") == 2
    expect rejected.json_at("exclude") == wells and rejected.text_at("weighting") == "1/y^2"

    first = ann.get(run)
    expect first.body == ann.get("{run}/revisions/1").body
    expect first.text_at("status") == "fitted" and first.int_at("revision") == 1
    expect first.json_at("exclude") == "[]" and first.text_at("weighting") == "none"
    expect ann.get("/runs").text_at("runs.0.status") == "fitted"

    (uploaded_at, later) = (first.json_at("uploaded_at"), first.json_at("revisions.1.created_at"))
    expect later > uploaded_at and rejected.json_at("uploaded_at") == uploaded_at
    expect first.json_at("revisions") == rejected.json_at("revisions")
    expect first.json_at("revisions")
      == [
        `[{"revision":1,"created_at":`,
        uploaded_at,
        `,"status":"fitted","weighting":"none","exclude":[]},{"revision":2,"created_at":`,
        later,
        `,"status":"rejected","weighting":"1/y^2","exclude":`,
        wells,
        "}]",
      ].join("")

    for number in ["0", "3", "21", "-1", "two"] {
      expect ann.get("{run}/revisions/{number}").status() == 404
    }
  })
}

test "revisions that are fitted at once each get their own results" (seeds: [u64; 3]) {
  set_time_limit(120s)
  with_server(() => {
    ann = sign_up("ann")
    made = random_plate.from_seed(seeds[0])
    fields: List<(Text, Text)> = [("max_cv", "{made.max_cv}")]
    run = "/runs/{upload_files(ann, made.export_text(), made.layout_text(), fields).text_at("id")}"
    chosen = seeds.map(seed => made.choices(seed))
    numbers = tasks.map_index(3, i => {
      exclude = chosen[i].exclude.map(each_one => revision.AskedExclusion {
        well: random_plate.well_name(each_one.well),
        reason: each_one.reason,
      })

      revise(ann, run, json.encode(revision.Asked {
        exclude,
        weighting: chosen[i].weighting.label,
      }))
    })

    wait_for_fits(ann, run)
    for i, choices in chosen {
      path = "{run}/revisions/{numbers[i]}"
      if made.report(choices.excluded_wells(), choices.weighting) is some(report) {
        shown.expect_json_shows(ann.get(path).body, report, choices)
        shown.expect_sheet_shows(
          ann.get("{path}/results.csv").body,
          report,
          "",
          numbers[i],
          choices,
        )
        expect ann.get("{path}/curve.svg").body.contains("Revision {numbers[i]},")
      } else {
        expect ann.get("{path}/curve.svg").text_at("error") == "rejected"
        expect ann.get("{path}/results.csv").text_at("error") == "rejected"
      }
    }
  })
}

test "the same choices give the same revision, and any difference gives another" {
  with_server(() => {
    ann = sign_up("ann")
    run = finished_run(ann, export_text(), layout_text)
    bodies = [
      excluding(["A1", "B2"]),
      excluding(["b2", "A01"]),
      excluding(["A1", "B2"], "dust"),
      excluding(["A1", "B2"], weighting: "1/y^2"),
      excluding(["A1"]),
      `{"exclude":[],"weighting":"none"}`,
    ]

    expect bodies.map(body => revise(ann, run, body)) == [2, 2, 3, 4, 5, 1]
    expect ann.get("/runs").int_at("runs.0.revision_count") == 5
  })
}

test "revisions that are asked for at once get one number for each set of choices" {
  with_server(() => {
    ann = sign_up("ann")
    run = finished_run(ann, export_text(), layout_text)
    wells = ["A1", "A2", "A1"]
    numbers =
      simulate(only: [], () => tasks.map_index(3, i => revise(ann, run, excluding([wells[i]]))))
    expect numbers[0] == numbers[2] and numbers[..2].sorted() == [2, 3]
    for i, number in numbers {
      expect ann.get("{run}/revisions/{number}").text_at("exclude.0.well") == wells[i]
    }
  })
}

test "a repeat gets its number, and revisions are the same after a restart" {
  with_server(() => {
    ann = sign_up("ann")
    run = finished_run(ann, bubble_in_d1)
    expect [excluding(["D1"]), excluding(["D1"]), `{}`].map(body => revise(ann, run, body))
      == [2, 2, 1]

    third = ann.get(revised(ann, run, excluding(["D1"], weighting: "1/y^2")))
    expect third.int_at("revision") == 3
    expect verdict(third, :sample("mouse 1")).0 == "1826"
    expect result_in(third, "curve.b") == "1.083" and result_in(third, "curve.c") == "426.3"

    before = [1, 2, 3].map(n => ann.get("{run}/revisions/{n}").body)
    power_loss()
    start([])
    expect [1, 2, 3].map(n => ann.get("{run}/revisions/{n}").body) == before
    expect ann.get("/runs").int_at("runs.size") == 1
    expect ann.get("/runs").int_at("runs.0.revision_count") == 3
    expect ann.get("{run}/revisions/4").status() == 404
  })
}

test "a run has at most 20 revisions, which only its owner sees, until it's deleted" {
  with_server(() => {
    (ann, bo) = (sign_up("ann"), sign_up("bo"))
    run = finished_run(ann)
    var paths = List<Text>()
    for n in 1..=20 {
      if n > 1 { _ = revised(ann, run, excluding(["D1"], "reason {n}")) }
      for part in ["", "/curve.svg", "/results.csv"] { paths.push("{run}/revisions/{n}{part}") }
    }

    expect bo.post("{run}/revisions", `{}`).status() == 404
    expect paths.all(path => ann.get(path).status() == 200 and bo.get(path).status() == 404)

    expect ann.post("{run}/revisions", excluding(["D2"])).status() == 409
    expect revise(ann, run, excluding(["D1"], "reason 2")) == 2

    expect ann.delete(run).status() == 204
    expect paths.all(path => ann.get(path).status() == 404)
  })
}

test "a bad revision is refused with the reason, and uses up no number" {
  with_server(() => {
    ann = sign_up("ann")
    run = finished_run(ann)
    refusals: List<(Text, Text)> = [
      (excluding(["H1", "H2"]), "leave no blank"),
      (excluding(["A1", "A2", "B1", "B2", "C1", "C2"]), "leave 4 distinct standard concentrations"),
      (excluding(["A5"]), "well A5 is empty"),
      (excluding(["I1"]), "from A1 to H12"),
      (excluding(["D1", "D1"]), "well D1 is listed more than once"),
      (excluding(["D1"], "   "), "well D1 needs a reason"),
      (excluding(["D1"], "x".repeat(201)), "over 200 characters"),
      (`{"weighting": "1/x"}`, "must be none or 1/y^2"),
      (`{"excluded": [{"well": "D1", "reason": "bubble"}]}`, "excluded"),
    ]

    for (body, why) in refusals {
      reply = ann.post("{run}/revisions", body)
      expect (body, reply.status(), reply.contains(why)) == (body, 400, true)
    }

    expect revise(ann, run, excluding(["D1"])) == 2
  })
}

test "a revision with a setting that wouldn't be used is refused" {
  with_server(() => {
    ann = sign_up("ann")
    run = finished_run(ann, export_text(), layout_text)
    expect ann.post("{run}/revisions?weighting=1/y%5E2", `{}`).status() == 400
    for body in [
      `{"max_cv":5}`,
      `{"exclude":[{"well":"A1"}]}`,
      `{"exclude":[{"well":"A1","reason":"dry","weighting":"1/y^2"}]}`,
      `{"exclude":[{"well":"A1","well":"A2","reason":"dry"}]}`,
      `{"exclude":[{"well":"A1","reason":"dry"}],"exclude":[]}`,
    ] {
      expect (body, ann.post("{run}/revisions", body).status()) == (body, 400)
    }

    expect ann.get(run).int_at("revisions.size") == 1
  })
}
