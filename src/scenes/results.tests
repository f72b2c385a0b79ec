// What a scientist is shown once their plate has been fitted.
import codec
import sha256
import tasks
import server/scenarios { Reply, TestClient }
import /src/calibration { LabLimits }
import /src/example_plate { example_with, with_standards }
import /src/main { with_server }
import /src/random_plate
import /src/sample_plate { density, export_text, layout_text }
import /src/shown
import ./replies { failed_standards, field_of, path_of, range_in, result_in, verdict }
import ./requests { excluding, finished_run, revised, sign_up, upload, upload_files, wait_for_fits }

with scenarios

fn is_about(number: Str, wanted: F64) -> Bool {
  number.to_float() is some(value) and (value / wanted).is_near(1.0, 1e-4)
}

fn flat_standards() -> List<(Text, Text)> {
  List.filled_by(14, i => ("{if i < 7 { "A" } else { "B" }}{i % 7 + 1}", "0.5"))
}

fn weighted_revision(client: TestClient, run: Str) -> Reply {
  reply = client.get(revised(client, run, `{"weighting": "1/y^2"}`))
  expect reply.text_at("status") == "fitted"
  reply
}

test "a fitted run shows its curve, its limits and each well's result" {
  with_server(() => {
    ann = sign_up("ann")
    changes: List<(Text, Text)> = [("A11", density(0.5)), ("A12", "2.5")]
    run = ann.get(finished_run(ann, export_text(changes), layout_text, [("unit", "pg/mL")]))
    expect run.text_at("status") == "fitted" and run.text_at("unit") == "pg/mL"
    expect run.text_at("name") == "plate 7.txt" and run.json_at("max_cv") == "20"
    expect run.text_at("export_sha256") == codec.hex(sha256.sha256(export_text(changes)))
    expect is_about(run.json_at("results.curve.b"), 1.0)
      and is_about(run.json_at("results.curve.c"), 20.0)
    expect is_about(run.json_at("results.curve.d"), 2.0)
      and is_about(run.json_at("results.blank_mean"), 0.05)
    expect run.json_at("results.lloq") == "1" and run.json_at("results.uloq") == "64"

    serum = path_of(run, :well("A10"))
    expect run.text_at("{serum}.well") == "A10" and run.text_at("{serum}.sample") == "serum"
    expect is_about(run.json_at("{serum}.measured"), 30.0)
      and is_about(run.json_at("{serum}.concentration"), 300.0)
    expect run.json_at("{serum}.flags") == "[]"
    expect field_of(run, :well("A11"), "flags") == `["below_lloq"]`
    expect field_of(run, :well("A12"), "flags") == `["beyond_infinite_asymptote"]`
    expect not run.json_at(path_of(run, :well("A12"))).contains("concentration")

    expect field_of(run, :diluted("serum", 10.0), "wells") == `["A10","B10","C10"]`
    expect is_about(field_of(run, :diluted("serum", 10.0), "concentration"), 300.0)
    expect field_of(run, :diluted("serum", 100.0), "flags") == `["below_lloq"]`
  })
}

test "groups are listed in the order of their first wells" {
  with_server(() => {
    ann = sign_up("ann")
    run = ann.get(finished_run(ann))
    firsts = List.filled_by(
      run.int_at("results.groups.size"),
      i => run.text_at("results.groups.{i}.wells.0"),
    )
    expect firsts.join(" ") == "A1 A3 B1 B3 C1 C3 D1 D3 E1 E3 F1 F3 G1 G3 H3"
  })
}

test "a run's own max_cv decides which replicates are flagged" {
  with_server(() => {
    ann = sign_up("ann")
    changes: List<(Text, Text)> = [("A10", density(27.0)), ("C10", density(33.0))]
    usual = ann.get(finished_run(ann, export_text(changes), layout_text))
    strict = ann.get(finished_run(ann, export_text(changes), layout_text, [("max_cv", "9.5")]))
    expect field_of(usual, :diluted("serum", 10.0), "flags") == "[]"
    expect field_of(strict, :diluted("serum", 10.0), "flags") == `["high_cv"]`
  })
}

test "a standard with a saturated well is judged by its other one" {
  with_server(() => {
    ann = sign_up("ann")
    run = ann.get(finished_run(ann, example_with([("A2", "OVRFLW")])))
    expect failed_standards(run) == [] and range_in(run) == ("15.625", "1000")
    expect verdict(run, :well("A1")) == ("998.3", `["incomplete_replicates"]`)
    expect verdict(run, :sample("mouse 1")) == ("1818", "[]")
  })
}

// These standards show a hook effect, so the top one reads lower than the next three.
test "a failed standard's own wells get no flag for its failing" {
  with_server(() => {
    ann = sign_up("ann")
    run = ann.get(
      finished_run(
        ann,
        with_standards(
          "1.400 1.390 2.100 2.080 1.900 1.910 1.500 1.490 0.970 0.960 0.540 0.530 0.280 0.270"
        ),
      )
    )

    expect failed_standards(run).has(1000.0) and range_in(run) == ("31.25", "125")
    expect field_of(run, :standard(1000.0), "flags") == "[]"
  })
}

test "the curve is served as a picture" {
  with_server(() => {
    ann = sign_up("ann")
    picture =
      ann.get("{finished_run(ann, export_text(), layout_text, [("name", "IL-6 plate")])}/curve.svg")
    expect picture.header("content-type").starts_with("image/svg+xml")
    expect picture.body.starts_with("<svg") and picture.body.contains("IL-6 plate")
  })
}

test "the results sheet is a CSV download" {
  with_server(() => {
    ann = sign_up("ann")
    download =
      ann.get("{finished_run(ann, export_text(), layout_text, [("unit", "pg/mL")])}/results.csv")
    expect download.header("content-type") == "text/csv; charset=utf-8"
    expect download.header("content-disposition").starts_with("attachment")
    expect download.body.lines()[0].ends_with(",lloq,uloq,revision,weighting,exclusion_reason")
    expect download.body.contains("A10,unknown,serum,,10,1.25,1.2,,30,300,pg/mL,,300,0,,1,64")
  })
}

test "a sheet's file is named for its run, and for any revision but the first" {
  with_server(() => {
    ann = sign_up("ann")
    run = finished_run(ann)
    (id, second) = (ann.get(run).text_at("id"), revised(ann, run, excluding(["E4"])))
    for (path, name) in [
      (run, "results-{id}.csv"),
      ("{run}/revisions/1", "results-{id}.csv"),
      (second, "results-{id}-revision-2.csv"),
    ] {
      expect ann.get("{path}/results.csv").header("content-disposition").contains("\"{name}\"")
    }
  })
}

test "a rejected run says why and has no results, but keeps its raw export" {
  with_server(() => {
    ann = sign_up("ann")
    path = finished_run(ann, export_text(flat_standards()), layout_text)
    run = ann.get(path)
    expect run.text_at("status") == "rejected" and run.text_at("reason") == "not_monotone"
    expect not run.body.contains("results")
    expect ann.get("{path}/curve.svg").text_at("error") == "rejected"
    expect ann.get("{path}/results.csv").text_at("error") == "rejected"
    expect ann.get("{path}/export").body == export_text(flat_standards())
  })
}

test "several scientists' uploads are all fitted, without waiting for a sweep" {
  with_server(() => {
    people = [sign_up("ann"), sign_up("bo")]
    _ = simulate(
      only: [],
      () => tasks.map_index(4, i => upload(people[i % 2], "plate {i}").status()),
    )
    for person in people {
      wait_for_fits(person)
      listed = person.get("/runs")
      expect listed.text_at("runs.0.status") == "fitted"
        and listed.text_at("runs.1.status") == "fitted"
    }
  })
}

test "plates that are uploaded at once each get their own results" (seeds: [u64; 3]) {
  set_time_limit(120s)
  with_server(() => {
    people = [sign_up("ann"), sign_up("bo")]
    plates = seeds.map(seed => random_plate.from_seed(seed))
    labs = [LabLimits {}, plates[1].lab_limits(seeds[1]), plates[2].lab_limits(seeds[2])]
    ids = tasks.map_index(3, i => {
      var fields: List<(Text, Text)> = [("unit", "unit {i}"), ("max_cv", "{plates[i].max_cv}")]
      if labs[i].lloq is some(lloq) { fields.push(("lab_lloq", "{lloq}")) }
      if labs[i].uloq is some(uloq) { fields.push(("lab_uloq", "{uloq}")) }
      upload_files(people[i % 2], plates[i].export_text(), plates[i].layout_text(), fields)
        .text_at("id")
    })

    for i, id in ids {
      owner = people[i % 2]
      wait_for_fits(owner)
      run = owner.get("/runs/{id}")
      if plates[i].report(lab: labs[i]) is some(report) {
        shown.expect_json_shows(run.body, report)
        shown.expect_sheet_shows(owner.get("/runs/{id}/results.csv").body, report, "unit {i}")
        expect owner.get("/runs/{id}/curve.svg").status() == 200
      } else {
        expect run.text_at("status") == "rejected"
      }
    }
  })
}

test "1/y^2 fits standards that are nearly straight on a log axis" {
  with_server(() => {
    ann = sign_up("ann")
    run = finished_run(
      ann,
      with_standards(
        "1.963 1.931 1.624 1.643 1.347 1.334 1.045 1.045 0.752 0.742 0.457 0.457 0.152 0.151"
      ),
    )

    expect verdict(ann.get(run), :sample("mouse 1")) == ("1048", "[]")
    weighted = weighted_revision(ann, run)
    expect range_in(weighted) == ("15.625", "1000")
    expect verdict(weighted, :sample("mouse 1")) == ("1035", "[]")
    expect verdict(weighted, :sample("QC low")) == ("23.37", "[]")
  })
}

test "1/y^2 fits a clean, steep curve" {
  (densities, b, c, mouse) = each(
    (
      "1.925 1.876 1.705 1.689 1.101 1.080 0.423 0.422 0.138 0.137 0.068 0.068 0.051 0.053",
      "2.272",
      "234.8",
      "2248",
    ),
    (
      "1.886 1.902 1.715 1.685 1.060 1.047 0.322 0.324 0.096 0.097 0.055 0.056 0.049 0.049",
      "2.705",
      "239.4",
      "2353",
    ),
  )

  with_server(() => {
    ann = sign_up("ann")
    weighted = weighted_revision(ann, finished_run(ann, with_standards(densities)))
    expect result_in(weighted, "curve.b") == b and result_in(weighted, "curve.c") == c
    expect range_in(weighted) == ("15.625", "1000")
    expect verdict(weighted, :sample("mouse 1")) == (mouse, "[]")
  })
}

test "a shallow competitive plate gets its concentrations" {
  with_server(() => {
    ann = sign_up("ann")
    run = finished_run(
      ann,
      with_standards(
        "0.146 0.150 0.512 0.516 0.907 0.930 1.293 1.257 1.393 1.540 1.926 1.851 2.286 2.323"
      ),
    )

    first = ann.get(run)
    expect not first.body.contains("off_scale") and range_in(first) == ("125", "1000")
    expect verdict(first, :sample("mouse 1")) == ("2047", "[]")
    expect verdict(first, :sample("QC low")) == ("733.1", "[]")

    // The line's ends lie among the dots of the lowest and the highest standard.
    svg = ann.get("{run}/curve.svg").body
    line = (svg.cut_text(`<polyline points="`).1 else "").cut('"').0.words().list()
    for (end, well) in [(line[0], "G1"), (line[100], "A1")] {
      dot = svg.cut_text("<title>{well}</title>").0.split_text("cy='").last() else ""
      expect end.cut(',').1?.to_float() is some(y)
        and dot.cut('\'').0.to_float() is some(dot_y)
        and y.is_near(dot_y, 10.0)
    }

    weighted = weighted_revision(ann, run)
    expect range_in(weighted) == ("125", "1000")
    expect verdict(weighted, :sample("mouse 1")).0 == "2120"
  })
}
