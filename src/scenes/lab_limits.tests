// Runs that are reported against a lab's own limits.
import server/scenarios { power_loss, start }
import /src/example_plate {
  bubble_in_d1, example_export, example_layout, example_with, top_standard_missed,
}
import /src/main { with_server }
import /src/sample_plate { export_text, layout_text }
import ./replies {
  failed_standards, field_of, lab_limits_in, number_of, range_in, range_in_row, result_in,
  revision_in_row, sheet_row, verdict,
}
import ./requests { excluding, finished_run, limits, revised, sign_up, upload_files }

with scenarios

test "a run is reported against its lab's limits" {
  with_server(() => {
    ann = sign_up("ann")
    path = finished_run(ann, fields: limits("50", "500"))
    run = ann.get(path)
    expect lab_limits_in(run) == ("50", "500") and range_in(run) == ("50", "500")
    row = sheet_row(ann, path, "A1")
    expect range_in_row(row) == ("50", "500") and revision_in_row(row) == ("1", "none", "")
    expect ann.get("{path}/curve.svg").body.contains("quantifiable from 50 to 500")

    expect verdict(run, :sample("QC low")) == ("49.16", `["below_lloq"]`)
    expect verdict(run, :sample("QC high")) == ("731.8", `["above_uloq"]`)
    expect verdict(run, :sample("mouse 1")) == ("1816", "[]")
    expect number_of(run, :sample("mouse 1"), "measured") == "181.6"
    expect verdict(run, :diluted("mouse 5", 100.0)) == ("65040", `["above_uloq"]`)
    expect verdict(run, :well("B1")) == ("506.4", `["above_uloq"]`)
    expect verdict(run, :well("B2")) == ("497", "[]")
    expect run.int_at("results.levels.size") == 7 and result_in(run, "curve.c") == "399.4"
    expect run.json_at("results.curve") == ann.get(finished_run(ann)).json_at("results.curve")
  })
}

test "where a lab gives one limit, the other is the plate's own" {
  with_server(() => {
    ann = sign_up("ann")
    lower = ann.get(finished_run(ann, fields: limits("100", none)))
    expect range_in(lower) == ("100", "1000") and not lower.body.contains("lab_uloq")
    expect verdict(lower, :well("E3")) == ("888", `["below_lloq","high_cv"]`)
    expect verdict(lower, :well("E4")).1 == `["high_cv"]`
    expect verdict(lower, :sample("mouse 3")) == ("1187", `["below_lloq","high_cv"]`)
    expect verdict(lower, :sample("QC high")).1 == "[]"

    upper = ann.get(finished_run(ann, fields: limits(none, "200")))
    expect range_in(upper) == ("15.625", "200") and not upper.body.contains("lab_lloq")
    expect verdict(upper, :sample("QC low")).1 == "[]"
    expect verdict(upper, :sample("mouse 1")).1 == "[]"
    expect verdict(upper, :well("C1")) == ("256.2", `["above_uloq"]`)
  })
}

test "a lab's limits don't take in a standard that failed, or reach past the last" {
  with_server(() => {
    ann = sign_up("ann")
    run = finished_run(ann, bubble_in_d1, fields: limits("50", "500"))
    expect lab_limits_in(ann.get(run)) == ("50", "500") and range_in(ann.get(run)) == ("250", "500")
    expect verdict(ann.get(run), :sample("mouse 1")) == ("1999", `["below_lloq"]`)
    expect range_in(ann.get(revised(ann, run, excluding(["D1"])))) == ("50", "500")
    expect range_in(ann.get(finished_run(ann, fields: limits("10", "2000")))) == ("15.625", "1000")

    apart = finished_run(ann, bubble_in_d1, fields: limits("50", "220"))
    row = sheet_row(ann, apart, "A1")
    expect range_in_row(row) == ("", "") and revision_in_row(row) == ("1", "none", "")
    expect ann.get("{apart}/curve.svg").body.contains("No quantifiable range")
    expect verdict(ann.get(apart), :sample("mouse 1")).1 == `["no_quantifiable_range"]`
    expect verdict(ann.get(apart), :sample("QC high")).1 == `["no_quantifiable_range","above_uloq"]`
  })
}

test "the lower of two equal stretches is the plate's own range, whatever the lab's limits are" {
  with_server(() => {
    ann = sign_up("ann")
    raw_export = example_with([("D1", "1.000")])
    plain = ann.get(finished_run(ann, raw_export))
    expect failed_standards(plain) == [125.0] and range_in(plain) == ("15.625", "62.5")
    expect verdict(plain, :sample("QC low")) == ("43.58", "[]")

    limited = ann.get(finished_run(ann, raw_export, fields: limits("250", "1000")))
    expect result_in(limited, "lloq") == "" and result_in(limited, "uloq") == ""
    expect verdict(limited, :sample("QC high")) == ("742", `["no_quantifiable_range"]`)
    expect verdict(limited, :sample("mouse 1"))
      == ("1679", `["no_quantifiable_range","below_lloq"]`)
  })
}

test "a limit that only touches the plate's own range leaves that one value" {
  with_server(() => {
    ann = sign_up("ann")
    path = finished_run(ann, fields: limits("1000", none))
    run = ann.get(path)
    expect range_in(run) == ("1000", "1000")
    expect ann.get("{path}/curve.svg").body.contains("quantifiable from 1000 to 1000")
    expect verdict(run, :well("A1")) == ("1012", `["above_uloq"]`)
    expect verdict(run, :well("A2")) == ("985.5", `["below_lloq"]`)
    expect field_of(run, :standard(1000.0), "flags") == `["above_uloq","below_lloq"]`
  })
}

test "a lab's limits hold for every revision, and after a restart" {
  with_server(() => {
    ann = sign_up("ann")
    run = finished_run(ann, fields: limits("50", "500"))
    path = revised(ann, run, excluding(["E4"], weighting: "1/y^2"))
    second = ann.get(path)
    expect second.int_at("revision") == 2
    expect lab_limits_in(second) == ("50", "500") and range_in(second) == ("50", "500")
    expect verdict(second, :sample("QC low")) == ("48.72", `["below_lloq"]`)
    expect verdict(second, :sample("mouse 3")) == ("882.8", `["excluded"]`)
    expect ann.post("{run}/revisions", `{"lab_lloq": 20}`).status() == 400

    before = [ann.get(run).body, second.body]
    power_loss()
    start([])
    expect [ann.get(run).body, ann.get(path).body] == before
    expect finished_run(ann, fields: limits("50", "500")) == run
    expect finished_run(ann, fields: limits(" 50.0 ", "5e2")) == run

    other = finished_run(ann)
    plain = ann.get(other)
    expect other != run
      and not plain.body.contains("lab_")
      and range_in(plain) == ("15.625", "1000")
    expect verdict(plain, :sample("QC low")).1 == "[]"
    expect verdict(plain, :sample("QC high")).1 == "[]"
  })
}

test "a rejected run shows its lab's limits, and its revision is held to them" {
  with_server(() => {
    ann = sign_up("ann")
    run = finished_run(ann, top_standard_missed, fields: limits("50", "400"))
    expect ann.get(run).text_at("reason") == "not_monotone"
    expect lab_limits_in(ann.get(run)) == ("50", "400")

    second = ann.get(revised(ann, run, excluding(["A1", "A2"])))
    expect second.text_at("status") == "fitted" and range_in(second) == ("50", "400")
  })
}

test "a bad limit is refused by name, and makes no run" {
  with_server(() => {
    ann = sign_up("ann")
    var refusals: List<(List<(Text, Text)>, Text)> = [
      (limits("500", "50"), "lab_lloq"),
      (limits("50", "50"), "lab_lloq"),
      (limits("50", none) + limits("60", none), "lab_lloq"),
    ]

    for text in ["abc", "0", "-5", "", "1e19", "500 pg/mL", "1e-19", "nan", "inf"] {
      refusals.push((limits(text, none), "lab_lloq"))
      refusals.push((limits(none, text), "lab_uloq"))
    }

    for (fields, field) in refusals {
      reply = upload_files(ann, example_export, example_layout, fields)
      expect (fields, reply.status(), reply.text_at("field")) == (fields, 400, field)
    }

    expect ann.get("/runs").int_at("runs.size") == 0
    expect upload_files(ann, example_export, example_layout, limits("1e-18", "1e18")).status()
      == 202
  })
}

test "a limit that may be in thousands is refused, as it would be in the layout" {
  with_server(() => {
    ann = sign_up("ann")
    semicolons = layout_text.replace(",", ";")
    (with_comma, with_point) =
      (semicolons.replace(";64;", ";62,5;"), semicolons.replace(";64;", ";62.5;"))

    // Each has a layout, the two limits, and what lab_uloq is read as, if it's accepted.
    cases: List<(Str, Str?, Str, Str?)> = [
      (layout_text, none, "1,000", none),
      (with_comma, none, "1,000", none),
      (with_comma, none, "1.000", none),
      (semicolons, none, " 1.000 ", none),
      (layout_text, "0,5", "1.000", none),
      (layout_text, none, "15.625", "15.625"),
      (with_point, none, "15.625", "15.625"),
      (semicolons, "0.5", "15.625", "15.625"),
      (with_comma, none, "15.6250", "15.625"),
      (with_comma, none, "15,6250", "15.625"),
      (layout_text, none, "62,5", "62.5"),
    ]

    for (plan, lloq, uloq, read_as) in cases {
      reply = upload_files(ann, export_text(), plan, limits(lloq, uloq))
      if read_as is some(number) {
        expect ann.get("/runs/{reply.text_at("id")}").json_at("lab_uloq") == number
      } else {
        expect reply.status() == 400 and reply.text_at("field") == "lab_uloq"
        expect reply.contains("ambiguous")
      }
    }

    expect upload_files(ann, export_text(), layout_text, limits("1,000", none)).text_at("field")
      == "lab_lloq"
  })
}
