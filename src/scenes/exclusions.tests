// How excluding wells, or weighting the fit, changes the example's results.
import server/scenarios
import /src/example_plate { bubble_in_d1, top_standard_missed }
import /src/main { with_server }
import ./replies {
  field_of, number_of, path_of, range_in, range_in_row, result_in, revision_in_row, sheet_row,
  verdict,
}
import ./requests { excluding, finished_run, revised, sign_up }

with scenarios

test "excluding a bad standard well restores the range, and leaves the run as it was" {
  with_server(() => {
    ann = sign_up("ann")
    run = finished_run(ann, bubble_in_d1)
    expect range_in(ann.get(run)) == ("250", "1000")
    expect verdict(ann.get(run), :sample("mouse 1")) == ("1999", `["below_lloq"]`)

    path = revised(ann, run, `{"exclude": [{"well": "D1", "reason": "bubble"}]}`)
    second = ann.get(path)
    expect second.int_at("revision") == 2 and range_in(second) == ("15.625", "1000")
    expect verdict(second, :sample("mouse 1")) == ("1822", "[]")
    expect number_of(second, :well("D1"), "density") == "0.39"
      and number_of(second, :well("D1"), "response") == "0.342"
    expect field_of(second, :well("D1"), "exclusion_reason") == `"bubble"`
    expect verdict(second, :well("D1")) == ("", `["excluded"]`)
    expect verdict(second, :well("D2")) == ("124.2", "[]")
    expect verdict(second, :standard(125.0)) == ("124.2", `["excluded"]`)
    expect number_of(second, :standard(125.0), "cv_percent") == ""
    expect revision_in_row(sheet_row(ann, path, "D1")) == ("2", "none", "bubble")

    expect range_in(ann.get(run)) == ("250", "1000") and ann.get(run).int_at("revision") == 1
    row = sheet_row(ann, run, "D1")
    expect range_in_row(row) == ("250", "1000") and revision_in_row(row) == ("1", "none", "")
  })
}

test "excluding a sample's well leaves the curve alone, and the next revision doesn't inherit it" {
  with_server(() => {
    ann = sign_up("ann")
    run = finished_run(ann)
    first = ann.get(run)
    expect verdict(first, :sample("mouse 3")) == ("1187", `["high_cv"]`)

    second = ann.get(revised(ann, run, excluding(["E4"])))
    expect second.json_at("results.curve") == first.json_at("results.curve")
    expect verdict(second, :well("E3")) == ("888", "[]")
    expect verdict(second, :sample("mouse 3")) == ("888", `["excluded"]`)
    expect number_of(second, :sample("mouse 3"), "cv_percent") == ""

    third = ann.get(revised(ann, run, excluding(["H2"])))
    expect result_in(first, "blank_mean") == "0.048" and result_in(third, "blank_mean") == "0.047"
    expect verdict(third, :sample("mouse 3")) == ("1187", `["high_cv"]`)
  })
}

test "the range reaches across an excluded standard, but not two neighboring ones" {
  with_server(() => {
    ann = sign_up("ann")
    run = finished_run(ann)
    one = ann.get(revised(ann, run, excluding(["D1", "D2"])))
    expect one.int_at("results.levels.size") == 6 and range_in(one) == ("15.625", "1000")
    expect one.json_at(path_of(one, :standard(125.0)))
      == `{"role":"standard","nominal":125,"wells":["D1","D2"],"flags":["excluded"]}`

    apart = ann.get(revised(ann, run, excluding(["B1", "B2", "D1", "D2"])))
    expect range_in(apart) == ("15.625", "1000")

    neighbors = ann.get(revised(ann, run, excluding(["C1", "C2", "D1", "D2"])))
    expect range_in(neighbors) == ("15.625", "62.5")
    expect verdict(neighbors, :sample("mouse 1")) == ("1807", `["above_uloq"]`)
  })
}

test "a rejected run can be revised into a fitted one" {
  with_server(() => {
    ann = sign_up("ann")
    run = finished_run(ann, top_standard_missed)
    expect ann.get(run).text_at("reason") == "not_monotone"

    path = revised(ann, run, excluding(["A1", "A2"]))
    second = ann.get(path)
    expect second.text_at("status") == "fitted" and range_in(second) == ("15.625", "500")
    expect verdict(second, :sample("QC high")) == ("719.9", `["above_uloq"]`)
    expect ann.get("{run}/results.csv").status() == 409
    expect ann.get("{path}/results.csv").status() == 200
  })
}

test "weighting alone gives another curve" {
  with_server(() => {
    ann = sign_up("ann")
    run = finished_run(ann)
    weighted = ann.get(revised(ann, run, `{"weighting": "1/y^2"}`))
    expect result_in(weighted, "curve.a", 2) == "-0.0038"
      and result_in(weighted, "curve.b", 5) == "1.0865"
    expect result_in(weighted, "curve.c") == "420.6" and result_in(weighted, "curve.d") == "3.215"
    expect result_in(weighted, "curve.sum_of_squares") == "0.002238"
    expect verdict(weighted, :sample("QC low")).0 == "48.72"
    expect verdict(ann.get(run), :sample("QC low")).0 == "49.16"
  })
}
