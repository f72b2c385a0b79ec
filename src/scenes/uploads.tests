// Which uploads are accepted, and when two are the same run.
import tasks
import server/scenarios { anonymous, server_log }
import /src/example_plate { example_export, example_layout }
import /src/main { with_server }
import /src/sample_plate { export_text, layout_text }
import ./replies { field_of, number_of, verdict }
import ./requests { file_parts, finished_run, limits, post_form, sign_up, upload, upload_files }

with scenarios

type Placement = as_field | as_file | in_query

// The example layout, with E3 as "mouse 3" and E4 as this unknown.
fn with_e4_as(name: Str, dilution: Int = 10) -> Text {
  example_layout.replace("E3:E4,", "E4,unknown,{name},,{dilution}\nE3,")
}

test "an upload needs a signed-in scientist, an export and a layout" {
  with_server(() => {
    ann = sign_up("ann")
    expect upload(ann, "IL-6").status() == 202
    expect upload(anonymous(), "IL-6").status() == 401
    expect post_form(ann, [:field("name", "IL-6")]).text_at("field") == "export"
    expect post_form(ann, [:file("export", "a.csv", "", export_text())]).text_at("field")
      == "layout"
  })
}

test "the same upload gives the same run, and any difference gives another" {
  with_server(() => {
    ann = sign_up("ann")
    ids = simulate(
      only: [],
      () => tasks.map_index(2, _ => upload_files(ann, export_text(), layout_text).text_at("id")),
    )
    expect ids[0] == ids[1] and ann.get("/runs").int_at("runs.size") == 1
    expect ann.get("/runs/{ids[0]}/export").body == export_text()

    others = [
      upload_files(sign_up("bo"), export_text(), layout_text),
      upload_files(ann, export_text([("A12", "1.0")]), layout_text),
      upload_files(ann, export_text(), layout_text.replace("QC", "QC 2")),
      upload_files(ann, export_text(), layout_text, [("name", "15")]),
      upload_files(ann, export_text(), layout_text, [("unit", "15")]),
      upload_files(ann, export_text(), layout_text, [("max_cv", "15")]),
      upload_files(ann, export_text(), layout_text, [("lab_lloq", "15")]),
      upload_files(ann, export_text(), layout_text, [("lab_lloq", "16")]),
      upload_files(ann, export_text(), layout_text, [("lab_uloq", "15")]),
      upload_files(ann, export_text(), layout_text, [("lab_uloq", "16")]),
      upload_files(ann, export_text(), layout_text, [("lab_lloq", "15"), ("lab_uloq", "16")]),
    ]

    expect Set.of(others.map(reply => reply.text_at("id")) + ids).size == 12
  })
}

test "a layout's columns may be in any order and case, and its others are ignored" {
  with_server(() => {
    ann = sign_up("ann")
    lines = example_layout.lines().map(line => line.split(',').list().reversed().join(","))
    plan = lines[0].upper_ascii() + ",NOTES\n" + lines[1..].map(line => "{line},1.000\n").join("")
    (usual, other) = (finished_run(ann), finished_run(ann, plan: plan))
    expect other != usual
    expect ann.get("{other}/results.csv").body == ann.get("{usual}/results.csv").body
  })
}

test "an upload with several mistakes is told of max_cv, the layout, the export and then a limit" {
  with_server(() => {
    ann = sign_up("ann")
    no_blank = example_layout.replace("H1:H2,blank", "H1:H2,empty")
    two_grids = (example_export.lines().last_items(9).join("\n") + "\n").repeat(2)
    bad_limit = limits("1,000", none)
    replies = [
      upload_files(ann, two_grids, no_blank, bad_limit + [("max_cv", "0")]),
      upload_files(ann, two_grids, no_blank, bad_limit),
      upload_files(ann, two_grids, example_layout, bad_limit),
      upload_files(ann, example_export, example_layout, bad_limit),
    ]

    expect replies.all(reply => reply.status() == 400)
    expect replies.map(reply => reply.text_at("field"))
      == ["max_cv", "layout", "export", "lab_lloq"]
  })
}

test "a bad upload is refused with the reason, and nothing is saved" {
  with_server(() => {
    ann = sign_up("ann")
    four_levels =
      layout_text.replace(",,16,", ",,1,").replace(",,32,", ",,1,").replace(",,64,", ",,1,")
    refused = upload_files(ann, export_text(), four_levels)
    expect refused.status() == 400 and refused.text_at("field") == "layout"
    expect refused.contains("needs 5 distinct standard concentrations, and has 4")
    expect upload_files(ann, export_text([("C4", "oops")]), layout_text)
      .contains("well C4 isn't an optical density")
    expect upload_files(ann, export_text(), concat([layout_text, [0xb5]])).contains("UTF-8")

    bad_fields: List<(Text, Text)> = [
      ("max_cv", "0"),
      ("max_cv", "20%"),
      ("maxcv", "5"),
      ("unit", "pg\u{1}mL"),
      ("name", "x".repeat(201)),
    ]
    for field in bad_fields {
      expect upload_files(ann, export_text(), layout_text, [field]).text_at("field") == field.0
    }

    expect ann.get("/runs").int_at("runs.size") == 0
  })
}

// Some clients send every part as a file, as Python's requests does with `files=`.
test "a max_cv that's sent as a file is refused" {
  with_server(() => {
    var parts = file_parts(export_text(), layout_text)
    parts.push(:file("max_cv", "max_cv", "text/plain", "5"))
    refused = post_form(sign_up("ann"), parts)
    expect refused.status() == 400 and refused.text_at("field") == "max_cv"
  })
}

test "whatever else an upload has, and wherever, it takes effect or is refused" {
  with_server(() => {
    ann = sign_up("ann")
    for name in [
      "name", "unit", "max_cv", "lab_lloq", "lab_uloq", "maxcv", "lloq", "export", "layout",
    ] {
      for placement in Placement.all {
        var path = "/runs", parts = file_parts(export_text(), layout_text)
        match placement {
          :as_field => parts.push(:field(name, "5"))
          :as_file => parts.push(:file(name, name, "text/plain", "5"))
          :in_query => path.add("?{name}=5")
        }

        reply = post_form(ann, parts, path)
        if placement is :as_field and name is "name" | "unit" | "max_cv" | "lab_lloq" | "lab_uloq" {
          expect ann.get("/runs/{reply.text_at("id")}").json_at(name).trim_chars(`"`) == "5"
        } else {
          expect (name, placement, reply.status()) == (name, placement, 400)
        }
      }
    }

    expect ann.get("/runs").int_at("runs.size") == 5
  })
}

test "a second grid is refused, whatever its heading, its width or its spacing" {
  with_server(() => {
    ann = sign_up("ann")
    grid = example_export.lines().last_items(9).join("\n")
    changed = "Plate 2" + grid.replace("0.966,0.970", "0.500,0.505")
    rows = grid.lines()[1..].join("\n")
    others: List<Text> = [
      `Plate "1"` + grid,
      grid.replace(",12\n", `,12,Read "450"` + "\n"),
      "\"Plate 1\n450 nm\"" + grid,
      List.filled_by(12, i => ",{i + 1}.0").join("") + "\n" + rows,
      rows,
      grid.lines().map(line => line.split(',').list()[..5].join(",")).join("\n"),
      grid.replace(",", "  "),
    ]

    for other in others {
      for both in ["{other}\n\n{changed}\n", "{changed}\n\n{other}\n"] {
        reply = upload_files(ann, both, example_layout)
        expect (both, reply.status()) == (both, 400)
        expect reply.text_at("field") == "export" and reply.contains("a second grid")
      }
    }

    expect ann.get("/runs").int_at("runs.size") == 0

    notes = "Operator \"JB\"\nA note on this plate\nB,2\n"
    expect verdict(ann.get(finished_run(ann, notes + example_export)), :sample("mouse 1"))
      == ("1816", "[]")
  })
}

test "one name that's typed two ways is refused, with both" {
  with_server(() => {
    ann = sign_up("ann")
    slips: List<(Text, Int)> = [
      ("Mouse 3", 10),
      ("mouse  3", 10),
      ("mouse\u{a0}3", 10),
      ("Mouse 3", 100),
    ]
    for (name, dilution) in slips {
      reply = upload_files(ann, example_export, with_e4_as(name, dilution))
      expect (name, reply.status()) == (name, 400)
      expect reply.text_at("error") == "bad_request" and reply.text_at("field") == "layout"
      expect reply.text_at("message").contains(`"mouse 3" in E3 and "` + name + `" in E4`)
    }

    expect ann.get("/runs").int_at("runs.size") == 0

    run = ann.get(finished_run(ann, plan: with_e4_as("mouse3")))
    expect verdict(run, :sample("mouse 3")) == ("888", "[]")
    expect number_of(run, :sample("mouse3"), "concentration", 5) == "1486.5"
    expect field_of(run, :sample("mouse3"), "flags") == "[]"
  })
}

test "those names are sent back just as they were typed, and aren't logged" {
  with_server(() => {
    plan = example_layout.replace("QC high", `{names} QC`).replace("mouse 4", `{names} qc`)
    reply = upload_files(sign_up("ann"), example_export, plan)
    expect reply.status() == 400
    expect reply.text_at("message")
      == `layout: two names differ only in case or spacing: "{names} QC" in A3 and "{names} qc" in F3`

    log = server_log(0).join("\n")
    expect log.contains("POST /runs") and not log.contains(`{names}`)
  })
}
