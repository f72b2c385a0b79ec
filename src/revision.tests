import ./layout_file
import ./random_plate { well_name }
import ./sample_plate { at, inputs, layout_text }

fn excluding(entries: [(Str, Str)], plan: Str = layout_text) -> Choices {
  exclude = entries.map(((well, reason)) => AskedExclusion { well, reason })
  read(Asked { exclude }, layout_file.parse(plan).plan)
}

fn refusal(entries: [(Str, Str)], plan: Str = layout_text) -> Text? {
  _ = excluding(entries, plan) catch error.Error(e) {
    expect e.status == 400
    return "{e.reason}"
  }

  none
}

fn for_bubbles(wells: [Str]) -> List<(Str, Str)> { wells.map(well => (well, "bubble")) }

test "exclusions come out in plate order, however their wells were written" {
  expect excluding([("B1", " dry "), ("a10", "clot"), ("A02", "bubble")]).exclude == [
    Exclusion { well: at("A2"), reason: "bubble" },
    Exclusion { well: at("A10"), reason: "clot" },
    Exclusion { well: at("B1"), reason: " dry " },
  ]
}

test "the weighting is none unless it's 1/y^2" {
  plan = inputs.layout
  expect read(Asked {}, plan) == Choices {}
  expect read(Asked { weighting: "1/y^2" }, plan).weighting == :inverse_square
  expect read(Asked { weighting: each("1/x", "", "None", "equal") }, plan) fails error.Error {
    status: 400,
    ..,
  }
}

test "a well has to exist, be in use and be listed once" {
  expect refusal([("A1", "dry"), (each("I1", "A13", "", "A2:B2"), "dry")])
    == "exclusion 2 must name one well, from A1 to H12"
  expect refusal([("H12", "dry")]) == "well H12 is empty"
  expect refusal(for_bubbles(["A1", "B2", each("A1", "a01")])) == "well A1 is listed more than once"
}

test "a reason has to be visible" {
  expect refusal([("A1", each("", "   ", "\u{a0}\u{3000}", "\u{200b}"))])
    == "well A1 needs a reason"
}

test "a reason has to do as a run's name" {
  expect refusal([("A1", "é".repeat(200))]) is none
  expect refusal([("A1", each("x".repeat(201), "a\tb", "a\nb", "a\u{ffff}"))])
    == "well A1's reason is over 200 characters, or has a control character"
}

test "a blank and five standards have to be left, and one at zero counts" {
  expect refusal(for_bubbles(["A8", "B8"])) == "the exclusions leave no blank"

  plan = layout_text.replace("A7:B7,standard,,64,", "A7:B7,standard,,{each(64, 0)},")
  most = ["A1", "B1", "A2", "B2", "A3", "A4", "A5", "A6", "A7", "A8"]
  expect refusal(for_bubbles(most), plan) is none
  expect refusal(for_bubbles([each("B3", "B7")] + most), plan)
    == "the exclusions leave 4 distinct standard concentrations, and 5 are needed"
}

test "exclusions that leave enough are accepted on any plate" (seed: u64) {
  made = random_plate.from_seed(seed)
  wells = made.wells_to_exclude(seed)
  exclude = wells.reversed().map(well => AskedExclusion { well: well_name(well), reason: "dry" })
  expect read(Asked { exclude }, layout_file.parse(made.layout_text()).plan).excluded_wells()
    == wells
}
