import random
import ./random_plate { Plate }
import ./revision
import ./sample_plate { analyzed, at, density, inputs, layout_text }

fn is_about(found: F64?, wanted: F64) -> Bool {
  found is some(value) and (value / wanted).is_near(1.0, 1e-4)
}

test "the mean of the blanks is subtracted before the fit" {
  report = analyzed()
  expect is_about(report.blank_mean, 0.05)
  expect report.calibration.fit.curve.a.is_near(0.0, 1e-5)
    and is_about(report.calibration.fit.curve.d, 2.0)
  expect report.wells[at("B8")].density == 0.06 and is_about(report.wells[at("B8")].response, 0.01)
  expect report.wells[at("B8")].amount is none
}

test "each sample is read off the curve and multiplied by its dilution" {
  (name, measured, concentration) =
    each(("A9", 5.0, 5.0), ("C10", 30.0, 300.0), ("A11", 3.0, 300.0), ("A12", 12.0, 12.0))
  well = analyzed().wells[at(name)]
  expect is_about(well.amount?.measured, measured)
    and is_about(well.amount?.concentration, concentration)
  expect well.flags == []
}

test "the limits apply to what's in the well, however it was diluted" {
  (measured, flag) = each((0.5, Flag.below_lloq), (70.0, Flag.above_uloq))
  well = analyzed([("A11", density(measured))]).wells[at("A11")]
  expect is_about(well.amount?.concentration, measured * 100.0) and well.flags == [flag]
}

test "a well that can't be read off the curve has a flag and no concentration" {
  (cell, flag) = each(
    ("0.01", Flag.beyond_zero_asymptote),
    ("2.2", Flag.beyond_infinite_asymptote),
    ("OVRFLW", Flag.saturated),
    ("", Flag.no_reading),
  )

  well = analyzed([("A12", cell)]).wells[at("A12")]
  expect well.amount is none and well.flags == [flag]
}

test "a competitive assay is read the other way up" {
  var changes = List<(Text, Text)>()
  for well, reading in inputs.readings.wells {
    if inputs.layout.roles[well] is not :blank and reading is :density(value) {
      changes.push(("{plate.name(well)}", "{2.2 - value}"))
    }
  }

  well = analyzed(changes).wells[at("A10")]
  expect is_about(well.amount?.concentration, 300.0) and well.flags == []
}

test "a standard's residual is its response less the curve's" {
  wells = analyzed([("A5", "1.0")]).wells
  expect wells[at("A5")].residual is some(above) and above > 0.03
  expect wells[at("B5")].residual is some(below) and below < 0.0
  expect wells[at("A10")].residual is none
}

test "a saturated standard is left out of the fit and the range" {
  report = analyzed([("A7", "OVRFLW"), ("B7", "OVRFLW")])
  expect report.calibration.range?.uloq == 32.0
  expect is_about(report.wells[at("A10")].amount?.concentration, 300.0)
}

test "the range doesn't reach across a standard that has no reading" {
  cell = each("OVRFLW", "")
  report = analyzed([("A3", cell), ("B3", cell)])
  expect report.calibration.range == calibration.Range { lloq: 8.0, uloq: 64.0 }
  expect report.wells[at("A9")].flags == [:below_lloq]
}

test "the range does reach across a standard that was dropped from the layout" {
  plan = layout_text.replace("A3:B3,standard,,4,", "A3:B3,empty,,,")
  expect analyzed(plan: plan).calibration.range == calibration.Range { lloq: 1.0, uloq: 64.0 }
}

test "an empty well is ignored, whatever it reads" {
  expect analyzed([("H12", each("OVRFLW", "1.0"))]) == analyzed()
}

expect analyzed([("A8", ""), ("B8", "OVER")]) fails :no_blank_reading

test "a plate is rejected if under five standards were read, or they all read the same" {
  wells = ["A1", "A2", "A3", "A4", "A5", "A6", "A7", "B1", "B2", "B3", "B4", "B5", "B6", "B7"]
  expect analyzed(
    wells.filter(name => name[1] > '4').map(name => (copy name, "OVER"))
  ) fails :too_few_standards
  expect analyzed(wells.map(name => (copy name, "0.5"))) fails :not_monotone
}

fn group_at(report: Report, name: Str) -> Group {
  report.groups.first_where(group => group.wells.has(at(name)))
    else panic("that well is in a group")
}

test "replicates share a sample and a dilution, and get a mean and a CV" {
  report = analyzed([("A10", density(27.0)), ("C10", density(33.0))])
  serum = group_at(report, "A10")
  expect serum.wells == [at("A10"), at("B10"), at("C10")] and serum.flags == []
  expect is_about(serum.mean?.concentration, 300.0) and is_about(serum.cv_percent, 10.0)
  expect group_at(report, "A11").wells == [at("A11")] and group_at(report, "A11").cv_percent is none
  expect report.groups.size == 11
}

test "replicates that spread too far are all flagged, and no other well is" {
  report = analyzed([("A10", density(23.0)), ("C10", density(37.0))])
  expect group_at(report, "A10").flags == [:high_cv]
  expect plate.all_wells.filter(well => report.wells[well].flags.has(:high_cv))
    == [at("A10"), at("B10"), at("C10")]
}

test "a space that can't be seen after a sample's name doesn't hide its spread" {
  space = each(" ", "\u{a0}", "\u{3000}")
  plan = layout_text.replace("A9:B9,control,QC,,", "A9,control,QC,,\nB9,control,QC{space},,")
  report = analyzed([("B9", density(10.0))], plan: plan)
  expect group_at(report, "A9").wells == [at("A9"), at("B9")]
  expect report.wells[at("A9")].flags == [:high_cv]
}

test "a well whose duplicate has no concentration doesn't look fine" {
  report = analyzed([("B9", each("2.5", "OVRFLW", ""))])
  expect report.wells[at("A9")].flags == [:incomplete_replicates]
  expect is_about(group_at(report, "A9").mean?.concentration, 5.0)
  expect group_at(report, "A9").flags.has(:incomplete_replicates)
}

test "a mean that's in range keeps the flag of a well that isn't" {
  report = analyzed([("A9", density(0.95)), ("B9", density(1.15))])
  expect is_about(group_at(report, "A9").mean?.measured, 1.05)
  expect group_at(report, "A9").flags == [:below_lloq]
}

type Thousandths = Int where 0 <= it <= 2_200

// This works from the sample plate's true curve, and calls nothing that the analysis does.
test "a result is unflagged just when it's in range and agrees with its replicates" (
  cells: [Thousandths; 3],
) {
  names = ["A10", "B10", "C10"]
  report = analyzed(List.filled_by(3, i => (copy names[i], "{F64(cells[i]) / 1000.0}")))
  actual = cells.map(cell => 20.0 * F64(cell - 50) / F64(2_050 - cell))
  mean = actual.sum() / 3.0
  cv = 100.0 * (actual.sum(value => (value - mean).powi(2)) / 2.0).sqrt() / mean

  for i, name in names {
    well = report.wells[at(name)]
    is_fine = cells.all(cell => 50 < cell < 2_050) and 1.0 <= actual[i] <= 64.0 and cv <= 20.0
    expect well.flags.is_empty() == is_fine
    if is_fine {
      expect is_about(well.amount?.concentration, 10.0 * actual[i])
    }
  }
}

test "an excluded well keeps its reading, and has no result and no other flag" {
  name = each("A3", "A8", "A9", "A10")
  (cell, read) = each(("3.5", some(3.5)), ("0.5", some(0.5)), ("OVRFLW", none), ("", none))
  report = analyzed([(copy name, copy cell)], excluded: [name])
  expect report.wells[at(name)] == WellResult {
    role: analyzed().wells[at(name)].role,
    density: read,
    response: read.map(value => value - report.blank_mean),
    flags: [:excluded],
  }
}

test "an excluded blank is left out of the mean" {
  expect analyzed(excluded: ["A8"]).blank_mean == 0.06
  expect analyzed([("B8", "")], excluded: ["A8"]) fails :no_blank_reading
}

test "an excluded well stays in its group, and its replicates aren't flagged for it" {
  report = analyzed([("C10", each(density(60.0), "OVRFLW"))], excluded: ["C10"])
  serum = group_at(report, "C10")
  expect serum.wells == [at("A10"), at("B10"), at("C10")] and serum.flags == [:excluded]
  expect is_about(serum.mean?.concentration, 300.0) and serum.cv_percent == 0.0
  expect report.wells[at("A10")].flags == []
}

test "a replicate with no concentration still counts beside an excluded one" {
  report = analyzed([("B10", "OVRFLW")], excluded: ["C10"])
  expect report.wells[at("A10")].flags == [:incomplete_replicates]
  expect report.wells[at("C10")].flags == [:excluded]
}

test "an unread standard is bridged only if all of its wells are excluded" {
  unread: List<(Text, Text)> = [("A3", ""), ("B3", "")]
  expect analyzed(unread, excluded: ["A3"]).calibration.range?.lloq == 8.0
  expect analyzed(unread, excluded: ["A3", "B3"]).calibration.range?.lloq == 1.0
  expect analyzed(unread, excluded: ["A3", "B3", "A4", "B4"]).calibration.range?.lloq == 16.0
}

test "what an excluded well read makes no difference to anything else" (seed: u64) {
  made = random_plate.from_seed(seed)
  (excluded, weighting) = (made.wells_to_exclude(seed), each(Weighting.all))
  var rng = random.new(seed), cells = copy made.cells
  others: List<Reading> = [:missing, :saturated, :density(-100.0), :density(0.7), :density(100.0)]
  for well in excluded { cells[well] = others[rng.below(others.size)] }

  (one, other) =
    (made.report(excluded, weighting), Plate { ..made, cells }.report(excluded, weighting))
  expect one?.blank_mean == other?.blank_mean and one?.calibration == other?.calibration
  expect one?.groups == other?.groups
  for well in plate.all_wells {
    if not excluded.has(well) { expect one?.wells.get(well) == other?.wells.get(well) }
  }
}

// The layout that leaves them out is analyzed with no exclusions, so this doesn't rest on that
// code.
test "excluding wells gives the numbers that calling them empty does" (seed: u64) {
  made = random_plate.from_seed(seed)
  (excluded, weighting) = (made.wells_to_exclude(seed), each(Weighting.all))
  var roles = copy made.roles
  for well in excluded { roles[well] = :empty }

  (found, plain) = (made.report(excluded, weighting), Plate { ..made, roles }.report([], weighting))
  expect found?.calibration.fit == plain?.calibration.fit
  expect found?.calibration.levels == plain?.calibration.levels
  (some(report), some(wanted)) = (found, plain) else return
  expect report.wells.map(well => (well.residual, well.amount))
    == wanted.wells.map(well => (well.residual, well.amount))

  for group in wanted.groups {
    same = report.groups.first_where(candidate => candidate.role == group.role)
    expect same?.mean == group.mean and same?.cv_percent == group.cv_percent
    expect same?.flags.has(:incomplete_replicates) == group.flags.has(:incomplete_replicates)
  }
}

test "a lab's limits change no number, and flag what's outside them" (seed: u64) {
  made = random_plate.from_seed(seed)
  (lab, choices) = (made.lab_limits(seed), each(revision.Choices {}, made.choices(seed)))
  (excluded, weighting) = (choices.excluded_wells(), choices.weighting)
  (found, plain) = (made.report(excluded, weighting, lab), made.report(excluded, weighting))
  expect found?.blank_mean == plain?.blank_mean and found?.calibration.fit == plain?.calibration.fit
  expect found?.calibration.levels == plain?.calibration.levels
  (some(report), some(before)) = (found, plain) else return

  for i, well in report.wells {
    expect WellResult { ..well, flags: before.wells[i].flags } == before.wells[i]
    expect_flags_follow(lab, well.amount, well.flags, before.wells[i].flags)
    if well.amount is some(amount)
        and is_inside(lab, amount)
        and report.calibration.range is not none {
      expect well.flags == before.wells[i].flags
    }
  }

  expect report.groups.size == before.groups.size
  for i, group in report.groups {
    expect Group { ..group, flags: before.groups[i].flags } == before.groups[i]
    expect_flags_follow(lab, group.mean, group.flags, before.groups[i].flags)
  }

  if report.calibration.range is some(range) {
    expect report.calibration.levels.all(
      level => level.is_acceptable or not (range.lloq <= level.concentration <= range.uloq)
    )
  }
}

fn is_inside(lab: LabLimits, amount: Amount) -> Bool {
  not (lab.lloq is some(lloq) and amount.measured < lloq)
    and not (lab.uloq is some(uloq) and amount.measured > uloq)
}

// `before` has the flags that the same well or group gets with no limits.
fn expect_flags_follow(lab: LabLimits, amount: Amount?, flags: [Flag], before: [Flag]) {
  measured = amount?.measured else {
    expect flags == before
    return
  }

  if lab.lloq is some(lloq) and measured < lloq { expect flags.has(:below_lloq) }
  if lab.uloq is some(uloq) and measured > uloq { expect flags.has(:above_uloq) }
  expect flags.all(flag => flags.count(other => other == flag) == 1)
  for flag in before {
    expect flags.has(flag)
      or (flag is :below_lloq | :above_uloq and flags.has(:no_quantifiable_range))
  }
}
