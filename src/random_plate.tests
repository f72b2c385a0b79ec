// Plates made from a seed, for the tests to share. Their wells are scattered, and some are noisy,
// far out of range, saturated or unread.
import csv
import random
import ./analysis { Report }
import ./calibration { LabLimit, LabLimits }
import ./fitting { Weighting }
import ./flags
import ./label { Label }
import ./layout { Concentration, Dilution, Role, SampleName }
import ./layout_file
import ./plate { Well }
import ./readings { Density, Reading, Readings }
import ./replicates { MaxCv }
import ./revision { Choices, Exclusion }

// `roles` and `cells` are indexed by well.
pub data Plate { roles: List<Role>, cells: List<Reading>, max_cv: MaxCv }

// Each of these needs some care in a CSV file or in JSON.
const samples: List<Text> = ["serum", "=1+1", "007", `lot "B", 2`, "µ\nline"]

pub fn from_seed(seed: u64) -> Plate {
  var rng = random.new(seed)
  lowest = pick(edit rng, [1e-12, 0.5, 1e9])
  roles = scattered_roles(edit rng, lowest)

  (a, d) = pick(edit rng, [(0.1, 2.5), (3.0, 0.2)])
  (b, c) = (0.6 + rng.float(), lowest * 16.0)
  noise = pick(edit rng, [0.0, 0.01, 0.05, 0.2])
  var cells = List<Reading>()
  for role in roles {
    held = role.nominal() else c * 1000.0.pow(2.0 * rng.float() - 1.0)
    exact = if role is :blank { 0.05 } else { 0.05 + d + (a - d) / (1.0 + (held / c).pow(b)) }
    cells.push(match rng.below(30) {
      0 => :saturated
      1 => :missing
      else => :density(Density(exact * (1.0 + noise * (2.0 * rng.float() - 1.0))))
    })
  }

  Plate { roles, cells, max_cv: MaxCv(pick(edit rng, [5.0, 20.0, 150.0])) }
}

fn scattered_roles(edit rng: random.Rng, lowest: F64) -> List<Role> {
  var roles = List<Role>.filled(1 + rng.below(3), :blank)
  for step in rng.below(2)..6 + rng.below(4) {
    known = if step == 0 { 0.0 } else { lowest * 2.0.powi(step) }
    roles.grow_by(1 + rng.below(3), :standard(Concentration(known)))
  }

  while roles.size < plate.well_count {
    sample = SampleName("{pick(edit rng, samples)}{pick(edit rng, ["", "1", "2", "3"])}")
    roles.push(match rng.below(6) {
      0 => :empty
      1 => :control(sample)
      else => :unknown(sample, Dilution(pick(edit rng, [1.0, 2.5, 1e6])))
    })
  }

  rng.shuffle(edit roles)
  roles
}

fn pick<T: Copy + Owned>(edit rng: random.Rng, choices: [T]) -> T {
  choices[rng.below(choices.size)]
}

// This doesn't use `plate.name`, which the program does.
pub fn well_name(well: Int) -> Text { "{Char("ABCDEFGH"[well / 12])}{well % 12 + 1}" }

// A role's word, sample, nominal concentration and dilution.
pub table described(role: Role) -> (Text, Text?, F64?, F64?) {
  :blank                   => ("blank", none, none, none)
  :standard(known)         => ("standard", none, known, none)
  :control(sample)         => ("control", sample, none, none)
  :unknown(sample, factor) => ("unknown", sample, none, factor)
  :empty                   => ("empty", none, none, none)
}

pub fn Plate.layout_text(self) -> Text {
  var file = csv.Writer.for_programs(',')
  file.write_row(["wells", "role", "sample", "concentration", "dilution"])
  for well, role in @roles {
    (word, sample, nominal, dilution) = described(role)
    file.write_row([well_name(well), word, sample else "", written(nominal), written(dilution)])
  }

  file.take_text()
}

fn written(number: F64?) -> Text { "{number else return ""}" }

pub fn Plate.export_text(self) -> Text {
  var text = ",1,2,3,4,5,6,7,8,9,10,11,12"
  for well, cell in @cells {
    if well % 12 == 0 { text.add("\n{well_name(well)[..1]}") }
    text.add(match cell {
      :density(density) => ",{density}"
      :saturated => ",OVRFLW"
      :missing => ","
    })
  }

  text
}

// Some of the wells that are in use, in order. They leave a blank and five standards.
pub fn Plate.wells_to_exclude(self, seed: u64) -> List<Well> {
  var rng = random.new(seed), chosen = List<Well>()
  one_in = pick(edit rng, [2, 5, 20])
  for well in plate.all_wells {
    if @roles[well] is :empty or rng.below(one_in) != 0 { continue }
    left = plate.all_wells.filter(at => at != well and not chosen.has(at)).map(at => @roles[at])
    standards = Set.of(left.filter_map(role => role.nominal()?.bits()))
    if left.has(:blank) and standards.size >= 5 { chosen.push(well) }
  }

  chosen
}

const reasons: List<Text> = ["bubble", "=1+1", "007", `tip "B", 2`, "<µ> & dust"]

pub fn Plate.choices(self, seed: u64) -> Choices {
  var rng = random.new(seed)
  exclude =
    @wells_to_exclude(seed).map(well => Exclusion { well, reason: Label(pick(edit rng, reasons)) })
  Choices { exclude, weighting: pick(edit rng, Weighting.all) }
}

// Either limit may be left out, or be on a standard, between two or beyond them all.
pub fn Plate.lab_limits(self, seed: u64) -> LabLimits {
  var rng = random.new(seed)
  nominals = @roles.filter_map(role => role.nominal()).filter(nominal => nominal > 0.0)
  low = pick(edit rng, nominals) * pick(edit rng, [0.1, 0.7, 1.0])
  high = low * pick(edit rng, [1.5, 4.0, 16.0, 1000.0])
  LabLimits {
    lloq: if rng.below(4) > 0 { LabLimit(low) } else { none },
    uloq: if rng.below(4) > 0 { LabLimit(high) } else { none },
  }
}

// Returns none if the plate is rejected.
pub fn Plate.report(
  self,
  excluded: [Well] = [],
  weighting: Weighting = :equal,
  lab: LabLimits = LabLimits {},
) -> Report? {
  (plan, read) = (layout_file.parse(@layout_text()).plan, readings.parse(@export_text()))
  expect plan.roles == @roles and read.wells == @cells
  analysis.analyze(plan, read, @max_cv, excluded, weighting, lab) catch _ { return none }
}

// Otherwise, the tests that use these could pass without seeing much.
test "most plates are fitted, and between them they raise every flag but off_scale and excluded" {
  reports = List.filled_by(30, seed => from_seed(u64(seed))).filter_map(made => made.report())
  raised = Set.of(reports.flat_map(report => report.wells.flat_map(well => well.flags)))
  expect reports.size >= 20
  expect flags.Flag.all.filter(flag => not raised.has(flag)) == [:off_scale, :excluded]
}

test "most are still fitted with wells excluded, and some of those lose a whole standard" {
  var fitted = 0, with_lost_standard = 0
  for seed in 0..30 {
    made = from_seed(u64(seed))
    excluded = made.wells_to_exclude(u64(seed))
    report = made.report(excluded, :inverse_square) else continue
    fitted += 1
    lost = layout_file.parse(made.layout_text()).plan.nominals_lost_with(excluded)
    if report.wells.any(well => well.flags.has(:excluded)) and lost.size > 0 {
      with_lost_standard += 1
    }
  }

  expect fitted >= 20 and with_lost_standard >= 3
}

test "some labs' limits narrow the range, some leave it alone and some leave none" {
  var narrowed = 0, same = 0, lost = 0
  for seed in 0..60 {
    made = from_seed(u64(seed))
    own = made.report()?.calibration.range else continue
    match made.report(lab: made.lab_limits(u64(seed)))?.calibration.range {
      some(range) => if range == own { same += 1 } else { narrowed += 1 }
      none => lost += 1
    }
  }

  expect narrowed >= 10 and same >= 3 and lost >= 3
}
