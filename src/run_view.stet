// A run as JSON. Responses have their own types, so that what's stored can change separately.
import json { Json }
import ./analysis { Group, Rejection, Report, WellResult }
import ./flags { Flag }
import ./plate { Well }
import ./state { Outcome, Run }

pub type Status = pending | fitted | rejected

pub fn status_of(outcome: Outcome?) -> Status {
  match outcome {
    none => :pending
    some(:fitted(_)) => :fitted
    some(:rejected(_)) => :rejected
  }
}

pub data RunView is Json {
  id: Text,
  name: Text,
  uploaded_at: Moment,
  unit: Text,
  max_cv: F64,
  export_sha256: Text,
  status: Status,
  reason: Rejection?,
  results: Results?,
}

pub data Results {
  blank_mean: F64,
  curve: CurveView,
  lloq: F64?,
  uloq: F64?,
  levels: List<LevelView>,
  groups: List<GroupView>,
  wells: List<WellView>,
}

pub data CurveView { a: F64, b: F64, c: F64, d: F64, iterations: Int, sum_of_squares: F64 }
pub data LevelView { nominal: F64, recovery_percent: F64?, is_acceptable: Bool }

pub data GroupView {
  role: Text,
  sample: Text?,
  nominal: F64?,
  dilution: F64?,
  wells: List<Text>,
  measured: F64?,
  concentration: F64?,
  cv_percent: F64?,
  flags: List<Flag>,
}

pub data WellView {
  well: Text,
  role: Text,
  sample: Text?,
  nominal: F64?,
  dilution: F64?,
  density: F64?,
  response: F64?,
  residual: F64?,
  measured: F64?,
  concentration: F64?,
  flags: List<Flag>,
}

pub fn of(id: Str, run: Run, outcome: Outcome?) -> RunView {
  RunView {
    id,
    name: run.inputs.name,
    uploaded_at: run.uploaded_at,
    unit: run.inputs.unit,
    max_cv: run.inputs.max_cv,
    export_sha256: run.raw_export.sha256,
    status: status_of(outcome),
    reason: if outcome is some(:rejected(why)) { why } else { none },
    results: if outcome is some(:fitted(report)) { results_of(report) } else { none },
  }
}

fn results_of(report: Report) -> Results {
  (fit, range) = (report.calibration.fit, report.calibration.range)
  Results {
    blank_mean: report.blank_mean,
    curve: CurveView {
      a: fit.curve.a,
      b: fit.curve.b,
      c: fit.curve.c,
      d: fit.curve.d,
      iterations: fit.iterations,
      sum_of_squares: fit.sum_of_squares,
    },
    lloq: range?.lloq,
    uloq: range?.uloq,
    levels: report.calibration.levels.map(level => LevelView {
      nominal: level.concentration,
      recovery_percent: level.recovery_percent,
      is_acceptable: level.is_acceptable,
    }),
    groups: report.groups.map(group_view),
    wells: plate.all_wells.map(well => well_view(well, report.wells[well])),
  }
}

fn group_view(group: Group) -> GroupView {
  GroupView {
    role: group.role.word(),
    sample: group.role.sample_name(),
    nominal: group.role.nominal(),
    dilution: group.role.dilution(),
    wells: group.wells.map(well => "{plate.name(well)}"),
    measured: group.mean?.measured,
    concentration: group.mean?.concentration,
    cv_percent: group.cv_percent,
    flags: group.flags,
  }
}

fn well_view(well: Well, found: WellResult) -> WellView {
  WellView {
    well: "{plate.name(well)}",
    role: found.role.word(),
    sample: found.role.sample_name(),
    nominal: found.role.nominal(),
    dilution: found.role.dilution(),
    density: found.density,
    response: found.response,
    residual: found.residual,
    measured: found.amount?.measured,
    concentration: found.amount?.concentration,
    flags: found.flags,
  }
}
