// A run as JSON. Responses have their own types, so that what's stored can change separately.
import json { Json }
import ./analysis { Group, Rejection, Report, WellResult }
import ./calibration { Level }
import ./curve { Curve }
import ./flags { Flag }
import ./plate { Well, well_count }
import ./revision { Choices, RevisionNumber }
import ./state { Outcome, Revision, Run }

pub type Status = pending | fitted | rejected

pub fn status_of(outcome: Outcome?) -> Status {
  match outcome {
    none => :pending
    some(:fitted(_)) => :fitted
    some(:rejected(_)) => :rejected
  }
}

pub data RunView is Json {
  id: Text,
  name: Text,
  uploaded_at: Moment,
  unit: Text,
  max_cv: F64,
  lab_lloq: F64?,
  lab_uloq: F64?,
  export_sha256: Text,
  revision: Int,
  weighting: Text,
  exclude: List<ExclusionView>,
  status: Status,
  reason: Rejection?,
  results: Results?,
  revisions: List<RevisionView>,
}

pub data ExclusionView { well: Text, reason: Text }

pub data RevisionView {
  revision: Int,
  created_at: Moment,
  status: Status,
  weighting: Text,
  exclude: List<ExclusionView>,
}

pub data Results {
  blank_mean: F64,
  curve: CurveView,
  lloq: F64?,
  uloq: F64?,
  levels: List<LevelView>,
  groups: List<GroupView>,
  wells: List<WellView>,
}

pub data CurveView { a: F64, b: F64, c: F64, d: F64, iterations: Int, sum_of_squares: F64 }
pub data LevelView { nominal: F64, recovery_percent: F64?, is_acceptable: Bool }

pub data GroupView {
  role: Text,
  sample: Text?,
  nominal: F64?,
  dilution: F64?,
  wells: List<Text>,
  measured: F64?,
  concentration: F64?,
  cv_percent: F64?,
  flags: List<Flag>,
}

pub data WellView {
  well: Text,
  role: Text,
  sample: Text?,
  nominal: F64?,
  dilution: F64?,
  density: F64?,
  response: F64?,
  residual: F64?,
  measured: F64?,
  concentration: F64?,
  flags: List<Flag>,
  exclusion_reason: Text?,
}

// Shows revision `number`, which has these choices and this outcome.
pub fn of(
  id: Str,
  run: Run,
  number: RevisionNumber,
  choices: Choices,
  outcome: Outcome?,
  take revisions: List<RevisionView>,
) -> RunView {
  claim result.revision == number and result.weighting == choices.weighting.label
  claim shows_exclusions(result.exclude, choices)
  claim result.lab_lloq == run.inputs.lab.lloq and result.lab_uloq == run.inputs.lab.uloq
  claim match outcome {
    some(:fitted(report)) => result.results is some(shown) and shows_report(shown, report, choices)
    else => result.results is none
  }

  RunView {
    id,
    name: run.inputs.name,
    uploaded_at: run.uploaded_at,
    unit: run.inputs.unit,
    max_cv: run.inputs.max_cv,
    lab_lloq: run.inputs.lab.lloq,
    lab_uloq: run.inputs.lab.uloq,
    export_sha256: run.raw_export.sha256,
    revision: number,
    weighting: choices.weighting.label,
    exclude: exclusion_views(choices),
    status: status_of(outcome),
    reason: if outcome is some(:rejected(why)) { why } else { none },
    results: if outcome is some(:fitted(report)) { results_of(report, choices) } else { none },
    revisions,
  }
}

pub fn of_revision(number: RevisionNumber, revised: Revision, outcome: Outcome?) -> RevisionView {
  RevisionView {
    revision: number,
    created_at: revised.created_at,
    status: status_of(outcome),
    weighting: revised.choices.weighting.label,
    exclude: exclusion_views(revised.choices),
  }
}

fn exclusion_views(choices: Choices) -> List<ExclusionView> {
  choices.exclude.map(exclusion => ExclusionView {
    well: well_name(exclusion.well),
    reason: exclusion.reason,
  })
}

fn well_name(well: Well) -> Text { "{plate.name(well)}" }

fn results_of(report: Report, choices: Choices) -> Results {
  claim shows_report(result, report, choices)

  (fit, range) = (report.calibration.fit, report.calibration.range)
  Results {
    blank_mean: report.blank_mean,
    curve: CurveView {
      a: fit.curve.a,
      b: fit.curve.b,
      c: fit.curve.c,
      d: fit.curve.d,
      iterations: fit.iterations,
      sum_of_squares: fit.sum_of_squares,
    },
    lloq: range?.lloq,
    uloq: range?.uloq,
    levels: report.calibration.levels.map(level => LevelView {
      nominal: level.concentration,
      recovery_percent: level.recovery_percent,
      is_acceptable: level.is_acceptable,
    }),
    groups: report.groups.map(group_view),
    wells: List.filled_by(well_count, well => well_view(Well(well), report.wells[well], choices)),
  }
}

fn group_view(group: Group) -> GroupView {
  GroupView {
    role: group.role.word(),
    sample: group.role.sample_name(),
    nominal: group.role.nominal(),
    dilution: group.role.dilution(),
    wells: group.wells.map(well_name),
    measured: group.mean?.measured,
    concentration: group.mean?.concentration,
    cv_percent: group.cv_percent,
    flags: group.flags,
  }
}

fn well_view(well: Well, found: WellResult, choices: Choices) -> WellView {
  WellView {
    well: well_name(well),
    role: found.role.word(),
    sample: found.role.sample_name(),
    nominal: found.role.nominal(),
    dilution: found.role.dilution(),
    density: found.density,
    response: found.response,
    residual: found.residual,
    measured: found.amount?.measured,
    concentration: found.amount?.concentration,
    flags: found.flags,
    exclusion_reason: choices.reason_for(well),
  }
}

// Whatever a revision's status, each well that it excludes is listed with its reason.
spec fn shows_exclusions(shown: [ExclusionView], choices: Choices) -> Bool {
  shown.size == choices.exclude.size and every i, exclusion in choices.exclude {
    shown[i].well == well_name(exclusion.well) and shown[i].reason == exclusion.reason
  }
}

// Every well and every group is shown, with its own numbers and all of its flags, beside the curve
// and the limits that they came from.
spec fn shows_report(shown: Results, report: Report, choices: Choices) -> Bool {
  Curve { a, b, c, d } = report.calibration.fit.curve
  (levels, range) = (report.calibration.levels, report.calibration.range)
  identical(shown.blank_mean, report.blank_mean)
    and identical(
      (shown.curve.a, shown.curve.b, shown.curve.c, shown.curve.d),
      (F64(a), F64(b), F64(c), F64(d)),
    )
    and identical((shown.lloq, shown.uloq), (range?.lloq, range?.uloq))
    and shown.levels.size == levels.size
    and (every i, level in levels { shows_level(shown.levels[i], level) })
    and shown.groups.size == report.groups.size
    and (every i, group in report.groups { shows_group(shown.groups[i], group) })
    and shown.wells.size == well_count
    and (every at, well in shown.wells {
      report.wells.get(at) is some(found)
        and shows_well(well, found)
        and well.exclusion_reason == choices.reason_for(at)
    })
}

spec fn shows_level(shown: LevelView, level: Level) -> Bool {
  identical(shown.nominal, level.concentration)
    and identical(shown.recovery_percent, level.recovery_percent)
    and shown.is_acceptable == level.is_acceptable
}

spec fn shows_group(shown: GroupView, group: Group) -> Bool {
  identical(shown.measured, group.mean?.measured)
    and identical(shown.concentration, group.mean?.concentration)
    and identical(shown.cv_percent, group.cv_percent)
    and shown.flags == group.flags
}

spec fn shows_well(shown: WellView, found: WellResult) -> Bool {
  identical(shown.density, found.density)
    and identical(shown.response, found.response)
    and identical(shown.residual, found.residual)
    and identical(shown.measured, found.amount?.measured)
    and identical(shown.concentration, found.amount?.concentration)
    and shown.flags == found.flags
}
