import ./random_plate
import ./shown

data Body is Json { results: Results }

test "the JSON shows every well and group of any plate" (seed: u64) {
  made = random_plate.from_seed(seed)
  choices = each(Choices {}, made.choices(seed))
  report = made.report(choices.excluded_wells(), choices.weighting) else return
  shown.expect_json_shows(
    json.encode(Body { results: results_of(report, choices) }),
    report,
    choices,
  )
}
