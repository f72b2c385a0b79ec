import ./random_plate
import ./shown

data Body is Json { results: Results }

test "the JSON shows every well and group of any plate" (seed: u64) {
  report = random_plate.from_seed(seed).report() else return
  shown.expect_json_shows(json.encode(Body { results: results_of(report) }), report)
}
