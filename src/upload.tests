import ./example_plate { example_export, example_layout }
import ./sample_plate

// Saved runs are found by this, so the same upload would otherwise stop getting its run.
test "an upload with no lab limits has the fingerprint that it had before there were any" {
  inputs = sample_plate.inputs_of(example_export, example_layout)
  expect fingerprint(inputs, example_export, example_layout)
    == "c8c4654606e97822a5554dbfb0aa90e179c4b63322ecb1d1a2932efebdbe9ff0"
}
