// Reading the server's replies, for the scenes to share.
import json
import server/scenarios { Reply, TestClient }
import /src/numbers
import /src/sample_plate { at }
import /src/shown

// A well, or a group of replicates. A sample that has several dilutions is named by `diluted`.
pub type Subject = well(Text) | standard(F64) | sample(Text) | diluted(Text, F64)

// Returns where the reply has this well or group, for `Reply.json_at`.
pub fn path_of(reply: Reply, subject: Subject) -> Text {
  if subject is :well(name) { return "results.wells.{at(name)}" }

  parsed = json.parse(reply.body)
  matches = parsed.at("results").at("groups").list(f: group => subject.is_group(group))
  expect (subject, matches.count(is_match => is_match)) == (subject, 1)
  "results.groups.{matches.find(true) else panic("one group matches")}"
}

fn Subject.is_group(self, group: json.Node) -> Bool {
  sample = group.at("sample").opt_text()
  match self {
    :well(_) => false
    :standard(nominal) => group.at("nominal").opt_float() == nominal
    :sample(name) => sample == name
    :diluted(name, factor) => sample == name and group.at("dilution").opt_float() == factor
  }
}

// Returns one of a well's or a group's fields, as JSON.
pub fn field_of(reply: Reply, subject: Subject, field: Str) -> Text {
  reply.json_at("{path_of(reply, subject)}.{field}")
}

// Returns one of a well's or a group's numbers to this many digits, or "" if it's left out.
pub fn number_of(reply: Reply, subject: Subject, field: Str, digits: Int = 4) -> Text {
  rounded_at(reply, "{path_of(reply, subject)}.{field}", digits)
}

// The same, for a number about the whole plate, such as "curve.c".
pub fn result_in(reply: Reply, path: Str, digits: Int = 4) -> Text {
  rounded_at(reply, "results.{path}", digits)
}

fn rounded_at(reply: Reply, path: Str, digits: Int) -> Text {
  parsed = json.parse(reply.body)
  var node = parsed.root()
  for step in path.split('.') {
    node = if step.to_int() is some(index) { node.item(index) } else { node.at(step) }
  }

  numbers.rounded(node.opt_float() else return "", digits)
}

// Returns the concentration and the flags of a well or a group.
pub fn verdict(reply: Reply, subject: Subject) -> (Text, Text) {
  (number_of(reply, subject, "concentration"), field_of(reply, subject, "flags"))
}

pub fn range_in(reply: Reply) -> (Text, Text) {
  (reply.json_at("results.lloq"), reply.json_at("results.uloq"))
}

pub fn failed_standards(reply: Reply) -> List<F64> {
  parsed = json.parse(reply.body)
  levels = parsed
    .at("results")
    .at("levels")
    .list(f: level => (level.at("nominal").float(), level.at("is_acceptable").bool()))
  levels.filter_map(((nominal, is_acceptable)) => if is_acceptable { none } else { some(nominal) })
}

pub fn lab_limits_in(reply: Reply) -> (Text, Text) {
  (reply.json_at("lab_lloq"), reply.json_at("lab_uloq"))
}

// Returns a well's cells, by heading, from the sheet of the run or the revision at `path`.
pub fn sheet_row(client: TestClient, path: Str, well: Str) -> Map<Text, Text> {
  shown.sheet_rows(client.get("{path}/results.csv").body)[at(well)]
}

pub fn range_in_row(row: Map<Text, Text>) -> (Text, Text) { (row["lloq"], row["uloq"]) }

pub fn revision_in_row(row: Map<Text, Text>) -> (Text, Text, Text) {
  (row["revision"], row["weighting"], row["exclusion_reason"])
}
