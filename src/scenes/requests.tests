// What a scientist sends to the server, for the scenes to share.
import json
import multipart
import server/scenarios { Reply, TestClient, anonymous, as_user, becomes_true }
import /src/example_plate { example_export, example_layout }
import /src/revision
import /src/sample_plate { export_text, layout_text }

pub fn sign_up(name: Str) -> TestClient {
  as_user(name).with_login(anonymous().post("/join", "name={name}&password={name}+password", :form))
}

pub fn log_in(name: Str) -> TestClient {
  as_user(name)
    .with_login(anonymous().post("/login", "name={name}&password={name}+password", :form))
}

pub fn post_form(client: TestClient, parts: [multipart.Part], path: Str = "/runs") -> Reply {
  form = multipart.encode(parts)
  client.with_header("content-type", form.content_type).call_with_bytes("POST", path, form.body)
}

pub fn file_parts(raw_export: [u8], plan: [u8]) -> List<multipart.Part> {
  [
    :file("export", "plate 7.txt", "text/plain", raw_export),
    :file("layout", "layout.csv", "text/csv", plan),
  ]
}

pub fn upload_files(
  client: TestClient,
  raw_export: [u8],
  plan: [u8],
  fields: [(Text, Text)] = [],
) -> Reply {
  var parts = file_parts(raw_export, plan)
  for (name, value) in fields { parts.push(:field(name, value)) }
  post_form(client, parts)
}

// Uploads the sample plate under this name, which also makes its export differ from any other.
pub fn upload(client: TestClient, name: Str) -> Reply {
  upload_files(client, "Plate: {name}\n{export_text()}", layout_text, [("name", copy name)])
}

// The form's fields for a lab's limits.
pub fn limits(lloq: Str?, uloq: Str?) -> List<(Text, Text)> {
  var fields = List<(Text, Text)>()
  if lloq is some(text) { fields.push(("lab_lloq", text)) }
  if uloq is some(text) { fields.push(("lab_uloq", text)) }
  fields
}

// Waits until nothing at `path` is pending. A run's own path lists all of its revisions.
pub fn wait_for_fits(client: TestClient, path: Str = "/runs") {
  expect becomes_true(2s, () => not client.get(path).contains("pending"))
}

// Uploads these files, or the example's, and returns the run's path once it has an outcome.
pub fn finished_run(
  client: TestClient,
  raw_export: Str = example_export,
  plan: Str = example_layout,
  fields: [(Text, Text)] = [],
) -> Text {
  id = upload_files(client, raw_export, plan, fields).text_at("id")
  wait_for_fits(client)
  "/runs/{id}"
}

// The body of a request for a revision.
pub fn excluding(wells: [Str], reason: Str = "bubble", weighting: Text = "none") -> Text {
  exclude = wells.map(well => revision.AskedExclusion { well, reason })
  json.encode(revision.Asked { exclude, weighting })
}

// Returns the revision's number.
pub fn revise(client: TestClient, run: Str, body: Str) -> Int {
  reply = client.post("{run}/revisions", body)
  expect reply.status() == 202
  reply.int_at("revision")
}

// Returns the revision's path, once it and the rest of the run's have their outcomes.
pub fn revised(client: TestClient, run: Str, body: Str) -> Text {
  number = revise(client, run, body)
  wait_for_fits(client, run)
  "{run}/revisions/{number}"
}
