// These tests run the real server on a simulated network, disk and clock.
import multipart
import server/access_test { Customer }
import server/request_search
import server/scenarios { Reply, TestClient, anonymous, as_user, day, wait }

fn with_server(scenario: fn()) { scenarios.run(main, scenario) }

fn sign_up(name: Str) -> TestClient {
  as_user(name).with_login(anonymous().post("/join", "name={name}&password={name}+password", :form))
}

fn log_in(name: Str) -> TestClient {
  as_user(name)
    .with_login(anonymous().post("/login", "name={name}&password={name}+password", :form))
}

fn post_form(client: TestClient, parts: [multipart.Part]) -> Reply {
  form = multipart.encode(parts)
  client.with_header("content-type", form.content_type).call_with_bytes("POST", "/runs", form.body)
}

fn upload(client: TestClient, name: Str) -> Reply {
  post_form(client, [:field("name", name), :file("export", "plate.csv", "text/csv", "densities")])
}

test "an upload needs a signed-in scientist and an export" with scenarios {
  with_server(() => {
    ann = sign_up("ann")
    expect upload(ann, "IL-6").status() == 202
    expect upload(anonymous(), "IL-6").status() == 401
    expect upload(ann, "x".repeat(201)).text_at("field") == "name"
    expect post_form(ann, [:field("name", "IL-6")]).text_at("field") == "export"
  })
}

// Creates one customer, which here is a single scientist. The next two tests find each route by
// themselves, but can't make up an upload.
fn set_up_customer(name: Str) -> Customer {
  (owner, spare) = (sign_up(name), log_in(name))
  expect upload(owner, "{name}'s plate").status() == 202
  Customer { people: [owner], leavers: [(spare, spare.new_request("POST", "/logout", ""))] }
}

// This fails if one customer can see or change another's data.
test "each route keeps customers apart" with scenarios {
  set_time_limit(5m)
  access_test.run(with_server, set_up_customer)
}

// This sends thousands of generated requests, and fails if one breaks a rule in state.stet, causes
// a panic or gets a 500.
test "no sequence of requests breaks a rule" (seed: request_search.Seed) with scenarios {
  request_search.run(with_server, seed, set_up_customer)
}

test "an old session needs the password to delete the account" with scenarios {
  with_server(() => {
    ann = sign_up("ann")
    wait(day)
    expect ann.delete("/me").status() == 403
    expect ann.call("DELETE", "/me", `{"password":"ann password"}`).status() == 204
  })
}
