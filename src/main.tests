// These tests run the real server on a simulated network, disk and clock.
import server/access_test { Customer }
import server/request_search
import server/scenarios { Reply, TestClient, anonymous, as_user, day, kill, start, wait }

fn with_server(scenario: fn()) { scenarios.run(main, scenario) }

fn sign_up(name: Str) -> TestClient {
  as_user(name).with_login(anonymous().post("/join", "name={name}&password={name}+password", :form))
}

fn log_in(name: Str) -> TestClient {
  as_user(name)
    .with_login(anonymous().post("/login", "name={name}&password={name}+password", :form))
}

test "a game needs a name, and lasts 15 years unless it asks for 1 to 40" with scenarios {
  with_server(() => {
    ann = sign_up("ann")
    expect ann.post("/games", `{"name":"Millbrook"}`).int_at("years") == 15
    expect ann.post("/games", `{"name":"Millbrook","years":40}`).int_at("years") == 40
    for body in [`{"name":""}`, `{"name":"M","years":0}`, `{"name":"M","years":41}`] {
      expect ann.post("/games", body).status() == 400
    }
  })
}

// A customer is a committee.
fn set_up_customer(name: Str) -> Customer {
  (chair, spare) = (sign_up(name), log_in(name))
  Customer { people: [chair], leavers: [(spare, spare.new_request("POST", "/logout", ""))] }
}

test "each route keeps committees apart" with scenarios {
  set_time_limit(5m)
  access_test.run(with_server, set_up_customer)
}

test "no sequence of requests breaks a rule" (seed: request_search.Seed) with scenarios {
  request_search.run(with_server, seed, set_up_customer)
}

test "an old session needs the password to delete the account" with scenarios {
  with_server(() => {
    ann = sign_up("ann")
    wait(day)
    expect ann.delete("/me").status() == 403
    expect ann.call("DELETE", "/me", `{"password":"ann password"}`).status() == 204
  })
}
