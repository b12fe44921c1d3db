// These tests run the real server on a simulated network, disk and clock. Each starts on Monday
// 2027-03-01, just after 09:00 UTC, which is 04:00 in the town.
import server/scenarios { Reply, TestClient, anonymous, as_user, day, kill, start, wait }

fn with_server(scenario: fn()) {
  scenarios.run(main, settings: ["CLERK_NAME=clerk", "CLERK_PASSWORD=clerk password"], scenario)
}

fn sign_up(name: Str) -> TestClient {
  as_user(name).with_login(anonymous().post("/join", "name={name}&password={name}+password", :form))
}

fn log_in(name: Str) -> TestClient {
  as_user(name)
    .with_login(anonymous().post("/login", "name={name}&password={name}+password", :form))
}

const town_rules = `{"time_zone":"America/New_York","display_periods":{"plan":3,"study":5},`
  + `"display_weekdays":["monday","tuesday","wednesday","thursday","friday"],`
  + `"hearing_weekdays":["monday","tuesday","wednesday","thursday","friday"],`
  + `"holidays":["2027-03-17"]}`

// Accounts

test "a new password replaces the old one" with scenarios {
  with_server(() => {
    change = `{"password":"clerk password","new_password":"another secret"}`
    expect log_in("clerk").put("/me/password", change).status() == 200
    expect anonymous().post("/login", "name=clerk&password=clerk+password", :form).status() == 401
    expect anonymous().post("/login", "name=clerk&password=another+secret", :form).status() == 200
  })
}

// The town's rules

test "only a clerk sets the town's rules, and anyone can read them" with scenarios {
  with_server(() => {
    expect anonymous().put("/town", town_rules).status() == 401
    expect sign_up("ann").put("/town", town_rules).status() == 403
    expect anonymous().get("/town").status() == 404
    expect log_in("clerk").put("/town", town_rules).status() == 200

    kill()
    start([])
    expect anonymous().get("/town").body == town_rules
  })
}

test "rules that make no sense are refused" with scenarios {
  with_server(() => {
    clerk = log_in("clerk")
    mistakes = [
      ("America/New_York", "Mars/Olympus"),
      (`"plan":3`, `"plan":0`),
      (`"plan":3,"study":5`, ""),
      (`["monday","tuesday","wednesday","thursday","friday"]`, "[]"),
      ("2027-03-17", "2027-02-30"),
    ]

    for (right, wrong) in mistakes {
      expect clerk.put("/town", town_rules.replace(right, wrong)).status() == 400
    }
  })
}
