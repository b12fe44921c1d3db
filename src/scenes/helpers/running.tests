// Signing in to the running server, moving its clock, and restarting it. A scene starts on Monday
// 2027-03-01, just after 09:00 UTC, which is 04:00 in the town.
import json
import server/scenarios { Reply, TestClient, anonymous, as_user, kill, move_clock, start }
import /src/model { midnight }

pub fn sign_up(name: Str) -> TestClient {
  as_user(name).with_login(anonymous().post("/join", "name={name}&password={name}+password", :form))
}

pub fn try_log_in(name: Str) -> Reply {
  anonymous().post("/login", "name={name}&password={name}+password", :form)
}

pub fn log_in(name: Str) -> TestClient { as_user(name).with_login(try_log_in(name)) }

pub fn server_time() -> Moment { Moment.from_ms(scenarios.checkpoint().at) }

pub fn go_to(moment: Moment) { move_clock(moment - server_time()) }

pub fn at_march(date: Int, after_midnight: Duration) -> Moment {
  midnight(date - 1) + after_midnight
}

// Moves the clock to 09:00 in the town.
pub fn go_to_march(date: Int) { go_to(at_march(date, 9h)) }

pub fn start_with_clerk(name: Str, removed: Str = "") {
  start(["CLERK_NAME={name}", "CLERK_PASSWORD={name} password", "REMOVE_CLERK={removed}"])
}

pub type Interruption = nothing | kill | power_loss | new_passwords

pub fn interrupt(how: Interruption) {
  match how {
    :nothing => {}
    :kill | :power_loss => {
      if how is :kill { kill() } else { scenarios.power_loss() }
      start([])
    }
    :new_passwords => for name in ["clerk", "ann"] {
      password = "{name} password"
      change = json.object().put("password", password).put("new_password", password).finish()
      expect log_in(name).put("/me/password", change).status() == 200
    }
  }
}
