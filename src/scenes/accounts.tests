// Accounts, and removing a clerk.
import server/scenarios { anonymous, kill, start }
import /src/main { with_server }
import ./helpers/running { log_in, sign_up, start_with_clerk, try_log_in }
import ./helpers/town_rules { put_rules, short_rules }
import ./helpers/towns { display_site_plan_on_1_march, open_proposal, set_up_town }

// Accounts

test "a new password replaces the old one" with scenarios {
  with_server(() => {
    change = `{"password":"clerk password","new_password":"another secret"}`
    expect log_in("clerk").put("/me/password", change).status() == 200
    expect anonymous().post("/login", "name=clerk&password=clerk+password", :form).status() == 401
    expect anonymous().post("/login", "name=clerk&password=another+secret", :form).status() == 200
  })
}

test "a token is no good after a logout, and a new login's is" with scenarios {
  with_server(() => {
    town = display_site_plan_on_1_march()
    expect town.applicant.post("/logout", "").status() == 204
    expect town.add_exhibit("photo", "b").status() == 401
    expect town.sent_by(log_in("ann")).add_exhibit("photo", "b").status() == 201
  })
}

// Removing a clerk

test "a removed clerk is shut out for good, and what they recorded stands" with scenarios {
  with_server(() => {
    town = set_up_town()
    _ = (town.add_exhibit("plan", "first"), town.replace(1, "second"), town.replace(1, "third"))
    name = each("dana", "dana@example.com")
    start_with_clerk(name)
    dana = town.sent_by(log_in(name))
    expect dana.classify(1, 2, "minor").status() == 201

    // She's removed, named again, and then set as the clerk to add.
    for (added, removed) in [(name, name), ("clerk", name), (name, "")] {
      start_with_clerk(added, removed)
      expect dana.classify(1, 2, "substantial").status() == 401
      expect (try_log_in(name).status(), try_log_in(name).text_at("error")) == (403, "shut_out")
      expect anonymous().post("/join", "name={name}&password=another+secret", :form).status() == 409
      expect open_proposal(town.clerk, "Shed", name).status() == 400
      expect town.classify(1, 3, "minor").status() == 201
      expect town.read("/exhibits/1").text_at("versions.1.change") == "minor"
      scenarios.power_loss()
    }
  })
}

test "the last clerk can be removed, and the settings can add another" with scenarios {
  with_server(() => {
    town = set_up_town()
    start(["REMOVE_CLERK=CLERK"])
    expect put_rules(town.clerk, short_rules).status() == 401
    expect anonymous().get("/town").body == short_rules.json()

    start_with_clerk("dana", removed: "clerk")
    expect put_rules(log_in("dana"), short_rules).status() == 200
  })
}

test "a name that was never a clerk's stops the start, and changes no account" with scenarios {
  with_server(() => {
    town = set_up_town()
    _ = sign_up("bob@example.com")
    kill()
    name = each("ann", "bob@example.com", "nobody", "dana")
    stopped =
      scenarios.run_command("CLERK_NAME=dana CLERK_PASSWORD='dana password' REMOVE_CLERK={name}")
    expect stopped.exit_code == 2 and stopped.stderr.contains("REMOVE_CLERK")

    start([])
    expect town.add_exhibit("plan", "a").status() == 201
    expect put_rules(town.clerk, short_rules).status() == 200
    expect try_log_in("dana").status() == 401
  })
}
