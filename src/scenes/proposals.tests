// Opening a proposal, and finding it.
import json
import server/scenarios { anonymous, as_user }
import /src/main { with_server }
import ./helpers/running { log_in, start_with_clerk }
import ./helpers/town_rules { Rules, put_rules, short_rules }
import ./helpers/towns { Town, open_proposal, set_up_town }

test "a clerk opens a proposal for an applicant, and anyone can find it" with scenarios {
  with_server(() => {
    town = set_up_town()
    expect open_proposal(town.applicant, "Shed", "ann").status() == 403
    expect open_proposal(town.clerk, "Shed", "nobody").status() == 400
    expect open_proposal(town.clerk, "Shed", "clerk").status() == 400
    expect open_proposal(town.clerk, " ", "ann").status() == 400
    expect open_proposal(town.clerk, "Shed", "ann").status() == 201

    expect anonymous().get(town.path).text_at("applicant") == "ann"
    expect anonymous().get("/proposals/unknown").status() == 404
    first = anonymous().get("/proposals?limit=1")
    expect first.text_at("proposals.0.title") == "Shed"
    expect anonymous().get("/proposals?cursor={first.text_at("next")}").text_at("proposals.0.title")
      == "Barn"
  })
}

test "a name that looks like an email address is a name like any other" with scenarios {
  with_server(() => {
    town = set_up_town()
    name = each("bob@example.com", "A@B Builders")
    login = json.object().put("name", name).put("password", "a long password").finish()
    applicant = as_user("applicant").with_login(anonymous().post("/join", login))
    start_with_clerk("dana@example.com")

    opened = open_proposal(town.clerk, "Shed", name)
    expect opened.status() == 201
    theirs = Town { ..town, applicant, path: "/proposals/{opened.text_at("id")}" }
    expect theirs.add_exhibit("plan", "a").status() == 201
    expect theirs.sent_by(town.applicant).add_exhibit("plan", "b").status() == 403

    in_capitals = open_proposal(town.clerk, "Shed", name.replace("bob", "BOB").replace("ui", "UI"))
    expect (in_capitals.status(), in_capitals.text_at("applicant")) == (201, name)
    expect open_proposal(town.clerk, "Shed", "carol@example.com").status() == 400

    for_a_clerk = open_proposal(town.clerk, "Shed", "dana@example.com")
    expect for_a_clerk.status() == 400 and for_a_clerk.contains("a clerk can't be an applicant")
  })
}

test "a proposal needs the town's rules, and fixes its time zone" with scenarios {
  with_server(() => {
    clerk = log_in("clerk")
    expect open_proposal(clerk, "Barn", "ann").text_at("error") == "no_town_rules"
    in_utc = Rules { ..short_rules, time_zone: "UTC" }
    expect put_rules(clerk, in_utc).status() == 200
    _ = set_up_town()
    expect put_rules(clerk, in_utc).status() == 409
  })
}
