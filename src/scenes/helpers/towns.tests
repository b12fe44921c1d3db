// A town to act in: the requests that its people send, and how a scene sets one up.
import json
import server/scenarios { Reply, TestClient, anonymous }
import ./replies { fields }
import ./running { at_march, go_to_march, log_in, sign_up }
import ./town_rules { Rules, put_rules, short_rules, tuesday_rules }

// A clerk, and one proposal with its applicant.
pub data Town { clerk: TestClient, applicant: TestClient, path: Text }

// Whatever the clerk or the applicant would send, `client` sends in their place.
pub fn Town.sent_by(self, client: TestClient) -> Town {
  Town { ..self, clerk: client, applicant: client }
}

pub fn Town.with_key(self, key: Str) -> Town {
  Town {
    ..self,
    clerk: @clerk.with_header("idempotency-key", key),
    applicant: @applicant.with_header("idempotency-key", key),
  }
}

// What the clerk and the applicant do

pub fn open_proposal(clerk: TestClient, title: Str, applicant: Str) -> Reply {
  clerk.post("/proposals", json.object().put("title", title).put("applicant", applicant).finish())
}

pub fn Town.with_another_proposal(self, title: Str = "Shed") -> Town {
  id = open_proposal(@clerk, title, "ann").text_at("id")
  Town { ..self, path: "/proposals/{id}" }
}

pub fn Town.revise(self, rules: Rules) { expect put_rules(@clerk, rules).status() == 200 }

pub fn Town.add_exhibit(self, kind: Str, contents: Str) -> Reply {
  @applicant.post(
    "{@path}/exhibits?title=The+{kind}&kind={kind}&filename={kind}.pdf",
    contents,
    :text,
  )
}

pub fn Town.replace(self, exhibit: Int, contents: Str) -> Reply {
  @applicant.post("{@path}/exhibits/{exhibit}/versions?filename=revised.pdf", contents, :text)
}

pub fn Town.classify(self, exhibit: Int, version: Int, change: Str) -> Reply {
  ruling = json.object().put("change", change).put("reason", "Compared").finish()
  @clerk.post("{@path}/exhibits/{exhibit}/versions/{version}/rulings", ruling)
}

pub fn Town.withdraw(self, exhibit: Int, version: Int, outcome: Str) -> Reply {
  withdrawal = json.object().put("outcome", outcome).put("reason", "Asked for").finish()
  @clerk.post("{@path}/exhibits/{exhibit}/versions/{version}/withdrawals", withdrawal)
}

pub fn Town.refile(self, exhibit: Int, kind: Str, reason: Str = "Misfiled") -> Reply {
  refiling = json.object().put("kind", kind).put("reason", reason).finish()
  @clerk.post("{@path}/exhibits/{exhibit}/refilings", refiling)
}

// `fields` is the inside of a JSON object.
pub fn Town.report_outage(self, fields: Str, reason: Str = "Storm") -> Reply {
  @clerk.post("/outages", `{"reason":` + json.quote(reason) + ",{fields}}")
}

// Returns the field that limits an outage to this proposal.
pub fn Town.scope(self) -> Text { `"proposal":` + json.quote(@path.trim_prefix("/proposals/")) }

pub const hour_on_4_march = `"from":"2027-03-04T10:00:00-05:00","until":"2027-03-04T11:00:00-05:00"`

pub fn Town.set_hearing_at(self, starts_at: Str, place: Str = "Town hall") -> Reply {
  hearing = json.object().put("starts_at", starts_at).put("place", place).finish()
  @clerk.post("{@path}/hearings", hearing)
}

// Sets it for 19:00 in the town.
pub fn Town.set_hearing(self, march: Int) -> Reply { @set_hearing_at("{at_march(march, 19h)}") }

pub fn Town.cancel(self, hearing: Int, reason: Str = "Snow") -> Reply {
  cancellation = json.object().put("reason", reason).finish()
  @clerk.post("{@path}/hearings/{hearing}/cancellation", cancellation)
}

// What a resident reads

pub fn Town.read(self, path: Str) -> Reply { anonymous().get("{@path}{path}") }

pub fn Town.earliest_hearing(self) -> Text {
  @read("/hearing").json_at("earliest_hearing").trim_chars("\"")
}

pub fn Town.qualifying_days(self) -> Int { @read("/hearing").int_at("exhibits.0.qualifying_days") }

pub fn Town.last_day_needed(self) -> Text {
  @read("/hearing").text_at("exhibits.0.last_day_needed")
}

// Returns the earliest hearing, and then each exhibit that delays it with its cause.
pub fn Town.delays(self) -> Text {
  report = @read("/hearing")
  delays = List.filled_by(report.int_at("delayed_by.size"), at => {
    report.json_at("delayed_by.{at}.exhibit") + " " + report.text_at("delayed_by.{at}.cause")
  })

  "{@earliest_hearing()}: {delays.join(", ")}"
}

// Returns whether hearing 1's notice holds, and its first exhibit's days.
pub fn Town.notice(self) -> Text {
  fields(@read("/hearings/1"), ["notice_holds", "exhibits.0.days_by_hearing"])
}

// Returns hearing 1's status, whether its notice holds, and its first exhibit's period and days.
pub fn Town.notice_and_period(self) -> Text {
  names = ["status", "notice_holds", "exhibits.0.required_days", "exhibits.0.days_by_hearing"]
  fields(@read("/hearings/1"), names)
}

// Downloads each file that's listed for the day.
pub fn Town.files_on(self, date: Str) -> List<Text> {
  listed = @read("/files/{date}")
  List.filled_by(
    listed.int_at("files.size"),
    i => anonymous().get(listed.text_at("files.{i}.url")).body,
  )
}

// How a scene begins

pub fn set_up_town(rules: Rules = short_rules) -> Town {
  (clerk, applicant) = (log_in("clerk"), sign_up("ann"))
  expect put_rules(clerk, rules).status() == 200
  id = open_proposal(clerk, "Barn", "ann").text_at("id")
  Town { clerk, applicant, path: "/proposals/{id}" }
}

pub fn display_site_plan_on_1_march(rules: Rules = tuesday_rules) -> Town {
  go_to_march(1)
  town = set_up_town(rules)
  uploaded = town.add_exhibit("site_plan", "a")
  expect (uploaded.status(), uploaded.json_at("refilings")) == (201, "[]")
  town
}

pub fn set_hearing_for_16_march() -> Town {
  town = display_site_plan_on_1_march()
  expect town.set_hearing(16).status() == 201
  town
}
