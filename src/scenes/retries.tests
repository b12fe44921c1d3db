// Writes that are sent again under the same Idempotency-Key.
import server/scenarios { Reply, TestClient, day, kill, start, wait }
import /src/main { with_server }
import ./helpers/replies { fields, refusal, status_and_body }
import ./helpers/running {
  Interruption, at_march, go_to, go_to_march, interrupt, log_in, server_time,
}
import ./helpers/town_rules { tuesday_rules }
import ./helpers/towns { Town, display_site_plan_on_1_march, hour_on_4_march, set_up_town }

test "an upload that's sent again weeks later adds no exhibit" with scenarios {
  with_server(() => {
    go_to_march(1)
    town = set_up_town(tuesday_rules)
    first = town.with_key("k1").add_exhibit("site_plan", "a")
    expect town.set_hearing(16).status() == 201

    go_to(at_march(2, 10h))
    again = town.with_key("k1").add_exhibit("site_plan", "a")
    expect (again.status(), again.int_at("exhibit")) == (201, 1)
    expect (town.earliest_hearing(), town.notice()) == ("2027-03-16", "true 10")

    kill()
    start([])
    go_to_march(30)
    expect status_and_body(town.with_key("k1").add_exhibit("site_plan", "a")) == (201, first.body)
    expect fields(town.read("/exhibits"), ["exhibits.size", "exhibits.0.versions.size"]) == "1 1"
  })
}

test "a late retry of a replacement doesn't put an older file back" with scenarios {
  with_server(() => {
    town = display_site_plan_on_1_march()
    first = town.with_key("k2").replace(1, "B")
    _ = (town.replace(1, "C"), town.classify(1, 2, "minor"), town.classify(1, 3, "minor"))

    go_to_march(3)
    expect status_and_body(town.with_key("k2").replace(1, "B")) == (201, first.body)
    expect town.read("/exhibits/1").int_at("versions.size") == 3
    expect town.files_on("2027-03-03") == ["C"] and town.earliest_hearing() == "2027-03-16"
  })
}

test "a key belongs to the first write that's accepted under it, for 30 days" with scenarios {
  with_server(() => {
    town = display_site_plan_on_1_march()
    keyed = town.with_key("k1")
    expect keyed.add_exhibit("site_plan", "").status() == 400
    expect keyed.add_exhibit("site_plan", "B").int_at("exhibit") == 2
    expect refusal(keyed.add_exhibit("site_plan", "C")) == (409, "key_reused")

    go_to_march(31)
    wait(day)
    again = town.sent_by(log_in("ann")).with_key("k1").add_exhibit("site_plan", "B")
    expect (again.status(), again.int_at("exhibit")) == (201, 3)
  })
}

// An exhibit's reply lists all its decisions, and JSON takes six bytes for each of these
// characters.
test "a retry gets its first reply, however long that is" with scenarios {
  set_time_limit(5m)
  with_server(() => {
    town = display_site_plan_on_1_march()
    reason = "\u{1}".repeat(2_000)
    for turn in 0..90 { _ = town.refile(1, ["photo", "site_plan"][turn % 2], reason) }
    first = town.with_key("k3").replace(1, "B")
    expect first.body.size > 1 << 20

    again = town.with_key("k3").replace(1, "B")
    expect again.status() == 201
    expect again.body == first.body
  })
}

// A write that was accepted, with its key and its reply.
data Sent { by: Text, method: Text, path: Text, body: Text, key: Text, reply: Reply }

fn send_with_key(client: TestClient, key: Str, method: Str, path: Str, body: Str) -> Reply {
  client.with_header("idempotency-key", key).call(method, path, body)
}

// Makes one write of each kind.
fn Town.write_everything(self) -> List<Sent> {
  exhibit = "{@path}/exhibits/1"
  open_outage = @report_outage(`"from":"2027-02-01T06:00:00Z"`).text_at("id")
  because = `{"reason":"Asked for"}`
  writes = [
    ("clerk", "PUT", "/town", tuesday_rules.json()),
    ("clerk", "POST", "/proposals", `{"title":"Shed","applicant":"ann"}`),
    ("clerk", "POST", "/outages/{open_outage}/end", `{"until":"2027-02-01T07:00:00Z"}`),
    ("clerk", "POST", "/outages/{open_outage}/retraction", because),
    ("clerk", "POST", "/outages", `{"reason":"Storm",` + hour_on_4_march + "}"),
    ("ann", "POST", "{@path}/exhibits?title=Plan&kind=site_plan&filename=plan.pdf", "a"),
    ("ann", "POST", "{exhibit}/versions?filename=plan.pdf", "b"),
    ("clerk", "POST", "{exhibit}/versions/2/rulings", `{"change":"minor","reason":"Compared"}`),
    ("clerk", "POST", "{exhibit}/refilings", `{"kind":"photo","reason":"Misfiled"}`),
    ("clerk", "POST", "{@path}/hearings", `{"starts_at":"2027-03-23T23:00:00Z","place":"Hall"}`),
    ("clerk", "POST", "{@path}/hearings/1/cancellation", because),
    ("clerk", "POST", "{exhibit}/versions/2/withdrawals", `{"outcome":"dropped","reason":"Moot"}`),
  ]

  List.filled_by(writes.size, at => {
    (by, method, path, body) = writes[at]
    key = "key-{at}"
    reply = send_with_key(if by == "ann" { @applicant } else { @clerk }, key, method, path, body)
    expect reply.status() is 200 | 201
    Sent { by, method, path, body, key, reply }
  })
}

fn Sent.is_for(self, method: Str, route: Str) -> Bool {
  (parts, pattern) = (@path.cut('?').0.split('/').list(), route.split('/').list())
  @method == method
    and parts.size == pattern.size
    and List
      .filled_by(parts.size, at => pattern[at].starts_with(":") or pattern[at] == parts[at])
      .all(fits => fits)
}

test "the retries that are tested cover every route that writes to the record" with scenarios {
  with_server(() => {
    sent = set_up_town(tuesday_rules).write_everything()
    for (method, route) in scenarios.served_routes() {
      if method == "GET" or route is "/join" | "/login" | "/logout" | "/me/password" { continue }
      expect sent.any(write => write.is_for(method, route))
    }
  })
}

// The library's own tables, such as its sessions, begin with "kit_".
fn stored_record() -> List<scenarios.StoredRow> {
  scenarios.stored_rows().filter(row => not row.table.starts_with("kit_"))
}

type MinutesLater = Int where 0 <= it < 30 * 24 * 60

type Retries = List<(MinutesLater, Interruption)> where it.size <= 3

test "for 30 days, a repeat of any write gets its first reply and saves nothing" (retries: Retries)
    with scenarios {
  set_time_limit(5m)
  with_server(() => {
    town = set_up_town(tuesday_rules)
    began = server_time()
    sent = town.write_everything()
    record = stored_record()
    expect record.size >= sent.size

    last_minute = (30 * 24 * 60 - 1, Interruption.kill)
    for (minutes, how) in retries.sorted_by(retry => retry.0) + [last_minute] {
      go_to(max(began + 1m * minutes, server_time()))
      interrupt(how)
      (clerk, ann) = (log_in("clerk"), log_in("ann"))
      for write in sent {
        client = if write.by == "ann" { ann } else { clerk }
        again = send_with_key(client, write.key, write.method, write.path, write.body)
        expect status_and_body(again) == status_and_body(write.reply)
      }

      expect stored_record() == record
    }
  })
}
