// These tests run the real server on a simulated network, disk and clock. Each starts on Monday
// 2027-03-01, just after 09:00 UTC, which is 04:00 in the town.
import tasks
import server/scenarios { Reply, TestClient, anonymous, day, kill, move_clock, start, wait }
import ./scenes/helpers/replies { fields, status_and_body }
import ./scenes/helpers/running {
  Interruption, at_march, go_to, go_to_march, interrupt, log_in, server_time,
}
import ./scenes/helpers/town_rules { Rules, put_rules, tuesday_rules, working_days }
import ./scenes/helpers/towns {
  Town, display_site_plan_on_1_march, hour_on_4_march, set_hearing_for_16_march, set_up_town,
}

const clerk_settings = ["CLERK_NAME=clerk", "CLERK_PASSWORD=clerk password"]

pub fn with_server(scenario: fn()) { scenarios.run(main, settings: clerk_settings, scenario) }

// A clock that's wrong

// The machine boots with its clock behind, and it's put right after `act`.
fn Town.with_slow_clock(self, behind: Duration, act: fn(Town)) {
  kill()
  move_clock(-behind)
  start([])
  act(Town { ..self, clerk: log_in("clerk"), applicant: log_in("ann") })
  move_clock(behind)
}

test "a slow clock doesn't credit a new exhibit with days before its proposal" with scenarios {
  with_server(() => {
    town = set_up_town()
    town.with_slow_clock(9_000 * day, slow => _ = slow.add_exhibit("plan", "first"))
    expect town.files_on("2027-02-28") == []
    expect town.earliest_hearing() == "null"
  })
}

test "a slow clock doesn't let a replacement or a withdrawal rewrite the past" with scenarios {
  with_server(() => {
    town = set_up_town()
    _ = town.add_exhibit("plan", "first")
    wait(9 * day)
    town.with_slow_clock(10 * day, slow => {
      _ = if each(true, false) { slow.replace(1, "second") } else { slow.withdraw(1, 1, "dropped") }
    })

    expect town.files_on("2027-03-05") == ["first"]
    expect town.replace(1, "second").status() == 201
    expect (town.qualifying_days(), town.earliest_hearing()) == (0, "2027-03-16")
  })
}

test "a slow clock doesn't let a change of rules reach back to past days" with scenarios {
  with_server(() => {
    first = tuesday_rules.with_holiday("2027-03-05")
    town = display_site_plan_on_1_march(first)
    go_to_march(10)
    rules = each(
      tuesday_rules,
      Rules { ..first, display_weekdays: working_days + ["saturday"] },
      Rules { ..first, display_weekdays: working_days.filter(name => name != "monday") },
    )

    town.with_slow_clock(10 * day, slow => {
      reply = put_rules(slow.clerk, rules)
      expect (reply.status(), reply.text_at("error")) == (503, "clock_behind")
    })

    expect town.qualifying_days() == 5
    town.revise(rules)
    expect town.qualifying_days() == 5
  })
}

test "a holiday can be added while the clock is slow, and that gives back no other" with scenarios {
  with_server(() => {
    town = display_site_plan_on_1_march(tuesday_rules.with_holiday("2027-03-05"))
    go_to_march(10)
    town.revise(tuesday_rules)
    town.with_slow_clock(10 * day, slow => slow.revise(tuesday_rules.with_holiday("2027-03-08")))
    expect town.qualifying_days() == 4
  })
}

test "a proposal takes no upload or withdrawal until the clock has passed its last one"
    with scenarios {
  with_server(() => {
    town = set_up_town()
    other = town.with_another_proposal()
    _ = town.add_exhibit("plan", "first")
    move_clock(48h)
    last = if each(true, false) {
      town.add_exhibit("study", "a")
    } else {
      town.withdraw(1, 1, "dropped")
    }

    expect last.status() == 201

    move_clock(-24h)
    record = town.read("/exhibits").body
    for reply in [
      town.add_exhibit("plan", "b"),
      town.with_key("k1").replace(1, "draft 1"),
      town.withdraw(1, 1, "dropped"),
    ] {
      expect (reply.status(), reply.text_at("error")) == (503, "clock_behind")
    }

    expect town.read("/exhibits").body == record
    expect other.add_exhibit("plan", "c").status() == 201

    move_clock(24h)
    expect town.with_key("k1").replace(1, "draft 1").int_at("versions.size") == 2
    expect town.withdraw(1, 2, "dropped").status() == 201
  })
}

test "a hearing can still be read if a wrong clock dates an exhibit before its kind"
    with scenarios {
  with_server(() => {
    town = set_hearing_for_16_march()
    go_to_march(17)
    for days in [2, 30] {
      town.revise(tuesday_rules.asking("site_plan", 11).asking("survey", days))
    }

    town.with_slow_clock(7 * day, slow => expect slow.add_exhibit("survey", "b").status() == 201)
    names = ["notice_holds", "exhibits.0.required_days", "exhibits.1.required_days"]
    expect fields(town.read("/hearings/1"), names) == "true 10 2"
  })
}

test "a hearing keeps its period if a wrong clock dates a refiling after its old kind left"
    with scenarios {
  with_server(() => {
    town = display_site_plan_on_1_march()
    _ = town.set_hearing(16)
    go_to_march(17)
    _ = town.refile(1, "traffic_study")
    town.with_slow_clock(7 * day, slow => slow.revise(tuesday_rules.without("site_plan")))
    expect town.notice_and_period() == `"past" true 10 10`

    town.revise(tuesday_rules.asking("site_plan", 20))
    expect town.notice_and_period() == `"past" true 10 10`
  })
}

test "a kind that came back keeps its new period for a hearing, whatever is refiled later"
    with scenarios {
  with_server(() => {
    town = display_site_plan_on_1_march()
    town.revise(tuesday_rules.without("photo"))
    _ = town.set_hearing(16)
    go_to_march(17)
    town.revise(tuesday_rules.asking("photo", 20))
    town.with_slow_clock(7 * day, slow => expect slow.add_exhibit("photo", "b").status() == 201)
    expect town.read("/hearings/1").int_at("exhibits.1.required_days") == 20
    expect town.refile(2, "site_plan").status() == 201
    expect town.read("/hearings/1").int_at("exhibits.1.required_days") == 20
  })
}

test "a small step back of the clock refuses nothing, and keeps a history in order" with scenarios {
  with_server(() => {
    town = set_up_town()
    uploaded = town.add_exhibit("plan", "first").text_at("versions.0.displayed_at")
    move_clock(-30s)
    expect town.withdraw(1, 1, "dropped").text_at("versions.0.withdrawals.0.recorded_at")
      == uploaded
    expect town.replace(1, "second").text_at("versions.1.displayed_at") == uploaded
  })
}

// Retries

test "an upload that's sent again weeks later adds no exhibit" with scenarios {
  with_server(() => {
    go_to_march(1)
    town = set_up_town(tuesday_rules)
    first = town.with_key("k1").add_exhibit("site_plan", "a")
    expect town.set_hearing(16).status() == 201

    go_to(at_march(2, 10h))
    again = town.with_key("k1").add_exhibit("site_plan", "a")
    expect (again.status(), again.int_at("exhibit")) == (201, 1)
    expect (town.earliest_hearing(), town.notice()) == ("2027-03-16", "true 10")

    kill()
    start([])
    go_to_march(30)
    expect status_and_body(town.with_key("k1").add_exhibit("site_plan", "a")) == (201, first.body)
    expect fields(town.read("/exhibits"), ["exhibits.size", "exhibits.0.versions.size"]) == "1 1"
  })
}

test "a late retry of a replacement doesn't put an older file back" with scenarios {
  with_server(() => {
    town = display_site_plan_on_1_march()
    first = town.with_key("k2").replace(1, "B")
    _ = (town.replace(1, "C"), town.classify(1, 2, "minor"), town.classify(1, 3, "minor"))

    go_to_march(3)
    expect status_and_body(town.with_key("k2").replace(1, "B")) == (201, first.body)
    expect town.read("/exhibits/1").int_at("versions.size") == 3
    expect town.files_on("2027-03-03") == ["C"] and town.earliest_hearing() == "2027-03-16"
  })
}

// An exhibit's reply lists all its decisions, and JSON takes six bytes for each of these
// characters.
test "a retry gets its first reply, however long that is" with scenarios {
  set_time_limit(5m)
  with_server(() => {
    town = display_site_plan_on_1_march()
    reason = "\u{1}".repeat(2_000)
    for turn in 0..90 { _ = town.refile(1, ["photo", "site_plan"][turn % 2], reason) }
    first = town.with_key("k3").replace(1, "B")
    expect first.body.size > 1 << 20

    again = town.with_key("k3").replace(1, "B")
    expect again.status() == 201
    expect again.body == first.body
  })
}

// A write that was accepted, with its key and its reply.
data Sent { by: Text, method: Text, path: Text, body: Text, key: Text, reply: Reply }

fn send_with_key(client: TestClient, key: Str, method: Str, path: Str, body: Str) -> Reply {
  client.with_header("idempotency-key", key).call(method, path, body)
}

// Makes one write of each kind.
fn Town.write_everything(self) -> List<Sent> {
  exhibit = "{@path}/exhibits/1"
  open_outage = @report_outage(`"from":"2027-02-01T06:00:00Z"`).text_at("id")
  because = `{"reason":"Asked for"}`
  writes = [
    ("clerk", "PUT", "/town", tuesday_rules.json()),
    ("clerk", "POST", "/proposals", `{"title":"Shed","applicant":"ann"}`),
    ("clerk", "POST", "/outages/{open_outage}/end", `{"until":"2027-02-01T07:00:00Z"}`),
    ("clerk", "POST", "/outages/{open_outage}/retraction", because),
    ("clerk", "POST", "/outages", `{"reason":"Storm",` + hour_on_4_march + "}"),
    ("ann", "POST", "{@path}/exhibits?title=Plan&kind=site_plan&filename=plan.pdf", "a"),
    ("ann", "POST", "{exhibit}/versions?filename=plan.pdf", "b"),
    ("clerk", "POST", "{exhibit}/versions/2/rulings", `{"change":"minor","reason":"Compared"}`),
    ("clerk", "POST", "{exhibit}/refilings", `{"kind":"photo","reason":"Misfiled"}`),
    ("clerk", "POST", "{@path}/hearings", `{"starts_at":"2027-03-23T23:00:00Z","place":"Hall"}`),
    ("clerk", "POST", "{@path}/hearings/1/cancellation", because),
    ("clerk", "POST", "{exhibit}/versions/2/withdrawals", `{"outcome":"dropped","reason":"Moot"}`),
  ]

  List.filled_by(writes.size, at => {
    (by, method, path, body) = writes[at]
    key = "key-{at}"
    reply = send_with_key(if by == "ann" { @applicant } else { @clerk }, key, method, path, body)
    expect reply.status() is 200 | 201
    Sent { by, method, path, body, key, reply }
  })
}

fn Sent.is_for(self, method: Str, route: Str) -> Bool {
  (parts, pattern) = (@path.cut('?').0.split('/').list(), route.split('/').list())
  @method == method
    and parts.size == pattern.size
    and List
      .filled_by(parts.size, at => pattern[at].starts_with(":") or pattern[at] == parts[at])
      .all(fits => fits)
}

test "the retries that are tested cover every route that writes to the record" with scenarios {
  with_server(() => {
    sent = set_up_town(tuesday_rules).write_everything()
    for (method, route) in scenarios.served_routes() {
      if method == "GET" or route is "/join" | "/login" | "/logout" | "/me/password" { continue }
      expect sent.any(write => write.is_for(method, route))
    }
  })
}

// The library's own tables, such as its sessions, begin with "kit_".
fn stored_record() -> List<scenarios.StoredRow> {
  scenarios.stored_rows().filter(row => not row.table.starts_with("kit_"))
}

type MinutesLater = Int where 0 <= it < 30 * 24 * 60

type Retries = List<(MinutesLater, Interruption)> where it.size <= 3

test "for 30 days, a repeat of any write gets its first reply and saves nothing" (retries: Retries)
    with scenarios {
  set_time_limit(5m)
  with_server(() => {
    town = set_up_town(tuesday_rules)
    began = server_time()
    sent = town.write_everything()
    record = stored_record()
    expect record.size >= sent.size

    last_minute = (30 * 24 * 60 - 1, Interruption.kill)
    for (minutes, how) in retries.sorted_by(retry => retry.0) + [last_minute] {
      go_to(max(began + 1m * minutes, server_time()))
      interrupt(how)
      (clerk, ann) = (log_in("clerk"), log_in("ann"))
      for write in sent {
        client = if write.by == "ann" { ann } else { clerk }
        again = send_with_key(client, write.key, write.method, write.path, write.body)
        expect status_and_body(again) == status_and_body(write.reply)
      }

      expect stored_record() == record
    }
  })
}

// Failures, limits and hostile callers

fn Town.send_draft(self, draft: Int) -> Reply {
  @with_key("key-{draft}").replace(1, "draft {draft}")
}

// This runs many times, with a crash, a power loss, a full disk or a failed sync at each write.
test "whatever fails, an acknowledged version is kept and a retry doesn't add another"
    with scenarios {
  set_time_limit(5m)
  with_server(() => {
    town = set_up_town()
    _ = town.add_exhibit("plan", "first")
    replies = simulate(() => tasks.map_index(2, draft => town.send_draft(draft)))

    versions = town.read("/exhibits/1").int_at("versions.size")
    saved = List.filled_by(versions, at => town.read("/exhibits/1/versions/{at + 1}/file").body)
    expect saved[0] == "first" and saved[1..].all(body => body == "draft 0" or body == "draft 1")
    for draft, reply in replies {
      if reply.end is :status(201) { expect saved.has("draft {draft}") }
    }

    for draft in 0..2 { expect town.send_draft(draft).status() == 201 }
    expect town.read("/exhibits/1").int_at("versions.size") == 3
  })
}

test "an upload that's still arriving at midnight doesn't earn the new day" with scenarios {
  with_server(() => {
    town = set_up_town()
    wait(19h + 59m)
    slow = town.sent_by(town.applicant.with_slow_body(2m).with_timeout(5m))
    expect slow.add_exhibit("plan", "a".repeat(100)).status() == 201
    expect town.earliest_hearing() == "2027-03-08"
  })
}

test "a proposal has at most 200 exhibits, and an exhibit 100 versions" with scenarios {
  set_time_limit(5m)
  with_server(() => {
    town = set_up_town()
    for _ in 0..200 { expect town.add_exhibit("plan", "a").status() == 201 }
    expect town.add_exhibit("plan", "a").text_at("error") == "too_many"
    for draft in 1..100 { expect town.replace(1, "draft {draft}").status() == 201 }
    expect town.replace(1, "last").text_at("error") == "too_many"
  })
}

// A place in a file, which is counted round again if it's past the end.
type Offset = Int where 0 <= it < 1 << 20

type Bit = Int where 0 <= it <= 7

type Damage = flip(Offset, Bit) | flip_from_end(Offset, Bit) | cut(Offset) | add(u8) | repeat_start

fn damaged(whole: [u8], damage: Damage) -> List<u8> {
  var bytes = copy whole
  match damage {
    :flip(at, bit) => bytes[at % whole.size] ^= u8(1 << bit)
    :flip_from_end(back, bit) => bytes[whole.size - 1 - back % whole.size] ^= u8(1 << bit)
    :cut(at) => bytes.truncate(at % whole.size)
    :add(byte) => bytes.push(byte)
    :repeat_start => for at in 0..65_536 { bytes[65_536 + at] = whole[at] }
  }

  bytes
}

test "however a stored file is damaged, it never downloads as if it were whole" (damage: Damage)
    with scenarios {
  set_time_limit(5m)
  with_server(() => {
    town = set_up_town()
    contents = List.filled_by(25_000, line => "{line.zero_pad(5)}\n").join("")
    url = town.add_exhibit("plan", contents).text_at("versions.0.url")
    tag = anonymous().get(url).header("etag")
    stored = scenarios.main_host().edit_disk(disk => {
      disk.files.keys().first_where(path => path.contains("blobs/") and not path.contains("/-"))
        else panic("the upload is stored")
    })

    whole = scenarios.read_file_bytes(stored) else panic("it was just listed")
    scenarios.write_file(stored, damaged(whole, damage))
    resuming = anonymous().with_header("if-range", tag).with_header("range", "bytes=0-")
    for client in [anonymous(), resuming] {
      expect client.get(url).end is :status(503) | :truncated
    }

    scenarios.write_file(stored, whole)
    expect status_and_body(anonymous().get(url)) == (200, contents)
  })
}

// test/run.py reaches the real limit.
fn small_main() -> u8 {
  serve(10) catch e { panic("the server failed: {e}") }
  0
}

fn with_ten_bytes_a_proposal(scenario: fn()) {
  scenarios.run(small_main, settings: clerk_settings, scenario)
}

test "a proposal's limit counts every version, and nothing of another proposal's" with scenarios {
  with_ten_bytes_a_proposal(() => {
    town = set_up_town()
    other = town.with_another_proposal()
    expect town.add_exhibit("plan", "1234").status() == 201
    expect town.replace(1, "567").status() == 201
    expect town.withdraw(1, 2, "dropped").status() == 201

    // A refused upload uses none of it, and a restart forgets none.
    expect town.replace(1, "four").text_at("error") == "over_quota"
    kill()
    start([])
    expect town.add_exhibit("study", "four").text_at("error") == "over_quota"
    expect town.add_exhibit("study", "890").status() == 201
    expect town.replace(2, "x").text_at("error") == "over_quota"
    expect town.files_on("2027-03-01") == ["890"]

    expect other.add_exhibit("plan", "12345").status() == 201
    expect other.replace(1, "67890").status() == 201
    expect other.replace(1, "x").text_at("error") == "over_quota"
  })
}

test "of the uploads that race for a proposal's last bytes, just one gets them" with scenarios {
  with_ten_bytes_a_proposal(() => {
    town = set_up_town()
    _ = town.add_exhibit("plan", "12345678")
    replies = simulate(only: [], () => tasks.map_index(3, i => {
      if i == 0 { town.add_exhibit("study", "s{i}") } else { town.replace(1, "p{i}") }
    }))

    expect replies.map(reply => reply.status()).sorted() == [201, 403, 403]
  })
}
