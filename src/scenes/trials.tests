// Generated histories, which are played on both the server and the model in src/model.tests.
import json
import server/scenarios { anonymous, day, move_clock }
import /src/main { with_server }
import /src/model { Model, date_of, midnight }
import ./helpers/replies { refusal }
import ./helpers/running { log_in, server_time }
import ./helpers/town_rules { Rules, put_rules, week, working_days }
import ./helpers/towns { Town, set_up_town }

type Pick = Int where 0 <= it <= 3

// How long to wait for a step. A time of day is that many days from today.
type Wait = none_at_all | after_midnight(Pick) | midday(Pick) | before_midnight(Pick)

// Where in its day an outage starts or ends.
table Edge           | after_midnight: Duration {
  last_moment_before | -1us
  midnight           | 0us
  first_moment_after | 1us
  morning            | 6h
  evening            | 18h
}

type DaysAway = Int where -3 <= it <= 3

type Proposal = Int where 0 <= it <= 1

type Covering = town | proposal(Proposal) | exhibit(Pick)

table Week     | weekdays: [Int] {
  working_days | [0, 1, 2, 3, 4]
  every_day    | [0, 1, 2, 3, 4, 5, 6]
  weekends     | [5, 6]
  tuesdays     | [1]
}

type Action =
  | look
  | revise_rules(plan: Pick, study: Pick, display: Week, hearings: Week, holiday: DaysAway)
  | add_exhibit(proposal: Proposal, is_study: Bool)
  | replace(exhibit: Pick)
  | classify(exhibit: Pick, version: Pick, is_minor: Bool)
  | withdraw(exhibit: Pick, is_dropped: Bool)
  | refile(exhibit: Pick)
  | report_outage(covering: Covering, from: (DaysAway, Edge), until: (DaysAway, Edge)?)
  | end_outage(outage: Pick, until: (DaysAway, Edge), is_year_mistyped: Bool)
  | retract_outage(Pick)
  | set_hearing(proposal: Proposal, days_after_earliest: Pick, at: Edge)
  | cancel_hearing(Pick)

type Steps = List<(Wait, Action)> where it.size <= 30

// The server and its model. `towns` has an item for each proposal.
data Trial { towns: List<Town>, model: Model }

// Steps start on a grid of 4 s, which keeps each one's requests clear of any midnight or outage's
// edge. So the model needn't know just when the server saw them.
fn Trial.wait(edit self, until: Wait) {
  today = @model.today
  wanted = match until {
    :none_at_all => @model.now
    :after_midnight(days) => midnight(today + days) + 1s
    :midday(days) => midnight(today + days) + 12h + 1s
    :before_midnight(days) => midnight(today + days + 1) - 3s
  }

  expect server_time() < @model.now + 2s
  @model.go_to(max(wanted, @model.now + 4s))
  move_clock(@model.now - server_time())
  if @model.today != today {
    (clerk, applicant) = (log_in("clerk"), log_in("ann"))  // Sessions expire.
    @towns = @towns.map(town => Town { ..town, clerk, applicant })
  }
}

fn Trial.moment(self, at: (DaysAway, Edge)) -> Moment {
  midnight(@model.today + at.0) + at.1.after_midnight
}

// Returns the outage's proposal and exhibit.
fn Trial.scope(self, covering: Covering) -> (Size?, Int?) {
  match covering {
    :town => (none, none)
    :proposal(proposal) => (proposal, none)
    :exhibit(pick) => {
      exhibit = @model.exhibits[pick % @model.exhibits.size]
      (exhibit.proposal, exhibit.number)
    }
  }
}

fn rules_to_send(rules: model.Rules) -> Rules {
  Rules {
    display_periods: Map.of_pairs([("plan", rules.plan_days), ("study", rules.study_days)]),
    display_weekdays: rules.display_weekdays.map(number => week[number]),
    hearing_weekdays: rules.hearing_weekdays.map(number => week[number]),
    holidays: rules.holidays.map(number => "{date_of(number)}"),
  }
}

// Does it to both the server and the model.
fn Trial.act(edit self, action: Action) {
  (clerk, today) = (@towns[0].clerk, @model.today)
  match action {
    :look => {}
    :revise_rules(plan, study, display, hearings, holiday) => {
      @model.revise(model.Rules {
        plan_days: plan + 1,
        study_days: study + 2,
        display_weekdays: display.weekdays,
        hearing_weekdays: hearings.weekdays,
        holidays: [today + holiday, today + 5],
      })

      expect put_rules(clerk, rules_to_send(@model.rules)).status() == 200
    }
    :add_exhibit(proposal, is_study) => {
      number = @model.exhibits_of(proposal).size + 1
      kind = if is_study { "study" } else { "plan" }
      expect @towns[proposal].add_exhibit(kind, "{proposal}.{number}.1").status() == 201
      @model.exhibits.push(model.Exhibit {
        proposal,
        number,
        kind,
        uploaded_at: @model.now,
        versions: [model.Version { day: today, change: "original" }],
        days_with_a_gap: Set.of([today]),
      })
    }
    :replace(pick) => {
      edit exhibit = @model.exhibits[pick % @model.exhibits.size]
      exhibit.versions.push(model.Version { day: today, change: "unclassified" })
      exhibit.standing = "displayed"
      contents = "{exhibit.proposal}.{exhibit.number}.{exhibit.versions.size}"
      expect @towns[exhibit.proposal].replace(exhibit.number, contents).status() == 201
    }
    :classify(pick, back, is_minor) => {
      edit exhibit = @model.exhibits[pick % @model.exhibits.size]
      if exhibit.versions.size == 1 { return }
      version = exhibit.versions.size - back % (exhibit.versions.size - 1)
      change = if is_minor { "minor" } else { "substantial" }
      exhibit.versions[version - 1].change = change
      expect @towns[exhibit.proposal].classify(exhibit.number, version, change).status() == 201
    }
    :withdraw(pick, is_dropped) => {
      edit exhibit = @model.exhibits[pick % @model.exhibits.size]
      exhibit.standing = if is_dropped { "dropped" } else { "awaiting_replacement" }
      exhibit.days_with_a_gap.add(today)
      town = @towns[exhibit.proposal]
      expect town.withdraw(exhibit.number, exhibit.versions.size, exhibit.standing).status() == 201
    }
    :refile(pick) => {
      edit exhibit = @model.exhibits[pick % @model.exhibits.size]
      exhibit.refile(if exhibit.kind == "study" { "plan" } else { "study" })
      expect @towns[exhibit.proposal].refile(exhibit.number, exhibit.kind).status() == 201
    }
    :report_outage(covering, start, end) => {
      (from, until) = (@moment(start), end.map(at => @moment(at)))
      (proposal, exhibit) = @scope(covering)
      var fields = "\"from\":\"{from}\""
      if until is some(last) { fields.add(",\"until\":\"{last}\"") }
      if proposal is some(at) { fields.add(",{@towns[at].scope()}") }
      if exhibit is some(number) { fields.add(",\"exhibit\":{number}") }
      reply = @towns[0].report_outage(fields)
      is_valid = until is not some(last) or from < last
      expect reply.status() == if is_valid { 201 } else { 400 }
      if is_valid {
        @model.outages.push(model.Outage {
          id: reply.text_at("id"),
          proposal,
          exhibit,
          from,
          until,
        })
      }
    }
    :end_outage(pick, end, is_year_mistyped) => {
      if @model.outages.is_empty() { return }
      until = @moment(end) + if is_year_mistyped { 45 * 365 * day } else { 0s }
      edit outage = @model.outages[pick % @model.outages.size]
      status = if outage.until is not none { 409 } else if until <= outage.from { 400 } else { 200 }
      ending = json.object().put("until", until).finish()
      expect clerk.post("/outages/{outage.id}/end", ending).status() == status
      if status == 200 { outage.until = until }
    }
    :retract_outage(pick) => {
      if @model.outages.is_empty() { return }
      edit outage = @model.outages[pick % @model.outages.size]
      reply = clerk.post("/outages/{outage.id}/retraction", `{"reason":"Wrong day"}`)
      expect reply.status() == if outage.is_retracted { 409 } else { 200 }
      outage.is_retracted = true
    }
    :set_hearing(proposal, days, at) => {
      earliest = @model.forecast(proposal).earliest_hearing
      number = (earliest else date_of(today)).day_number() - date_of(0).day_number()
      starts_at = midnight(number + days) + at.after_midnight
      reply = @towns[proposal].set_hearing_at("{starts_at}")
      refused = @model.set_hearing(proposal, starts_at)
      expect if refused == "" { reply.status() == 201 } else { reply.text_at("error") == refused }
      if refused == "not_allowed" and earliest is some(date) {
        expect reply.text_at("message").ends_with("{date}")
      }
    }
    :cancel_hearing(back) => {
      if @model.hearings.is_empty() { return }
      edit set = @model.hearings[@model.hearings.size - 1 - back % @model.hearings.size]
      reply = @towns[set.proposal].cancel(set.number)
      match set.status() {
        "cancelled" => expect refusal(reply) == (409, "cancelled")
        "past" => expect refusal(reply) == (409, "begun")
        else => {
          expect reply.status() == 200
          set.is_cancelled = true
        }
      }
    }
  }
}

fn Trial.compare_file_set(self, proposal: Size, number: Int) {
  listed = @towns[proposal].read("/files/{date_of(number)}").body
  expect json.decode<model.FileSet>(listed) == @model.file_set(proposal, number)
}

fn Trial.compare_today(self, proposal: Size) {
  town = @towns[proposal]
  expect json.decode<model.Forecast>(town.read("/hearing").body) == @model.forecast(proposal)
  expect json.decode<model.Hearings>(town.read("/hearings").body) == @model.list_hearings(proposal)
  @compare_file_set(proposal, @model.today)
  for exhibit in @model.exhibits_of(proposal) {
    listed = town.read("/exhibits/{exhibit.number}/days").body
    expect json.decode<model.Days>(listed) == @model.days(exhibit)
    expect json.decode<model.Filed>(town.read("/exhibits/{exhibit.number}").body)
      == model.Filed { kind: exhibit.kind, refilings: exhibit.refilings }
  }
}

fn Trial.compare_past_files(self, proposal: Size) {
  for number in 8..=@model.today {
    @compare_file_set(proposal, number)
    files = @model.file_set(proposal, number).files
    expect @towns[proposal].files_on("{date_of(number)}")
      == files.map(file => "{proposal}.{file.exhibit}.{file.version}")
  }
}

// A history starts on 10 March, so that most take in the change of clocks and the holiday.
fn start_trial() -> Trial {
  town = set_up_town()
  rules = model.Rules {
    plan_days: 3,
    study_days: 5,
    display_weekdays: Week.working_days.weekdays,
    hearing_weekdays: Week.working_days.weekdays,
    holidays: [16],
  }

  var trial = Trial {
    towns: [town, town.with_another_proposal()],
    model: Model { today: 0, now: server_time(), rules },
  }

  for _ in 0..3 { trial.wait(:midday(3)) }
  for proposal in 0..2 { trial.act(:add_exhibit(proposal, false)) }
  trial.act(:set_hearing(0, 0, :evening))
  expect trial.model.hearings.size == 1
  trial
}

test "every reply about days, hearings and file sets matches the model" (steps: Steps)
    with scenarios {
  set_time_limit(5m)
  with_server(() => {
    var trial = start_trial()
    for (until, action) in steps {
      trial.wait(until)
      trial.act(action)
      for proposal in 0..2 { trial.compare_today(proposal) }
      expect json.decode<model.Hearings>(anonymous().get("/hearings").body) == trial.model.agenda()
    }

    for proposal in 0..2 { trial.compare_past_files(proposal) }
  })
}
