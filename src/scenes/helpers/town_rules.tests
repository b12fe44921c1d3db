// The town's rules, as a clerk sends them. Unlike the server's own type, this can hold bad ones.
import json { Json }
import server/scenarios { Reply, TestClient }

pub const week: List<Text> = [
  "monday", "tuesday", "wednesday", "thursday", "friday", "saturday", "sunday",
]

pub const working_days: List<Text> = week[..5]

pub data Rules {
  time_zone: Text = "America/New_York",
  display_periods: Map<Text, Int>,
  display_weekdays: List<Text> = working_days,
  hearing_weekdays: List<Text>,
  holidays: List<Text> = [],
}

Rules is Json

// A hearing can follow an upload within the week.
pub const short_rules = Rules {
  display_periods: Map.of_pairs([("plan", 3), ("study", 5)]),
  hearing_weekdays: working_days,
  holidays: ["2027-03-17"],
}

// A site plan that's uploaded on 1 March can be heard on 16 March, with no day to spare.
pub const tuesday_rules = Rules {
  display_periods: Map.of_pairs([("site_plan", 10), ("traffic_study", 15), ("photo", 3)]),
  hearing_weekdays: ["tuesday"],
}

pub fn Rules.json(self) -> Text { json.encode(self) }

pub fn Rules.with_holiday(take self, date: Str) -> Rules {
  Rules { ..self, holidays: @holidays + [date] }
}

pub fn Rules.asking(self, kind: Str, days: Int) -> Rules {
  var rules = copy self
  rules.display_periods[kind] = days
  rules
}

pub fn Rules.without(self, kind: Str) -> Rules {
  expect @display_periods.has(kind)
  var rules = copy self
  rules.display_periods.retain((listed, _) => listed != kind)
  rules
}

pub fn put_rules(client: TestClient, rules: Rules) -> Reply { client.put("/town", rules.json()) }
