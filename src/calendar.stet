// The town's notice rules.
import json { Json }
import time { Date }

pub type Weekday = monday | tuesday | wednesday | thursday | friday | saturday | sunday
pub type Weekdays = List<Weekday> where 1 <= it.size <= 7, "must list 1 to 7 weekdays"

// A kind of exhibit, in the town's own words, such as "site_plan".
pub type Kind = Text where 1 <= it.size <= 64

// How many qualifying days an exhibit needs before its hearing.
pub type Period = Int where 1 <= it <= 365

pub type Periods = Map<Kind, Period> where 1 <= it.size <= 200, "must list 1 to 200 kinds"

pub data TownRules {
  time_zone: Text,  // An IANA name. A day runs from one midnight to the next in this zone.
  display_periods: Periods,
  display_weekdays: Weekdays,
  hearing_weekdays: Weekdays,
  holidays: List<Date>,
}

pub TownRules is Json
