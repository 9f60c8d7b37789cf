// All planning is in whole minutes.

pub const minutes_a_day = 1440

// A count of minutes since some midnight on the operator's clock.
pub type Minute = Int

pub type MinuteOfDay = Int where 0 <= it < minutes_a_day

pub fn of_day(minute: Minute) -> MinuteOfDay {
  claim (minute - result) % (24 * 60) == 0

  minute.floor_mod(minutes_a_day)
}

pub fn clock_text(minute: Minute) -> Text {
  "{(of_day(minute) / 60).zero_pad(2)}:{(of_day(minute) % 60).zero_pad(2)}"
}

// Names the day as well, unless it's today.
pub fn when_text(minute: Minute, now: Minute) -> Text {
  clock = clock_text(minute)
  match minute.floor_div(minutes_a_day) - now.floor_div(minutes_a_day) {
    0 => clock
    1 => "{clock} tomorrow"
    -1 => "{clock} yesterday"
    days if days > 0 => "{clock} in {days} days"
    days => "{clock}, {-days} days ago"
  }
}

pub fn length_text(minutes: Int) -> Text {
  if minutes < 60 { return "{minutes} min" }
  if minutes % 60 == 0 { "{minutes / 60} h" } else { "{minutes / 60} h {minutes % 60} min" }
}

expect clock_text(1440 + 545) == "09:05"
expect when_text(1439, 0) == "23:59"
expect when_text(1440, 1439) == "00:00 tomorrow"
expect when_text(1439, 1440) == "23:59 yesterday"
expect when_text(3000, 10) == "02:00 in 2 days"
expect when_text(10, 3000) == "00:10, 2 days ago"
expect [59, 60, 135].map(length_text) == ["59 min", "1 h", "2 h 15 min"]
