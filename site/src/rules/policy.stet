// The operator's choices about how carefully to go, and how long she expects each step to take.
import json { Json }
import ./forecast { Rate }

pub const longest_step = 360

pub type Percent = Int where 0 <= it <= 500, "Enter a whole number from 0 to 500."
pub type Length = Int where 1 <= it <= longest_step, "Enter whole minutes, from 1 to 360."
pub type Count = Int where it >= 1, "Enter a whole number, 1 or more."

pub type Step = drain | restart | check
pub Step is Json

// How fast a server warms, which goes by its rack. A batch is slow if any of its servers is.
pub type Speed = usual | slow

pub inline fn slow_if(is_slow: Bool) -> Speed {
  if is_slow { :slow } else { :usual }
}

pub data Policy {
  reserve_percent: Percent = 15,
  batch_limit: Count = 12,
  rack_limit: Count = 2,
  drain_minutes: Length = 3,
  restart_minutes: Length = 5,
  check_minutes: Length = 2,
  warm_minutes: Length = 20,
  slow_racks: List<Text> = [],  // These are spelled as the fleet spells them.
  slow_minutes: Length = 40,
}

pub Policy is Json

pub fn Policy.minutes_for(self, step: Step) -> Length {
  match step {
    :drain => @drain_minutes
    :restart => @restart_minutes
    :check => @check_minutes
  }
}

pub fn Policy.is_slow(self, rack: Str) -> Bool { @slow_racks.has(rack) }

// A slow rack never warms sooner than the others.
pub fn Policy.warm_up(self, speed: Speed) -> Length {
  if speed is :slow { max(@slow_minutes, @warm_minutes) } else { @warm_minutes }
}

// How long a batch is expected to be out of service.
pub fn Policy.out_minutes(self) -> Int { @drain_minutes + @restart_minutes + @check_minutes }

// A batch's whole expected duration, which lasts until its servers are warm again.
pub fn Policy.batch_minutes(self, speed: Speed) -> Int {
  claim result
    == @drain_minutes
      + @restart_minutes
      + @check_minutes
      + if speed is :slow { max(@slow_minutes, @warm_minutes) } else { @warm_minutes }

  @out_minutes() + @warm_up(speed)
}

// The least capacity that covers this traffic and the reserve on top of it.
pub fn Policy.with_reserve(self, traffic: Rate) -> Int {
  claim (result - 1) * 100 < traffic * (100 + @reserve_percent) <= result * 100

  (traffic * (100 + @reserve_percent) + 99) / 100
}

expect Speed.all.map(speed => Policy {}.batch_minutes(speed)) == [30, 50]
expect [0, 100, 101].map(traffic => Policy {}.with_reserve(traffic)) == [0, 115, 117]
