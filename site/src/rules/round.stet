// A run goes in rounds, each of which tries the release on a few servers before it's trusted.
import json { Json }
import ./policy { longest_step }

pub type CountOrNone = Int where it >= 0, "Enter a whole number, or 0 for none."
pub type Watch = Int where 0 <= it <= longest_step, "Enter whole minutes, from 0 to 360."

// The operator's guards against a bad release. A 0 turns that one off.
pub data Safeguards {
  trial_size: CountOrNone = 2,
  watch_minutes: Watch = 10,
  failure_limit: CountOrNone = 5,
}

pub Safeguards is Json

pub const unguarded = Safeguards { trial_size: 0, watch_minutes: 0, failure_limit: 0 }

pub type Halt = by_hand | failed_trial | reached_limit(Int)
pub Halt is Json

pub data Round {
  servers: List<Size> = [],  // The positions of those that have come to the restart step in it.
  failures: List<Size> = [],
  is_approved: Bool = false,
  halt: Halt? = none,
}

pub Round is Json

// A round that's halted already keeps its first reason.
pub fn Round.stop(edit self, reason: Halt) { @halt = @halt else reason }

pub fn Round.apply_limit(edit self, limit: CountOrNone) {
  if 0 < limit <= @failures.size { @stop(:reached_limit(limit)) }
}
