// A run goes in rounds, each of which tries the release on a few servers before it's trusted.
import json { Json }
import ./policy { longest_step }

pub type CountOrNone = Int where it >= 0, "Enter a whole number, or 0 for none."
pub type Watch = Int where 0 <= it <= longest_step, "Enter whole minutes, from 0 to 360."

// The operator's guards against a bad release. A 0 turns that one off.
pub data Safeguards { trial_size: CountOrNone = 2, watch_minutes: Watch = 10 }
pub Safeguards is Json

pub const unguarded = Safeguards { trial_size: 0, watch_minutes: 0 }

// `servers` has the positions of those that have come to the restart step during the round.
pub data Round { servers: List<Size> = [], is_approved: Bool = false }
pub Round is Json
