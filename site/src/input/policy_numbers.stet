// All of a policy but its slow racks. The setup and Adjust keep those as the text that was typed,
// which can only be read against a fleet.
import json { Json }
import ../rules/policy { Count, Length, Percent, Policy }

const defaults = Policy {}

pub data PolicyNumbers {
  reserve_percent: Percent = defaults.reserve_percent,
  batch_limit: Count = defaults.batch_limit,
  rack_limit: Count = defaults.rack_limit,
  drain_minutes: Length = defaults.drain_minutes,
  restart_minutes: Length = defaults.restart_minutes,
  check_minutes: Length = defaults.check_minutes,
  warm_minutes: Length = defaults.warm_minutes,
  slow_minutes: Length = defaults.slow_minutes,
}

// Earlier releases saved a whole policy in the setup, with a list that was always empty.
pub PolicyNumbers is Json { removed = ["slow_racks"] }

pub spec fn has_numbers(policy: Policy, numbers: PolicyNumbers) -> Bool {
  policy.reserve_percent == numbers.reserve_percent
    and policy.batch_limit == numbers.batch_limit
    and policy.rack_limit == numbers.rack_limit
    and policy.drain_minutes == numbers.drain_minutes
    and policy.restart_minutes == numbers.restart_minutes
    and policy.check_minutes == numbers.check_minutes
    and policy.warm_minutes == numbers.warm_minutes
    and policy.slow_minutes == numbers.slow_minutes
}

pub fn PolicyNumbers.of(policy: Policy) -> PolicyNumbers {
  // This fails if a policy gains a field that the forms leave out.
  claim result.with_slow_racks(policy.slow_racks) == policy

  PolicyNumbers {
    reserve_percent: policy.reserve_percent,
    batch_limit: policy.batch_limit,
    rack_limit: policy.rack_limit,
    drain_minutes: policy.drain_minutes,
    restart_minutes: policy.restart_minutes,
    check_minutes: policy.check_minutes,
    warm_minutes: policy.warm_minutes,
    slow_minutes: policy.slow_minutes,
  }
}

pub fn PolicyNumbers.with_slow_racks(self, slow_racks: [Text]) -> Policy {
  Policy {
    reserve_percent: @reserve_percent,
    batch_limit: @batch_limit,
    rack_limit: @rack_limit,
    drain_minutes: @drain_minutes,
    restart_minutes: @restart_minutes,
    check_minutes: @check_minutes,
    warm_minutes: @warm_minutes,
    slow_minutes: @slow_minutes,
    slow_racks,
  }
}
