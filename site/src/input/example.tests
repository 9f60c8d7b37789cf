import ../rules/policy { Policy }
import ../rules/projection { project }
import ../rules/round { Safeguards }
import ../rules/run { Run }
import ./fleet
import ./traffic

test "from nine in the morning, the example pauses for lunch and is done before the evening" {
  servers = fleet.read(fleet_text).servers
  forecast = traffic.read(traffic_text).forecast() else panic("the example should read")
  plan = project(Run(servers, forecast, Policy {}), 9 * 60)
  expect servers.size == 200
  expect plan.pauses.filter_map(pause => pause.peak) == [13 * 60]
  expect plan.ending is :finishes(finish) and finish < 18 * 60
}

test "from two in the morning, the example grows from its trial and meets no peak" {
  servers = fleet.read(fleet_text).servers
  forecast = traffic.read(traffic_text).forecast() else panic("the example should read")
  plan = project(Run(servers, forecast, Policy {}, safeguards: Safeguards {}), 120)
  expect plan.batches[..3].map(batch => (batch.start, batch.size))
    == [(120, 2), (161, 4), (171, 12)]
  expect plan.batches.size == 19 and plan.ending == :finishes(6 * 60 + 2)
  expect plan.pauses.all(pause => pause.peak is none)
  wary = project(Run(servers, forecast, Policy {}, safeguards: Safeguards { trial_size: 1 }), 120)
  expect wary.batches[..4].map(batch => batch.size) == [1, 2, 6, 12]
}

test "from nine in the morning, two slow racks cost the example less than a slow fleet does" {
  servers = fleet.read(fleet_text).servers
  forecast = traffic.read(traffic_text).forecast() else panic("the example should read")
  (policy, finish) = each(
    (Policy {}, 15 * 60 + 32),
    (Policy { warm_minutes: 45 }, 16 * 60 + 57),
    (Policy { slow_racks: ["A", "B"], slow_minutes: 45 }, 16 * 60 + 17),
  )
  plan = project(Run(servers, forecast, policy, safeguards: Safeguards {}), 9 * 60)
  expect plan.ending == :finishes(finish)
}
