import ../rules/policy { Policy }
import ../rules/projection { project }
import ../rules/run { Run }
import ./fleet
import ./traffic

test "from nine in the morning, the example pauses for lunch and is done before the evening" {
  servers = fleet.read(fleet_text).servers
  forecast = traffic.read(traffic_text).forecast() else panic("the example should read")
  plan = project(Run(servers, forecast, Policy {}), 9 * 60)
  expect servers.size == 200
  expect plan.pauses.filter_map(pause => pause.peak) == [13 * 60]
  expect plan.ending is :finishes(finish) and finish < 18 * 60
}
