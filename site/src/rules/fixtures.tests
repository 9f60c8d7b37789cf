import ./forecast { Forecast, Point, Rate }
import ./minutes { Minute, MinuteOfDay }
import ./policy { Policy }
import ./round { Safeguards, unguarded }
import ./run { Run }
import ./server { Machine, Report, Server }

// Ten servers of 100 each, two to a rack. A batch is out for 10 minutes and warms for 20, and the
// reserve is a quarter.
pub fn ten_servers(traffic: [(MinuteOfDay, Rate)], safeguards: Safeguards = unguarded) -> Run {
  servers =
    List.filled_by(10, i => Server(Machine { name: "s{i}", rack: "r{i / 2}", capacity: 100 }))
  forecast = Forecast.through(traffic.map(((minute, rate)) => Point { minute, rate }))
  Run(servers, forecast, Policy { reserve_percent: 25 }, safeguards: safeguards)
}

// With no traffic, only the safeguards keep a server back.
pub fn guarded(safeguards: Safeguards) -> Run { ten_servers([(0, 0)], safeguards: safeguards) }

// Takes the offer through its ten minutes, and returns its size.
pub fn do_batch(edit run: Run, start: Minute) -> ignorable Size {
  size = run.begin_batch(start).size
  for _ in 0..3 { run.finish_step(start + 10) }

  size
}

// Five of the ten began to drain at minute 0. The rest are just enough, but for 200 at minute 100.
pub fn draining_before_spike() -> Run {
  var run = ten_servers([(0, 400), (99, 400), (100, 560), (101, 400)])
  run.begin_batch(0)
  run
}

type Few = Int where 1 <= it <= 3
data Member { size: Few, rack: Few, fate: Report? }

// A small fleet of unequal servers, partway through its first batch.
pub data Uneven {
  members: [Member; 8],
  traffic: [u8; 3],
  rack_limit: Few,
  pace: Few,
  steps: Few,
  slow_racks: [Few?; 2],
  slow_pace: Few,
}

pub fn Uneven.run(self, now: MinuteOfDay, safeguards: Safeguards = unguarded) -> Run {
  servers = List.filled_by(8, i => {
    member = @members[i]
    Server(Machine { name: "s{i}", rack: "r{member.rack}", capacity: member.size * 50 + i })
  })

  points = List.filled_by(3, i => Point { minute: i * 500, rate: 100 + 2 * Int(@traffic[i]) })
  policy = Policy {
    batch_limit: 4,
    rack_limit: @rack_limit,
    warm_minutes: @pace * 7,
    slow_racks: @slow_racks.filter_map(rack => rack.map(it => "r{it}")),
    slow_minutes: @slow_pace.pow(4),
  }

  var run = Run(servers, Forecast.through(points), policy, safeguards: safeguards)
  run.begin_batch(now)
  for _ in 0..@steps { run.finish_step(now) }

  for position, member in @members {
    if member.fate is some(report) { run.hear(position, report, now) }
  }

  run
}
