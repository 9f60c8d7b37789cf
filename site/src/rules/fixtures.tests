import ./forecast { Forecast, Point, Rate }
import ./minutes { MinuteOfDay }
import ./policy { Policy }
import ./run { Run }
import ./server { Machine, Server }

// Ten servers of 100 each, two to a rack. A batch is out for 10 minutes and warms for 20, and the
// reserve is a quarter.
pub fn ten_servers(traffic: [(MinuteOfDay, Rate)]) -> Run {
  servers =
    List.filled_by(10, i => Server(Machine { name: "s{i}", rack: "r{i / 2}", capacity: 100 }))
  forecast = Forecast.through(traffic.map(((minute, rate)) => Point { minute, rate }))
  Run(servers, forecast, Policy { reserve_percent: 25 })
}
