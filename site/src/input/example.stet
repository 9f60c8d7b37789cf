// An exchange to try the page on. It has two hundred servers of three generations in ten racks.

const generations: List<Int> = [8000, 12000, 16000]

pub const fleet_text: Text = "name, rack, capacity\n" + List.filled_by(200, server_line).join("\n")

fn server_line(number: Size) -> Text {
  (rack_number, slot) = (number / 20, number % 20)
  rack = "{Char('A' + u8(rack_number))}"
  capacity = generations[(slot + rack_number * 7 % 10) / 10]
  "bid-{rack.lower_ascii()}{(slot + 1).zero_pad(2)}, {rack}, {capacity}"
}

// Thousands of requests a second, for each hour. There's a peak at lunch and another in the
// evening.
const hourly: List<Int> = [
  1280, 1050, 900, 820, 800, 860, 1020, 1260, 1450, 1560, 1680, 1860,
  2046, 2050, 1720, 1600, 1620, 1700, 1830, 1980, 2048, 1990, 1750, 1500,
]

pub const traffic_text: Text = "time, requests per second\n"
  + List.filled_by(24, hour => "{hour.zero_pad(2)}:00, {hourly[hour]}k").join("\n")
