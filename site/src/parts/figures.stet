// Shortens a rate to as many digits as it takes to compare two of them at a glance.
pub fn rate_text(rate: Int) -> Text {
  if rate < 0 { return "−{rate_text(-rate)}" }
  if rate < 1000 { return "{rate}" }
  if rate < 99_950 { return "{decimal((rate + 50) / 100, 1)}k" }
  if rate < 999_500 { return "{(rate + 500) / 1000}k" }
  "{decimal((rate + 5000) / 10_000, 2)}M"
}

fn decimal(units: Int, places: u8) -> Text {
  if places == 0 { return "{units}" }
  if units % 10 == 0 { return decimal(units / 10, places - 1) }
  scale = 10.pow(places)
  "{units / scale}.{(units % scale).zero_pad(places)}"
}

expect [0, 999, 8000, 12_450, 99_950].map(rate_text) == ["0", "999", "8k", "12.5k", "100k"]
expect [999_500, 2_046_000, 1_500_000, -4000].map(rate_text) == ["1M", "2.05M", "1.5M", "−4k"]
