import ../rules/fixtures { ten_servers }
import ./job { Timekeeping }
import ./session { Session }

fn new_job(timekeeping: Timekeeping) -> Job {
  Job(Session(ten_servers([(0, 560)]), 0), timekeeping, "0:00 560", Commands {})
}

test "a live run outlasts the buttons of a tab that still shows the setup or a rehearsal" {
  var shelf = Shelf()
  shelf.start(new_job(:real(0)))
  expect shelf.make(:begin([0, 2, 4]), 0)
  begun = copy shelf
  shelf.start(new_job(:rehearsal(0)))
  shelf.skip_to(100)
  shelf.play_minute(0)
  shelf.close()
  expect shelf == begun
}

test "a live run can be closed once it's wound up, and then takes no moves" {
  var shelf = Shelf()
  shelf.start(new_job(:real(0)))
  expect shelf.make(:wind_up, 0)
  shelf.close()
  expect shelf.job is none and not shelf.make(:report(0, :requeue), 0)
}
