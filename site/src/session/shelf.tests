import ../rules/fixtures { ten_servers }
import ./job { Timekeeping }
import ./session { Session }

fn new_job(timekeeping: Timekeeping) -> Job {
  Job(Session(ten_servers([(0, 560)]), 0), timekeeping, "0:00 560", Commands {})
}

test "a live run outlasts the buttons of a tab that still shows the setup or a rehearsal" {
  var shelf = Shelf()
  shelf.start(new_job(:real(0)))
  expect shelf.make(:begin([0, 2, 4]), shelf.revision, 0)
  begun = copy shelf
  shelf.start(new_job(:rehearsal(0)))
  shelf.skip_to(100)
  shelf.play_minute(0)
  shelf.close(shelf.revision, 0)
  expect shelf == begun
}

test "a live run can be closed once it's wound up, and then takes no moves" {
  var shelf = Shelf()
  shelf.start(new_job(:real(0)))
  expect shelf.make(:wind_up, shelf.revision, 0)
  shelf.close(shelf.revision, 0)
  expect shelf.job is none and not shelf.make(:report(0, :requeue), shelf.revision, 0)
}

test "a move that was decided on in an earlier run is refused" {
  var shelf = Shelf()
  shelf.start(new_job(:rehearsal(0)))
  seen = shelf.revision
  expect shelf.close(seen, 0)
  shelf.start(new_job(:rehearsal(0)))
  expect not shelf.make(:wind_up, seen, 0) and not shelf.close(seen, 0)
}

test "closing names the servers that are still given up on, and only for a live run" {
  var shelf = Shelf()
  for timekeeping in [Timekeeping.real(0), :rehearsal(0)] {
    shelf.start(new_job(timekeeping))
    position = if timekeeping is :real(_) { 1 } else { 5 }
    moves: List<Move> = [
      :report(0, :unknown),
      :report(0, :give_up),
      :report(0, :requeue),
      :report(position, :unknown),
      :wind_up,
    ]
    for move in moves { expect shelf.make(move, shelf.revision, 0) }

    expect shelf.close(shelf.revision, 0)
    expect shelf.closing == Closing { revision: 7, given_up: ["s1"] }
  }
}
