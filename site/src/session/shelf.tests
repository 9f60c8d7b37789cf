import ../rules/fixtures { ten_servers }
import ./job { Timekeeping }
import ./session { Session }

fn new_job(timekeeping: Timekeeping) -> Job {
  Job(Session(ten_servers([(0, 560)]), 0), timekeeping, "0:00 560", Commands {})
}

test "a live run outlasts the buttons of a tab that still shows the setup or a rehearsal" {
  var shelf = Shelf()
  shelf.start(new_job(:real(0)))
  expect shelf.make(:begin([0, 2, 4]), shelf.revision, 0)
  begun = copy shelf
  shelf.start(new_job(:rehearsal(0)))
  shelf.skip_to(100)
  shelf.play_minute(0)
  shelf.close(shelf.revision, 0)
  expect shelf == begun
}

test "a live run can be closed once it's wound up, and then takes no moves" {
  var shelf = Shelf()
  shelf.start(new_job(:real(0)))
  expect shelf.make(:wind_up, shelf.revision, 0)
  shelf.close(shelf.revision, 0)
  expect shelf.job is none and not shelf.make(:report(0, :requeue), shelf.revision, 0)
}

test "a move that was decided on in an earlier run is refused" {
  var shelf = Shelf()
  shelf.start(new_job(:rehearsal(0)))
  seen = shelf.revision
  expect shelf.close(seen, 0)
  shelf.start(new_job(:rehearsal(0)))
  expect not shelf.make(:wind_up, seen, 0) and not shelf.close(seen, 0)
}

// This is laid out as the first release saved it, with three servers in the given states.
fn saved_text(states: [Text]) -> Text {
  servers = List.filled_by(states.size, i => {
    `{"machine":{"name":"s` + "{i}" + `","rack":"A","capacity":100},` + states[i] + "}"
  })

  `{"job":{"session":{"run":{"servers":[`
    + servers.join(",")
    + `],"forecast":{"by_minute":[`
    + "40,".repeat(1439)
    + `40]},`
    + `"policy":{"reserve_percent":25,"batch_limit":12,"rack_limit":3,"drain_minutes":3,`
    + `"restart_minutes":5,"check_minutes":2,"warm_minutes":20},"step_began":7},"started":7,`
    + `"trail":{"samples":[],"until":7},`
    + `"batches":[{"start":7,"positions":[0,1,2],"step_minutes":[0]}],`
    + `"log":[{"minute":7,"text":"Batch 1 was drained."}]},"timekeeping":{"real":0},`
    + `"traffic_text":"0:00 40","commands":{"drain":"","restart":"","check":""},"notes":{}}}`
}

const stuck_draining = `"stage":{"troubled":{"stuck":"drain"}},"restarts":0`
const stuck_restarting = `"stage":{"troubled":{"stuck":"restart"}},"restarts":1`
const restarting = `"stage":{"in_batch":"restart"},"restarts":1`

test "a run that the first release saved can be carried on" {
  var shelf = json.decode<Shelf>(saved_text([stuck_draining, stuck_restarting, restarting]))
  expect shelf.make(:finish_step(1, :restart), shelf.revision, 12)
  expect shelf.make(:report(0, :requeue), shelf.revision, 12)
    and not shelf.make(:report(1, :requeue), shelf.revision, 12)
}

test "an earlier release's exception, left serving after a hung restart, can't be queued again" {
  left_serving = `"stage":"skipped","restarts":1`
  var shelf = json.decode<Shelf>(saved_text([left_serving, restarting, restarting]))
  expect not shelf.make(:report(0, :requeue), shelf.revision, 12)
    and shelf.make(:report(0, :unknown), shelf.revision, 12)
}

test "a saved run that has lost a restart, or has a batch at two steps, isn't read" {
  damaged = each(
    stuck_restarting.replace("1", "0"),
    restarting.replace("1", "0"),
    restarting.replace(`"restart"`, `"check"`),
  )
  expect json.try_decode<Shelf>(saved_text([stuck_draining, damaged, restarting])) is none
}

test "closing names the servers that are still given up on, and only for a live run" {
  var shelf = Shelf()
  for timekeeping in [Timekeeping.real(0), :rehearsal(0)] {
    shelf.start(new_job(timekeeping))
    lost = if timekeeping is :real(_) { 1 } else { 5 }
    moves: List<Move> = [
      :report(0, :unknown),
      :report(0, :write_off),
      :report(0, :requeue),
      :report(lost, :unknown),
      :wind_up,
    ]
    for move in moves { expect shelf.make(move, shelf.revision, 0) }

    expect shelf.close(shelf.revision, 0)
    expect shelf.closing == Closing { revision: 7, given_up: ["s1"] }
  }
}
