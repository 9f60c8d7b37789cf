// The servers, the batches and the log, as tables.
import fields
import extra/data_table { DataTable, column }
import ../parts/figures { rate_text }
import ../rules/minutes { Minute, length_text, when_text }
import ../rules/policy { Step }
import ../session/session { PastBatch }
import ./situation { Situation }
import ./status { status_of }

data ServerRow {
  position: Size,
  name: Text,
  rack: Text,
  status: Text,
  credited: Int,
  capacity: Int,
}

pub ServerRow is fields.Fields

pub view ServerTable(situation: Situation, on.pick: Size) {
  live columns = [
    column("name", "Server"),
    column("rack", "Rack", filter: true),
    column("status", "Status", filter: true),
    column("credited", "Counts for"),
    column("capacity", "Capacity"),
  ]
  live table = data_table.table(server_rows(situation), row => row.name, @columns, is_paged: false)

  <DataTable table={@table} label="Servers" style.max-height="22rem">
    view cell(row, field) {
      match field {
        "name" => <button class="link name" on.click={on.pick(row.position)}>{row.name}</button>
        else => "{@table.cell_text(row, field)}"
      }
    }
  </DataTable>
}

fn server_rows(situation: Situation) -> List<ServerRow> {
  run = situation.run()
  List.filled_by(run.servers.size, position => {
    server = run.servers[position]
    ServerRow {
      position,
      name: server.machine.name,
      rack: server.machine.rack,
      status: status_of(server, run, situation.now).label,
      credited: server.credit(situation.now, run.policy),
      capacity: server.machine.capacity,
    }
  })
}

data ScheduleRow {
  minute: Minute,
  start: Text,
  length: Text,
  what: Text = "",
  detail: Text = "",
  state: Text = "Projected",
}

pub ScheduleRow is fields.Fields

pub view Schedule(situation: Situation) {
  live columns = [
    column("start", "Start", sortable: false),
    column("what", "What", sortable: false),
    column("length", "For", sortable: false),
    column("detail", "Detail", sortable: false),
    column("state", "State", sortable: false),
  ]
  live table = data_table.table(
    schedule_rows(situation),
    row => "{row.what} {row.minute}",
    @columns,
    is_paged: false,
  )

  <data_table.Table
    table={@table}
    label="Schedule"
    empty="No batch is planned."
    style.max-height="25rem"
  />
}

fn schedule_rows(situation: Situation) -> List<ScheduleRow> {
  (run, now) = (situation.run(), situation.now)
  var rows = List<ScheduleRow>()
  for batch in situation.job.session.batches {
    detail = batch_detail(
      batch.positions.size,
      batch.positions.sum(it => run.servers[it].machine.capacity),
    )
    end = batch.end else situation.plan.batch_end
    rows.push(ScheduleRow {
      ..timed(batch.start, end, now),
      what: "Batch {rows.size + 1}",
      detail,
      state: state_of(batch),
    })
  }

  for batch in situation.plan.batches {
    detail = batch_detail(batch.size, batch.capacity)
    rows.push(ScheduleRow {
      ..timed(batch.start, batch.end, now),
      what: "Batch {rows.size + 1}",
      detail,
    })
  }

  for pause in situation.plan.pauses {
    detail: Text = if pause.peak is some(peak) {
      "Peak at {when_text(peak, now)}"
    } else if pause.is_for_trial {
      "Watching the trial"
    } else {
      "Warming up"
    }

    rows.push(ScheduleRow { ..timed(pause.start, pause.end, now), what: "Pause", detail })
  }

  rows.sorted_by(row => row.minute)
}

fn timed(start: Minute, end: Minute, now: Minute) -> ScheduleRow {
  ScheduleRow { minute: start, start: when_text(start, now), length: length_text(end - start) }
}

fn batch_detail(size: Size, capacity: Int) -> Text {
  "{size.with_noun("server", "servers")}, {rate_text(capacity)}"
}

fn state_of(batch: PastBatch) -> Text {
  if batch.end is none { return "Under way" }
  if batch.step_minutes.size == Step.all.size { "Done" } else { "Not completed" }
}

data LogRow { number: Size, time: Text, text: Text }
pub LogRow is fields.Fields

pub view Logbook(situation: Situation) {
  live log = situation.job.session.log
  live rows = List.filled_by(@log.size, number => LogRow {
    number,
    time: when_text(@log[number].minute, situation.now),
    text: @log[number].text,
  })

  live columns = [
    column("time", "Time", sortable: false, width: 150),
    column("text", "What happened", sortable: false, cell_class: "wrap"),
  ]
  live table = data_table.table(@rows.reversed(), row => "{row.number}", @columns, is_paged: false)

  <data_table.Table table={@table} label="Log" style.max-height="25rem"/>
}
