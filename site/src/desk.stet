// The page's state, which is the saved shelf with its job, the setup's saved draft and the time.
import storage
import widgets/toasts
import ./rules/minutes { Minute }
import ./session/closing { Closing }
import ./session/commands { Commands }
import ./session/job { Job, Timekeeping }
import ./session/moves { Move }
import ./session/session { Session }
import ./session/shelf { Shelf }
import ./setup/draft { Draft }

// This area outlasts a browser's crash. To forget a step could mean restarting a batch twice.
live saved_shelf = storage.slot("job", Shelf(), area: :unsent)

// Earlier releases kept the draft in the usual area. That one stands in until the first edit. To
// copy it as the page opens could overwrite a newer one that's about to come back after a crash.
live earlier_draft = storage.slot("draft", Draft {})
live saved_draft = storage.slot("draft", @earlier_draft.value, area: :unsent)

pub live current = @saved_shelf.value.job
pub live draft = @saved_draft.value
pub live revision = @saved_shelf.value.revision
pub live closing = @saved_shelf.value.closing
pub live is_unreadable = @saved_shelf.is_unreadable
pub live is_unsaved = @saved_shelf.has_failed
pub var utc_minute = read_clock()
var utc_offset = Window.utc_offset_minutes()
pub live local_minute = @utc_minute + @utc_offset

fn read_clock() -> Int { Clock.now().ms().floor_div(60_000) }

fn tick() {
  @utc_minute = read_clock()
  @utc_offset = Window.utc_offset_minutes()
}

// This wakes on each quarter minute, so the page turns with the clock and soon catches up after
// sleep. It also retries any failed save, since a reload would lose a step or an edit.
task keep_time {
  loop {
    await sleep(15s - Duration.from_ms(Clock.now().ms().floor_mod(15_000)))
    tick()
    if @saved_shelf.has_failed { save_shelf_again() }
    if @saved_draft.has_failed { save_draft_again() }
  }
}

// A slot is saved by any change, even one that does nothing.
pub fn save_shelf_again() {
  @saved_shelf.change(_ => {})
}

fn save_draft_again() {
  @saved_draft.change(_ => {})
}

// Saves what was edited in the draft. It also saves the marks for what the last run gave up on, so
// that the operator sees them in her list, and can undo them.
pub fn save_draft(before: Draft, edited: Draft) {
  if edited != before { @saved_draft.change(it => it.apply_edits(before, edited)) }
  newest = newest_closing()
  if @draft.marked_for != newest.revision { @saved_draft.change(it => it.mark_given_up(newest)) }
}

// `agreed` names the servers that were given up on, and that the operator has agreed to count.
pub fn start_live(draft: Draft, agreed: [Text]) {
  tick()
  start(draft, :real(@utc_offset), @local_minute, agreed)
}

pub fn start_rehearsal(draft: Draft, from: Minute) { start(draft, :rehearsal(from), from, []) }

// A tab that slept may not have heard that another has closed a run.
pub fn newest_closing() -> Closing {
  @saved_shelf.read_again()
  @closing
}

fn start(take draft: Draft, timekeeping: Timekeeping, now: Minute, agreed: [Text]) {
  // The form of a tab that slept through the last run has none of its marks.
  draft.mark_given_up(newest_closing())
  session = Session(draft.run() else return, now)
  job = Job(session, timekeeping, draft.traffic, draft.commands)
  @saved_shelf.change(it => it.start(job, agreed: agreed))
  if @current is none { show_refusal() }
}

// `seen` is the revision that the operator decided on, so read it before asking her a question.
// The clock is read afresh, since a laptop that has just woken may still show an old offer.
pub fn make(move: Move, seen: Int) -> ignorable Bool {
  tick()
  minute = @utc_minute
  is_made = @saved_shelf.change(it => it.make(move, seen, minute))
  if not is_made { show_refusal() }
  is_made
}

fn show_refusal() {
  toasts.show("Things have just changed, so nothing was done. Have another look.", kind: :warning)
}

pub fn set_note(server_name: Str, note: Str) {
  @saved_shelf.change(it => it.set_note(server_name, note))
}

pub fn set_texts(traffic_text: Str, commands: Commands) {
  @saved_shelf.change(it => it.set_texts(traffic_text, commands))
}

pub fn skip_to(minute: Minute) { @saved_shelf.change(it => it.skip_to(minute)) }

pub fn play_minute(dice: Size) { @saved_shelf.change(it => it.play_minute(dice)) }

pub fn close(seen: Int) {
  tick()
  minute = @utc_minute
  if not @saved_shelf.change(it => it.close(seen, minute)) { show_refusal() }
}
