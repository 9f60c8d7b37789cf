import widgets/dialog
import widgets/toasts
import widgets/tooltips
import ./console/console { RunConsole }
import ./desk
import ./session/closing { given_up_warning }
import ./session/shelf
import ./setup/setup { Setup }

// No button calls a batch off, or ends a run, without asking.
claim before desk.make(move, _) {
  if move is :call_off(_) | :wind_up { dialog.confirm returned true }
}

// A server that was given up on is only counted again after a yes to a question that names it.
claim before shelf.Shelf.start(_, _, agreed) {
  agreed.is_empty() or dialog.confirm(detail: given_up_warning(agreed)) returned true
}

// A move or a closing is judged by a fresh reading of the clock, and not by the time on the screen.
claim before shelf.Shelf.make(_, _, _, utc_minute) {
  any Clock.now() returned moment { is_during(moment, utc_minute) }
}

claim before shelf.Shelf.close(_, _, utc_minute) {
  any Clock.now() returned moment { is_during(moment, utc_minute) }
}

spec fn is_during(moment: Moment, utc_minute: Int) -> Bool {
  utc_minute * 60_000 <= moment.ms() < (utc_minute + 1) * 60_000
}

view Page() {
  if desk.current is some(job) { <RunConsole job={job}/> } else { <Setup/> }
  <dialog.ConfirmDialog/>
  <toasts.ToastList/>
  <tooltips.Tooltips/>
}
