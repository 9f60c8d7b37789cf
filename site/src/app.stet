import widgets/dialog
import widgets/toasts
import widgets/tooltips
import ./console/console { RunConsole }
import ./desk
import ./setup/setup { Setup }

view Page() {
  if desk.current is some(job) { <RunConsole job={job}/> } else { <Setup/> }
  <dialog.ConfirmDialog/>
  <toasts.ToastList/>
  <tooltips.Tooltips/>
}
