import widgets/toasts
import ./setup/setup { Setup }

view Page() {
  <Setup/>
  <toasts.ToastList/>
}
