import browser
import widgets/toasts

pub action copy_text(text: Text) {
  queue if running

  if await Clipboard.write(text) {
    toasts.show("Copied.")
  } else {
    toasts.show("This browser wouldn't copy it. Select the text instead.", kind: :error)
  }
}
