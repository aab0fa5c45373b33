// Copies text for the player, and says whether that worked.
import widgets/toasts

pub fn copy_out(what: Str, text: Str) {
  is_copied = await Clipboard.write(text)
  toasts.show(if is_copied { "The {what} is copied." } else { "This browser wouldn't copy it." })
}
