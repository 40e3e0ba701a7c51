// What the page's copy buttons do.
import widgets/toasts

// `next_step` and `other_way` tell the person what to do now, if it was copied and if it wasn't.
pub fn copy_and_tell(text: Text, next_step: Text, other_way: Text? = none) {
  is_copied = await Clipboard.write(text)
  toasts.show(
    if is_copied {
      "Copied. {next_step}"
    } else if other_way is some(advice) {
      "This browser wouldn’t copy it. {advice}"
    } else {
      "This browser wouldn’t copy it."
    }
  )
}
