// The warnings that stay at the foot of the window while the register can't be saved or read.
import widgets/toasts
import ./downloads
import ./store

// The layout leaves room for this many.
pub live count = Int(store.is_unsaved) + Int(store.access is :unreadable | :refused)

// Keeps a warning in sight until the caller is stopped. It's a toast, since nothing else can be
// pressed while a dialog is open, and it comes straight back if it's pressed or dismissed.
fn keep_warning(text: Str, button: Str, press: fn()) {
  loop {
    if await toasts.show_with_button(text, button, kind: :warning, duration: 0s) { press() }
  }
}

task warn_of_unsaved_changes {
  run while store.is_unsaved

  await keep_warning(
    "This browser couldn't save your latest changes.",
    "Download them now",
    () => downloads.backup(),
  )
}

task warn_of_unreadable_register {
  run while store.access == :unreadable

  await keep_warning(
    "The saved register can't be read, so this is the sample. Download the register before you change anything, and then restore a backup.",
    "Download what was saved",
    () => downloads.unreadable(),
  )
}

// Only a reload ends this one, and it has nothing to press.
task warn_of_refused_storage {
  run while store.access == :refused

  toasts.show(
    "This browser wouldn't open its storage, so this is the sample, and changes won't be saved. Reload to try again.",
    kind: :warning,
    duration: 0s,
  )
}
