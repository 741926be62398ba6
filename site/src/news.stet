// A message that names people who may already hold a slip, or other days. It stays long enough for
// the secretary to note them, unless Undo withdraws it.
import widgets/toasts

pub fn show(sentences: [Text]) {
  if not sentences.is_empty() { show_until_noted(sentences.join(" ")) }
}

// A toast with a button goes when its action is stopped.
pub fn withdraw() { show_until_noted.stop() }

action show_until_noted(text: Text) {
  overlap if running

  _ = await toasts.show_with_button(text, "Noted", kind: :warning, duration: 20s)
}
