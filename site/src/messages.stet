// What the page has to tell the visitor: a run's score, or why a change was refused.
import widgets/toasts

// Shows one message at a time, the newest. Only a toast that has a button goes when its caller is
// stopped, so this one has a blank button, which the style sheet hides.
pub action show(text: Text, kind: toasts.Kind = :info) {
  restart if running

  _ = await toasts.show_with_button(text, "", kind: kind, duration: 5s)
}
