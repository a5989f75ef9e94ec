import widgets/toasts

// `what` names the text in the message, as in "The table is copied."
pub action copy_text(what: Text, text: Text) {
  skip if running

  if await Clipboard.write(text) {
    toasts.show("The {what} is copied.", kind: :success)
  } else {
    toasts.show("This browser wouldn't copy it.", kind: :warning)
  }
}
