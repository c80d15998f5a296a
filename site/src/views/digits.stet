// Every number that a widget draws goes through here.
pub view Digits(text: Str) {
  <span class="digits">{text}</span>
}
