// Every number that a widget draws goes through here, since one that's cut would read as another.
// It's drawn smaller if it's wider than the `--room` that the style sheet around it gives.
pub view Digits(text: Str) {
  <span class="fitted" data-text={text}>
    <span class="full-size"><span class="digits">{text}</span></span>
  </span>
}
