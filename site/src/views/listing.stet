// A drawing's tips as a list, for someone who has no pointer to rest on them.

pub view Listing(subject: Str, lines: [Text]) {
  var is_open = false

  if not lines.is_empty() {
    <button class="link" aria-expanded={@is_open} on.click={@is_open = not @is_open}>
      "List {subject}"
    </button>
    if @is_open {
      <ul class="listing">
        for index, line in lines key index { <li>{line}</li> }
      </ul>
    }
  }
}
