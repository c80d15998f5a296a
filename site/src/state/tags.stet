// Changes to the project's tags, and to what's bound to them.
import widgets/toasts
import ../rules/bindings { follow_tags, readers_in }
import ../rules/memory { Address }
import ../rules/project { Tag, TagType }
import ./workspace

pub fn add(name: Str, address: Address, tag_type: TagType) -> Bool {
  tag = Tag { id: workspace.project.unused_id(), name, address, tag_type }
  workspace.change(project => project.tags.push(tag))
}

pub fn change(id: Int, make_change: fn(edit Tag)) {
  workspace.change(project => {
    if edit project.tags.first_where(it => it.id == id) is some(tag) { make_change(edit tag) }
    project = follow_tags(project)
  })
}

pub fn delete(id: Int) {
  workspace.change(project => project.tags.retain(it => it.id != id))
}

pub fn bind(user_id: Int, tag_id: Int?) {
  workspace.change(project => project = bindings.bind(project, user_id, tag_id))
}

pub fn bind_matching() {
  before = bound_count()
  if not workspace.change(project => project = bindings.bind_matching(project)) { return }
  count = bound_count() - before
  toasts.show(
    if count == 0 {
      "Nothing unbound matches exactly one tag."
    } else {
      "Bound {count.with_noun("thing", "things")}."
    }
  )
}

fn bound_count() -> Int {
  readers_in(workspace.project).count(it => it.tag_id is not none)
}
