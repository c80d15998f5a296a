// The field that binds a widget or an alarm to a tag.
import icons { Icon }
import text_search
import unicode
import widgets/combobox { Combobox }
import ../rules/bindings { Reader }
import ../rules/project { Tag }
import ../state/tags
import ../state/workspace

// Every option is drawn, so the rest of a long list is reached by typing.
const most_offered = 100

// A tag whose whole name is typed comes first, however many others contain it.
fn offered(all: [Tag], reader: Reader, typed: Str) -> List<Tag> {
  var found = all.filter(
    it => reader.can_show(it.tag_type)
      and (typed.is_empty() or text_search.contains(it.name, typed))
  )
  if not typed.is_empty() {
    found.sort_by(it => not unicode.equals_no_case(it.name, typed))
  }

  found.truncate(most_offered)
  found
}

pub view TagPicker(user_id: Int, reader: Reader, label: Str) {
  // It's none while the field shows what's in the project.
  var typed: Text? = none

  live search = Text(unicode.trim(@typed else ""))
  live bound_name: Text = if reader.tag_id is some(id) {
    workspace.project.tag(id)?.name else ""
  } else {
    ""
  }

  <div class="tag-picker">
    <Combobox
      aria-label={label}
      placeholder="Not bound"
      text={@typed else @bound_name}
      options={offered(workspace.project.tags, reader, @search)}
      mode={if @search.is_empty() { :suggest } else { :auto_highlight }}
      no_options="No tag of a type that suits has that name."
      on.input={@typed = value}
      on.blur={@typed = none}
      on.pick={
        @typed = none
        tags.bind(user_id, value.id)
      }
    >
      view row(tag) {
        {tag.name} " "
        <small class="muted">
          if tag.tag_type is :bit(bit) { "{tag.address}, bit {bit}" } else { "{tag.address}" }
        </small>
      }
    </Combobox>
    if reader.tag_id is not none {
      <button
        class="ghost icon small"
        aria-label="Unbind {reader.name}"
        data-tip="Unbind"
        on.click={tags.bind(user_id, none)}
      >
        <Icon name={icons.unlink}/>
      </button>
    }
  </div>
}
