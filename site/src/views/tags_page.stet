// The names of the controller's values.
import icons { Icon }
import uploads { FileButton }
import extra/data_table { Table, column }
import widgets/toasts
import ../rules/bindings { users_by_tag }
import ../rules/entry { read_name }
import ../rules/memory { Address }
import ../rules/project { Bit, Format, Motor, Tag, TagType }
import ../state/tag_files
import ../state/tags
import ../state/widgets
import ../state/workspace
import ./inputs { NameInput, NumberInput, read_number }

pub view TagsPage() {
  <section class="sheet">
    <div class="heading">
      <h2>"Tags"</h2>
      <FileButton
        accept=".csv,.txt"
        multiple={false}
        on.files={for file in value { tag_files.choose(file) }}
      >
        <Icon name={icons.upload}/>"Import tags"
      </FileButton>
      <button on.click={tag_files.download()}><Icon name={icons.download}/>"Download tags"</button>
      <button
        disabled={workspace.project.tags.is_empty()}
        data-tip="Bind whatever has just one tag's address and type"
        on.click={tags.bind_matching()}
      >
        <Icon name={icons.link}/>"Bind matching"
      </button>
    </div>
    <p class="muted">
      "A tag names a value in the controller. Whatever is bound to it follows when it moves."
    </p>
    <NewTag/>
  </section>
  <section class="sheet" aria-label="List of tags"><TagTable/></section>
}

view NewTag() {
  var name = ""
  var address = ""
  var bit = "0"
  var tag_type = TagType.number(:int16)

  fn typed_tag() -> (Text, Address, TagType) {
    (trimmed, word) = (read_name(@name), read_number<Address>(@address))
    (trimmed, word, if @tag_type is :bit(_) { :bit(read_number<Bit>(@bit)) } else { @tag_type })
  }

  fn add() {
    (trimmed, word, chosen) = typed_tag() catch refusal { return workspace.refuse(refusal.reason) }
    if not tags.add(trimmed, word, chosen) { return }
    toasts.show("Added “{trimmed}”.")
    (@name, @address) = ("", "")
  }

  <form class="new-tag" on.submit={add()}>
    <label class="grows">"Tag name" <input autocomplete="off" value={edit @name}/></label>
    <label class="short">
      "Tag address" <input autocomplete="off" inputmode="numeric" value={edit @address}/>
    </label>
    <label>"Tag type" <TypeSelect tag_type={@tag_type} on.pick={@tag_type = value}/></label>
    if @tag_type is :bit(_) {
      <label class="short">"Tag bit" <input inputmode="numeric" value={edit @bit}/></label>
    }
    <button><Icon name={icons.plus}/>"Add tag"</button>
  </form>
}

// Each block is a choice of its own, so that a tag never has to pass through one that won't fit.
view TypeSelect(tag_type: TagType, on.pick: TagType, ...select) {
  live choices = Format.all.map(format => TagType.number(format))
    + [if tag_type is :bit(_) { tag_type } else { TagType.bit(0) }]
    + workspace.project.blocks.map(block => TagType.motor(Motor { block_id: block.id }))

  <select value={@choices.find(tag_type) else -1} on.change={on.pick(@choices[value])} ...>
    for index, choice in @choices key index {
      <option value={index}>{workspace.project.type_label(choice)}</option>
    }
  </select>
}

view TagTable() {
  live columns = [
    column("name", "Name"),
    column("address", "Address", width: 76, searchable: false),
    column("type", "Type", width: 176, has_data: false),
    column("bit", "Bit", width: 52, has_data: false),
    column("users", "Used by", has_data: false),
    data_table.actions_column("Actions", width: 48),
  ]
  live users = users_by_tag(workspace.project)
  live listed = data_table.table(workspace.project.tags, tag => "{tag.id}", @columns)

  <data_table.Search table={@listed} label="Search tags"/>
  <Table table={@listed} class="tags" label="Tags" empty="There are no tags yet.">
    view cell(tag, field) {
      if field == "users" {
        <div class="usage">
          <span class="users">{@users.get(tag.id)?.join(", ") else "Nothing"}</span>
          <button
            class="link"
            aria-label="Add to screen: {tag.name}"
            on.click={widgets.add_bound(tag)}
          >
            "Add to screen"
          </button>
        </div>
      } else {
        <TagCell tag={tag} field={field} key={tag.id}/>
      }
    }
  </Table>
  <data_table.Footer table={@listed}/>
}

view TagCell(tag: Tag, field: Str) {
  match field {
    "name" => <NameInput
      class="filling tag-name"
      aria-label="Name of {tag.name}"
      name={tag.name}
      longest={none}
      on.rename={tags.change(tag.id, it => it.name = value)}
    />
    "address" => <NumberInput
      class="filling number"
      aria-label="Address of {tag.name}"
      number={tag.address}
      on.enter={tags.change(tag.id, it => it.address = value)}
    />
    "type" => <TypeSelect
      class="filling"
      aria-label="Type of {tag.name}"
      tag_type={tag.tag_type}
      on.pick={tags.change(tag.id, it => it.tag_type = value)}
    />
    "bit" => if tag.tag_type is :bit(bit) {
      <NumberInput
        class="filling number"
        aria-label="Bit of {tag.name}"
        number={bit}
        on.enter={tags.change(tag.id, it => it.tag_type = :bit(value))}
      />
    }
    else => <button
      class="ghost icon small"
      aria-label="Delete {tag.name}"
      data-tip="Delete"
      on.click={tags.delete(tag.id)}
    >
      <Icon name={icons.trash}/>
    </button>
  }
}
