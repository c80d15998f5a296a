// Brings a list of tags into a project. Only the final result is judged, so tags can swap places.
import unicode
import ./bindings { follow_tags }
import ./checked { Checked, check }
import ./project { Project, Tag }
import ./sheet { Fault }
import ./tag_list { Listed, read_list }

// `missing` counts the project's tags that the list lacks, which stay as they are.
pub data Import { checked: Checked, added: Int, changed: Int, unchanged: Int, missing: Int }

pub type Refusal = rows(List<Fault>) | rule(Text)

pub fn import_file(file: Str, project: Project) -> Import fails Refusal {
  listed = read_list(file, project.blocks) catch refusal { fail Refusal.rows(refusal.faults) }
  import_list(listed, project) catch problem { fail Refusal.rule(problem.explain()) }
}

spec fn is_same_name(one: Str, other: Str) -> Bool {
  unicode.name_key(one) == unicode.name_key(other)
}

fn import_list(listed: [Listed], project: Project) -> Import {
  proved require listed.all_distinct(row => unicode.name_key(row.name))

  // Every row is applied.
  claim if succeeds {
    every row in listed {
      any tag in result.checked.project.tags {
        is_same_name(tag.name, row.name)
          and tag.address == row.address
          and tag.tag_type == row.tag_type
      }
    }
  }

  // No tag is lost or respelled, and one that the list lacks stays as it is.
  claim if succeeds {
    tags = result.checked.project.tags
    tags.size == project.tags.size + result.added and every at, tag in project.tags {
      tags[at].id == tag.id
        and tags[at].name == tag.name
        and (tags[at] == tag or any row in listed { is_same_name(tag.name, row.name) })
    }
  }

  // Nothing else changes, except that what's bound follows its tag.
  claim if succeeds {
    result.checked.project == follow_tags(Project { ..project, tags: result.checked.project.tags })
  }

  updated = updated_tags(project.tags, listed)
  added = new_tags(project, listed)
  checked = check(follow_tags(Project { ..project, tags: updated + added }))
  known = listed.size - added.size
  changed = List.filled_by(updated.size, at => updated[at] != project.tags[at]).count(it => it)
  Import {
    checked,
    added: added.size,
    changed,
    unchanged: known - changed,
    missing: updated.size - known,
  }
}

fn updated_tags(tags: [Tag], listed: [Listed]) -> List<Tag> {
  rows = Map.of(listed, row => (unicode.name_key(row.name), row))
  tags.map(tag => {
    row = rows.get(unicode.name_key(tag.name)) else return tag
    Tag { ..tag, address: row.address, tag_type: row.tag_type }
  })
}

fn new_tags(project: Project, listed: [Listed]) -> List<Tag> {
  known = Set.of(project.tags.map(tag => unicode.name_key(tag.name)))
  rows = listed.filter(row => not known.has(unicode.name_key(row.name)))
  ids = project.unused_ids(rows.size)
  List.filled_by(rows.size, at => Tag {
    id: ids[at],
    name: rows[at].name,
    address: rows[at].address,
    tag_type: rows[at].tag_type,
  })
}
