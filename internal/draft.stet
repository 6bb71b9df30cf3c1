// Writes a value that hasn't been given a piece yet, and notes which groups it has values of.

import json { Tree }
import ./format
import ./groups { Groups }
import ./piece { Id }
import ./pointer

// A group is listed once for each of its values that's in the text itself, and not behind a link.
pub data Draft { text: Text, groups: List<Size> = [] }

// Returns a text that was made from these parts.
fn Draft.of(take text: Text, parts: [Draft]) -> Draft {
  Draft { text, groups: parts.flat_map(part => part.groups) }
}

pub fn object(names: [Text], values: [Draft]) -> Draft {
  Draft.of(format.object(names, values.map(value => value.text[..])), values)
}

pub fn pair(name: Str, value: Draft) -> Draft {
  Draft { text: format.pair(name, value.text), groups: value.groups }
}

// Writes the value at `path` without cutting it. `apart` has the groups that have pieces of their
// own, whose values are written as links.
pub fn write(value: Tree, path: Str, groups: Groups, apart: Map<Size, Id>) -> Draft {
  membership = groups.membership(path)
  if membership is some(member) and apart.get(member.group) is some(id) {
    return Draft { text: format.item_link(id, member.position) }
  }

  match value {
    :list(items) if groups.has_any_inside(path) => {
      parts = List.filled_by(
        items.size,
        at => write(items[at], pointer.child(path, "{at}"), groups, apart),
      )
      Draft.of(format.list(parts.map(part => part.text[..])), parts)
    }
    :object(fields) if groups.has_any_inside(path) => {
      names = fields.names
      object(
        names,
        List.filled_by(
          names.size,
          at => write(fields.values[at], pointer.child(path, names[at]), groups, apart),
        ),
      )
    }
    else => {
      var draft = Draft { text: "" }
      format.write(edit draft.text, value)
      if membership is some(member) { draft.groups.push(member.group) }
      draft
    }
  }
}
