// Writes a value that hasn't been given a piece yet, and notes which groups it has values of.

import json { Tree }
import xxh
import ./format { Label, SlotCounts }
import ./groups { Group, Groups }
import ./piece { Id }
import ./pointer

// The marks are in the order that their values are stored.
pub data Draft { text: Text, marks: List<Mark> = [] }

// One of a group's values.
pub type Mark =
  // It's in the text itself, and not behind a link.
  | in_place(group: Size)
  // It has a slot, in the text or behind a link, and the group's piece is yet to be named.
  | slot(label: Label, position: Size, hash: u64)
  // The same for `count` values of a group that was stored with slots, and is being edited.
  | stored_slots(label: Label, from: Size, count: Size)
  // The text itself has the stored link or slot of the value with this number in a sketch.
  | stand_in(Size)

// The label of a mark's slots, and how many it stands for.
fn Mark.slots(self) -> (Label, Size)? {
  match self {
    :in_place(_) | :stand_in(_) => none
    :slot(label, _, _) => (label, 1)
    :stored_slots(label, _, count) => (label, count)
  }
}

// What's written in place of the values of a group that has a piece of its own.
pub type StandIn = links(Id) | slots

// Returns a text that was made from these parts.
fn Draft.of(take text: Text, parts: [Draft]) -> Draft {
  Draft { text, marks: parts.flat_map(part => part.marks) }
}

pub fn object(names: [Text], values: [Draft]) -> Draft {
  Draft.of(format.object(names, values.map(value => value.text[..])), values)
}

pub fn pair(name: Str, value: Draft) -> Draft {
  Draft { text: format.pair(name, value.text), marks: value.marks }
}

fn slot(group: Group, position: Size) -> Draft {
  label = group.origin.hint
  Draft {
    text: format.slot(label),
    marks: [:slot(label, position, xxh.xxh64(group.values[position]))],
  }
}

// Returns what replaces a value once it's the piece with this id.
pub fn link(id: Id, value: Draft) -> Draft {
  Draft { text: format.link(id, value.slot_counts()), marks: value.slots() }
}

// The same, for a list of `count` items that's a range of a longer one.
pub fn range(id: Id, count: Size, from: Text?, list: Draft) -> Draft {
  Draft { text: format.range(id, count, from, list.slot_counts()), marks: list.slots() }
}

// Names the pieces that fill the value's slots with these labels.
pub fn with_groups(pieces: Map<Label, Id>, value: Draft) -> Draft {
  Draft {
    text: format.with_groups(pieces, value.text),
    marks: value.marks.filter(mark => not (mark.slots() is some((label, _)) and pieces.has(label))),
  }
}

// For each label, the positions in its Group of the values that belong in its slots.
pub fn Draft.slot_positions(self) -> Map<Label, List<Size>> {
  var positions = Map<Label, List<Size>>()
  for mark in @marks {
    if mark is :slot(label, position, _) { positions.get_or_insert(label, []).push(position) }
  }

  positions
}

// A hash of the values that belong in its slots, or 0 if it has none.
pub fn Draft.slots_hash(self) -> u64 {
  var total: u64 = 0
  for mark in @marks {
    if mark is :slot(_, _, hash) { total = total *% 31 +% hash }
  }

  total
}

fn Draft.slot_counts(self) -> SlotCounts {
  var counts = Map<Label, Size>()
  for mark in @marks {
    if mark.slots() is some((label, count)) { counts.get_or_insert(label, 0) += count }
  }

  counts.map((label, count) => (label, count))
}

fn Draft.slots(self) -> List<Mark> { @marks.filter(mark => mark.slots() is not none) }

// Writes the value at `path` without cutting it. `apart` has the groups that have pieces of their
// own.
pub fn write(value: Tree, path: Str, groups: Groups, apart: Map<Size, StandIn>) -> Draft {
  membership = groups.membership(path)
  if membership is some(member) and apart.get(member.group) is some(stand_in) {
    return match stand_in {
      :links(id) => Draft { text: format.item_link(id, member.position) }
      :slots => slot(groups.all[member.group], member.position)
    }
  }

  match value {
    :list(items) if groups.has_any_inside(path) => {
      parts = List.filled_by(
        items.size,
        at => write(items[at], pointer.child(path, "{at}"), groups, apart),
      )
      Draft.of(format.list(parts.map(part => part.text[..])), parts)
    }
    :object(fields) if groups.has_any_inside(path) => {
      names = fields.names
      object(
        names,
        List.filled_by(
          names.size,
          at => write(fields.values[at], pointer.child(path, names[at]), groups, apart),
        ),
      )
    }
    else => {
      var draft = Draft { text: "" }
      format.write(edit draft.text, value)
      if membership is some(member) { draft.marks.push(:in_place(member.group)) }
      draft
    }
  }
}
