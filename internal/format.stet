// What a piece's body looks like. It's the JSON of a part of the record, in which an object whose
// first name starts with one "$" is a marker:
//
//   {"$link":ID}
//     The value that piece ID holds.
//   {"$link":ID,"item":N}
//     Item N of the list that piece ID holds, which is a group of inseparable values.
//   {"$groups":{LABEL:ID,…},"in":VALUE}
//     VALUE, in which each slot with one of these labels is filled from the list that piece ID
//     holds, which is a group of inseparable values. A label is a number. If groups with the same
//     label nest, a slot is the innermost one's.
//   {"$groups":{},"hints":STAMP,"in":VALUE}
//     Only around a whole record. VALUE, which was cut under the hints that STAMP is a hash of. It's
//     spelled as a "$groups" so that an earlier copy, which ignores "hints", can still read it.
//   {"$slot":LABEL}
//     The group's next value, counting the slots in the order that they're stored. A slot says
//     neither the group's id nor a position, so it stays the same when the group changes.
//   {"$range":ID,"count":N}
//     Only in a list. The N items of the list that piece ID holds, which may have ranges too.
//   {"$object":MEMBERS,"order":NAMES}
//     An object that's too wide for one piece. MEMBERS is a list of [name, value] pairs, sorted by
//     name so that one can be found without fetching the others. Each range in it also has a
//     "from", which is at most its first name, and more than every name before it. NAMES lists the
//     names in the record's own order, and is left out if that's the same. In it, {"next":N} stands
//     for the N names that sort right after the one before it.
//   {"$text":PARTS}
//     A string that's too long for one piece. PARTS is a list of strings to join.
//
// A link or a range with slots behind it also has "slots":{LABEL:N,…}, so that a reader can count
// them without fetching it. That leaves out any whose "$groups" is behind it too.
//
// A name of the record's own that starts with "$" is written with a second one.

import json { Tree }
import ./piece { Id, Piece, ReadError }
import ./pointer

// How deep a body's nodes may go. Each of a record's levels takes at most three, and each node
// takes at most two levels of JSON.
const max_nesting = 800

// How many ranges a split may put between a list and one of its items. A reader recurses on them.
pub const max_range_depth = 998

// A body, or a part of one, as it was read.
pub type Node =
  | scalar(Tree)
  | list(List<Node>)
  | object(List<(Text, Node)>)
  | link(Id, SlotCounts)
  | item_link(Id, Size)
  | with_groups(groups: List<(Label, Id)>, inner: Frozen<Node>)
  | stamped(stamp: Text, inner: Frozen<Node>)
  | slot(Label)
  | range(Box<Range>)
  | wide_object(members: List<Node>, order: Node?)
  | long_text(parts: List<Node>)

pub data Range { id: Id, count: Size, from: Text?, slots: SlotCounts }

// Tells a group's slots from those of other groups around it.
pub type Label = Size
pub type SlotCounts = List<(Label, Size)>

// The ids of the pieces that a node names.
pub fn Node.targets(self) -> List<Id> {
  match self {
    :scalar(_) | :slot(_) => []
    :link(id, _) | :item_link(id, _) => [id]
    :range(range) => [range.id]
    :list(entries) | :long_text(entries) => entries.flat_map(entry => entry.targets())
    :object(members) => members.flat_map(((_, value)) => value.targets())
    :with_groups(groups, inner) => groups.map(((_, id)) => id) + inner.value.targets()
    :stamped(_, inner) => inner.value.targets()
    :wide_object(members, order) =>
      members.flat_map(entry => entry.targets()) + (order?.targets() else [])
  }
}

// Appends a value that has no links in it.
pub fn write(edit out: Text, value: Tree) {
  match value {
    :list(items) => {
      out.push('[')
      for at, item in items {
        if at > 0 { out.push(',') }
        write(edit out, item)
      }

      out.push(']')
    }
    :object(fields) => {
      out.push('\{')
      for at, name in fields.names {
        if at > 0 { out.push(',') }
        write_name(edit out, name)
        write(edit out, fields.values[at])
      }

      out.push('}')
    }
    else => value.write_json(edit out)
  }
}

// Appends a member's name and its colon.
fn write_name(edit out: Text, name: Str) {
  json.quote_into(edit out, escape(name))
  out.push(':')
}

// Returns a list whose items have already been written.
pub fn list(items: [Str]) -> Text { "[{items.join(",")}]" }

// Returns an object whose values have already been written.
pub fn object(names: [Text], values: [Str]) -> Text {
  var out = "\{"
  for at, name in names {
    if at > 0 { out.push(',') }
    write_name(edit out, name)
    out.add(values[at])
  }

  out + "}"
}

pub fn link(id: Id, slots: [(Label, Size)]) -> Text {
  finish_link(json.object().put("$link", id), slots)
}

pub fn item_link(id: Id, item: Size) -> Text {
  json.object().put("$link", id).put("item", item).finish()
}

pub fn with_groups(groups: Map<Label, Id>, value: Str) -> Text {
  var ids = json.object()
  for label, id in groups { ids = ids.put("{label}", id) }
  "\{\"$groups\":{ids.finish()},\"in\":{value}}"
}

pub fn stamped(stamp: Str, record: Str) -> Text {
  "\{\"$groups\":\{},\"hints\":{json.quote(stamp)},\"in\":{record}}"
}

pub fn slot(label: Label) -> Text { json.object().put("$slot", label).finish() }

pub fn range(id: Id, count: Size, from: Text?, slots: [(Label, Size)]) -> Text {
  var marker = json.object().put("$range", id).put("count", count)
  if from is some(name) { marker = marker.put("from", name) }
  finish_link(marker, slots)
}

fn finish_link(take marker: json.Writer, slots: [(Label, Size)]) -> Text {
  if slots.is_empty() { return marker.finish() }
  var counts = json.object()
  for (label, count) in slots { counts = counts.put("{label}", count) }
  marker.object("slots", counts).finish()
}

pub fn pair(name: Str, value: Str) -> Text { "[{json.quote(name)},{value}]" }

pub fn wide_object(members: Str, order: Text?) -> Text {
  names = order else return "\{\"$object\":{members}}"
  "\{\"$object\":{members},\"order\":{names}}"
}

pub fn next_names(count: Size) -> Text { json.object().put("next", count).finish() }

pub fn long_text(parts: Str) -> Text { "\{\"$text\":{parts}}" }

fn escape(name: Str) -> Text {
  claim not is_marker(result) and unescape(result) == name

  if name.starts_with("$") { "$" + name } else { name }
}

fn unescape(name: Str) -> Str { name.strip_prefix("$") else name }

fn is_marker(name: Str) -> Bool { name.starts_with("$") and not name.starts_with("$$") }

// Writes a node as it was stored.
pub fn encode(node: Node) -> Text {
  match node {
    :scalar(value) => value.json()
    :list(entries) => encode_list(entries)
    :object(members) => {
      values = members.map(((_, value)) => encode(value))
      object(members.map(((name, _)) => name), values.map(value => value[..]))
    }
    :link(id, slots) => link(id, slots)
    :item_link(id, item) => item_link(id, item)
    :with_groups(groups, inner) => with_groups(Map.of_pairs(groups), encode(inner.value))
    :stamped(stamp, inner) => stamped(stamp, encode(inner.value))
    :slot(label) => slot(label)
    :range(marker) => range(marker.id, marker.count, marker.from, marker.slots)
    :wide_object(members, order) =>
      wide_object(encode_list(members), order.map(names => encode(names)))
    :long_text(parts) => long_text(encode_list(parts))
  }
}

fn encode_list(entries: [Node]) -> Text { "[{entries.map(entry => encode(entry)).join(",")}]" }

pub fn decode(piece: Piece) -> Node fails ReadError {
  {
    document = json.parse_with(piece.body, json.Options { max_depth: 2 * max_nesting })
    decode_node(document.root())
  } catch _ {
    fail :malformed
  }
}

fn decode_node(source: json.Node) -> Node {
  max_depth max_nesting

  match source.value() {
    :list(_) => :list(decode_list(source))
    :object(_) => decode_object(source)
    else => :scalar(source.tree())
  }
}

// A loop takes less of the stack than `map` would, at each of up to `max_nesting` levels.
fn decode_list(source: json.Node) -> List<Node> {
  var nodes = List<Node>()
  for item in source.items() { nodes.push(decode_node(item)) }
  nodes
}

fn decode_object(source: json.Node) -> Node {
  var members = List<(Text, Node)>()
  for member in source.entries() {
    if is_marker(member.name) { return decode_marker(member.name, source) }
    members.push((unescape(member.name), decode_node(member.value)))
  }

  :object(members)
}

fn decode_marker(name: Str, source: json.Node) -> Node {
  match name {
    "$link" if source.get("item") is some(item) =>
      :item_link(decode_id(source.at(name)), decode_size(item))
    "$link" => :link(decode_id(source.at(name)), decode_slots(source))
    "$groups" if source.get("hints") is some(stamp) => :stamped(stamp.text(), decode_inner(source))
    "$groups" => :with_groups(
      groups: source.at(name)
        .entries()
        .map(entry => (decode_label(entry.name), decode_id(entry.value))),
      inner: decode_inner(source),
    )
    "$slot" => :slot(decode_size(source.at(name)))
    "$range" => :range(Box.of(Range {
      id: decode_id(source.at(name)),
      count: decode_size(source.at("count")),
      from: source.at("from").opt_text(),
      slots: decode_slots(source),
    }))
    "$object" => :wide_object(
      members: decode_list(source.at(name)),
      order: if source.get("order") is some(order) { decode_node(order) } else { none },
    )
    "$text" => :long_text(decode_list(source.at(name)))
    else => fail ReadError.malformed
  }
}

fn decode_inner(marker: json.Node) -> Frozen<Node> {
  Frozen.of(decode_node(marker.get("in") else fail ReadError.malformed))
}

fn decode_slots(link: json.Node) -> SlotCounts {
  slots = link.get("slots") else return []
  slots.entries().map(entry => (decode_label(entry.name), decode_size(entry.value)))
}

fn decode_label(name: Str) -> Label { pointer.index(name) else fail ReadError.malformed }

fn decode_id(source: json.Node) -> Id { Id.of(source.text()) else fail ReadError.malformed }

fn decode_size(source: json.Node) -> Size { Size.of(source.int()) else fail ReadError.malformed }
