// Turns an edited sketch into pieces. What hasn't been fetched keeps its link, and a range keeps
// its bounds while it can, so a piece that was only looked at comes out the same.

import ./cutter { Cutter, Entry, separator }
import ./draft { Draft }
import ./format
import ./groups
import ./piece { Id, ReadError }
import ./pile { Pile }
import ./pointer { InvalidPath }
import ./ranges { Place, Slice }
import ./rules { Refusal, Rules }
import ./sketch { Item, Ref, Sketch, StretchRef }
import ./ties { Plan, Ties }

type Recutter { record: read Sketch, plan: read Plan, needs: List<Need> = [] }

// What has to be fetched before the cutting starts again.
type Need =
  | neighbor(StretchRef)
  // This wide object has no ranges left.
  | narrowing(Ref)

// Returns the root's id, and the pieces of all that's in view.
pub fn cut<E>(
  edit record: Sketch,
  ties: Ties,
  rules: Rules,
  fetch: fn(Id) -> Text? fails E,
) -> (Id, Pile) fails E | ReadError | Refusal | InvalidPath {
  while record.groups.is_empty() {
    plan = ties.plan(edit record, fetch)
    var needs = List<Need>()
    version = cutter.cut_by(plan.groups, rules, cutter => {
      var recutter = Recutter { record, plan }
      root = recutter.cut(edit cutter, sketch.root, "")
      needs = recutter.needs
      root
    }) catch :no_room_for_links(_) {
      break
    }

    if needs.is_empty() { return version }
    for need in needs {
      match need {
        :neighbor(at) => record.open(:stretch(at), fetch)
        :narrowing(at) => record.narrow(at, fetch)
      }
    }
  }

  // At a tight limit, cuts in other places may have room.
  whole = record.value_of(sketch.root, fetch)
  cutter.cut_record(whole, groups.find(whole, rules.inseparable), rules)
}

// allow(may-not-terminate): each call goes one level further into the record.
fn Recutter.cut(edit self, edit cutter: Cutter, at: Ref, path: Str) -> Draft fails Refusal {
  (record, plan) = (@record, @plan)
  if record.stand_ins.get(at) is some(stand_in) {
    return Draft { text: format.item_link(stand_in.piece, stand_in.position) }
  }

  if plan.values.get(at) is some(tied) { return cutter.cut(tied, path) }
  rest = match record.parts[at] {
    :plain(value) => return cutter.cut(value, path)
    :long_text(node) => Draft { text: format.encode(node) }
    :link(id, _) => Draft { text: format.link(id, []) }
    :group_item(_, _) | :vacant => panic("it has a stand-in, and no edit is under way")
    :object(members) => {
      values = members.map((name, value) => @cut(edit cutter, value, pointer.child(path, name)))
      cutter.join_members(members.keys(), values, path)
    }
    :list(top) =>
      ranges.fit(edit cutter, @entries(edit cutter, top, 0, Set(), path), path, list => list)
    :wide_object(wide) => {
      entries = @entries(edit cutter, wide.top, 0, wide.removed, path)
      if not entries.any(entry => entry.is_range()) { @needs.push(:narrowing(at)) }
      order: Text? = match wide.order {
        some(:list(names)) if wide.has_new_order => {
          listed = names.map(name => Entry { draft: Draft { text: format.encode(name) } })
          cutter.pack_order(listed, path).text
        }
        else => wide.order.map(names => format.encode(names))
      }

      ranges.fit(edit cutter, entries, path, members => format.wide_object(members, order))
    }
  }

  cutter.finish(rest, path)
}

// Returns what a stretch would have in its piece, or else the link to it if it's closed. It starts
// at the index `first`, and `removed` has the names that its object has lost.
fn Recutter.entries(
  edit self,
  edit cutter: Cutter,
  at: StretchRef,
  first: Size,
  removed: Set<Text>,
  path: Str,
) -> List<Entry> fails Refusal {
  record = @record
  stretch = record.stretches[at]
  match stretch.contents {
    :closed(id, _) => {
      link = Draft { text: format.range(id, stretch.count, stretch.from, []) }
      [Entry { draft: link, count: stretch.count, depth: 1, from: stretch.from }]
    }
    :items(items) if stretch.from is some(from) => @members(edit cutter, items, from, removed, path)
    :items(items) => List.filled_by(items.size, index => {
      item = @cut(edit cutter, items[index].value, pointer.child(path, "{first + index}"))
      cutter.item_entry(item, path)
    })
    :opened(inner, _) => {
      var slices = List<Slice>(), index = first
      for next in inner {
        entries = @entries(edit cutter, next, index, removed, path)
        index += record.stretches[next].count
        place: Place = match record.stretches[next].contents {
          :items(_) => :inline
          :closed(_, _) => :closed(next)
          :opened(_, stored_size) => :opened(stored_size)
        }

        if place != :inline or not entries.is_empty() { slices.push(Slice { entries, place }) }
      }

      (entries, neighbors) = ranges.balance(edit cutter, slices, path)
      for neighbor in neighbors { @needs.push(:neighbor(neighbor)) }
      entries
    }
  }
}

fn Recutter.members(
  edit self,
  edit cutter: Cutter,
  items: [Item],
  from: Str,
  removed: Set<Text>,
  path: Str,
) -> List<Entry> fails Refusal {
  List.filled_by(items.size, index => {
    name = items[index].name
    value = @cut(edit cutter, items[index].value, pointer.child(path, name))
    var start: Text = if index == 0 { from } else { separator(items[index - 1].name, name) }

    // A link must keep nothing of a name that's gone.
    while start != name and (removed.has(start) or not name.starts_with(start)) {
      start = separator(start, name)
    }

    cutter.member_entry(name, value, start, path)
  })
}
