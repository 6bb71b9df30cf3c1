// Turns an edited sketch into pieces. What hasn't been fetched keeps its link, and a range keeps
// its bounds while it can, so a piece that was only looked at comes out the same.

import ./cutter { Cutter, Entry, separator }
import ./draft { Draft, Mark }
import ./format { Label }
import ./groups
import ./piece { Id, ReadError }
import ./pile { Pile }
import ./pointer { InvalidPath }
import ./ranges { Place, Slice }
import ./rules { Refusal, Rules }
import ./runs { Run }
import ./sketch { Item, Ref, Sketch, Span, StretchRef }
import ./survey
import ./ties { Plan, Ties }

type Recutter {
  record: read Sketch,
  plan: read Plan,
  // The sketch's groups whose bases are being cut.
  entered: Map<Size, Seen> = Map(),
  needs: List<Need> = [],
}

// The slots of a group that are in view, and the values that the sketch has for some of them. Those
// are numbered on from the stored ones.
data Seen { slots: List<Ref> = [], values: List<Text> = [] }

// What has to be fetched before the cutting starts again.
type Need =
  | neighbor(StretchRef)
  // This wide object has no ranges left.
  | narrowing(Ref)
  // This group has changed, and its piece has to be written again.
  | values(group: Size)
  // This group can't be kept as it is, so the cutter has to see all of its values.
  | dissolving(group: Size)
  // The same for the group that the value at this path links to.
  | releasing(path: Text)

// Returns the root's id, and the pieces of all that's in view.
pub fn cut<E>(
  edit record: Sketch,
  ties: Ties,
  rules: Rules,
  fetch: fn(Id) -> Text? fails E,
) -> (Id, Pile) fails E | ReadError | Refusal | InvalidPath {
  claim if succeeds {
    every _, piece in result.1.pieces { rules.measure(piece.body) <= rules.limit }
  }

  loop {
    plan = ties.plan(edit record, fetch)
    var needs = List<Need>()
    version = cutter.cut_by(plan.groups, rules, record.stamp, is_edit: true, cutter => {
      var recutter = Recutter { record, plan }
      root = recutter.cut(edit cutter, sketch.root, "")
      for links in plan.linked {
        if recutter.are_reunited(cutter, links.map(link => link.at)) {
          recutter.needs.push(:releasing(links[0].path))
        }
      }

      needs = recutter.needs
      root
    }) catch refusal {
      // The measure may find a group smaller in its proper order.
      if refusal is :inseparable(paths) {
        objects = ties.out_of_order(edit record, paths)
        for at in objects { record.narrow(at, fetch) }
        if not objects.is_empty() { continue }
      }

      if is_final(refusal, edit record) { fail refusal }
      break
    }

    if needs.is_empty() { return version }
    for need in needs {
      match need {
        :neighbor(at) => record.open(:stretch(at), fetch)
        :narrowing(at) => record.narrow(at, fetch)
        :values(group) => record.fetch_values(group, fetch)
        :dissolving(group) => record.dissolve(group, fetch)
        :releasing(path) => ties.release_around(edit record, pointer.steps_of(path), fetch)
      }
    }
  }

  whole = record.value_of(sketch.root, fetch)
  cutter.cut_record(whole, groups.find(whole, rules.inseparable), rules, record.stamp)
}

// Whether a split would be refused too. At a tight limit, it may find room by cutting in other
// places, or by doing without slots.
fn is_final(refusal: Refusal, edit record: Sketch) -> Bool {
  match refusal {
    :inseparable(_) | :too_deep | :hints_differ => true
    :no_room_for_links(_) => false
    :too_large(path) => {
      steps = pointer.steps_of(path)
      record.groups.is_empty()
        or record.parts[survey.trail(edit record, steps)[steps.size].at] is :plain(_)
    }
  }
}

// allow(may-not-terminate): each call goes one level further into the record.
fn Recutter.cut(edit self, edit cutter: Cutter, at: Ref, path: Str) -> Draft fails Refusal {
  (record, plan) = (@record, @plan)
  stand_in = record.stand_ins.get(at)
  if (stand_in?.group else plan.joining.get(at)) is some(group) { return @slot(group, at) }
  if stand_in is some(link) {
    return Draft { text: format.item_link(link.piece, link.position), marks: [:stand_in(at)] }
  }

  if plan.values.get(at) is some(tied) { return cutter.cut(tied, path) }

  named = record.groups_around(at)
  for group in named { @entered[group] = Seen {} }
  rest = @cut_part(edit cutter, at, path)
  var pieces = Map<Label, Id>()
  for group in named {
    if @store_group(edit cutter, group, rest) is some(id) {
      pieces[record.groups[group].label] = id
    }
  }

  cutter.fill_slots(rest, path, pieces)
}

fn Recutter.slot(edit self, number: Size, at: Ref) -> Draft {
  (record, plan) = (@record, @plan)
  group = record.groups[number]
  text = format.slot(group.label)

  // An edit has tied it to something outside its base.
  edit seen = @entered.get(number) else {
    @needs.push(:dissolving(number))
    return Draft { text }
  }

  seen.slots.push(at)
  var position = group.count + seen.values.size
  if record.parts[at] is :group_item(_, stored) {
    position = stored
  } else {
    var value = ""
    format.write(edit value, plan.values[at])
    seen.values.push(value)
  }

  Draft { text, marks: [:stored_slots(group.label, position, 1), :stand_in(at)] }
}

// Returns the piece for a group's slots in this value, or none if it has none left.
fn Recutter.store_group(edit self, edit cutter: Cutter, number: Size, base: Draft) -> Id? {
  record = @record
  group = record.groups[number]
  seen = @entered.swap_remove(number) else panic("its base was entered")
  var runs = List<Run>()
  for mark in base.marks {
    :stored_slots(label, from, count) = mark else continue
    if label != group.label { continue }
    if edit runs.last() is some(last) and last.to == from {
      last.to += count
    } else {
      runs.push(Run { from, to: from + count })
    }
  }

  if runs.is_empty() { return none }
  is_same = runs == [Run { from: 0, to: group.count }]

  // With all of its slots in view, it costs nothing more to see if it still needs a piece.
  if runs.sum(run => run.to - run.from) == seen.slots.size
      and (not is_same or @are_reunited(cutter, seen.slots)) {
    @needs.push(:dissolving(number))
    return group.piece
  }

  if is_same { return group.piece }
  stored = group.values else {
    @needs.push(:values(number))
    return group.piece
  }

  all = stored.map(value => value[..]) + seen.values.map(value => value[..])
  id = cutter.add_piece(format.list(runs.flat_map(run => copy all[run.from..run.to])))

  // Only its values' paths can say whether it's still one group, and which values to name if so.
  if id is none { @needs.push(:dissolving(number)) }
  id else group.piece
}

// Whether these stand-ins were stored in different pieces, and are now in one. Their values may
// then fit there too, and small groups would otherwise keep their pieces for good.
fn Recutter.are_reunited(self, cutter: Cutter, stand_ins: [Ref]) -> Bool {
  first = stand_ins[0]
  stand_ins.any(at => @record.stand_ins[at].home != @record.stand_ins[first].home)
    and stand_ins.all(at => cutter.homes.get(at) == cutter.homes.get(first))
}

// Stands for a piece that hasn't been fetched, as far as its link has to describe it.
fn Recutter.hidden(self, spans: [Span]) -> Draft {
  marks =
    spans.map(span => Mark.stored_slots(@record.groups[span.group].label, span.from, span.count))
  Draft { text: "", marks }
}

fn Recutter.cut_part(edit self, edit cutter: Cutter, at: Ref, path: Str) -> Draft fails Refusal {
  record = @record
  match record.parts[at] {
    :plain(value) => cutter.cut(value, path)
    :long_text(node) => Draft { text: format.encode(node) }
    :link(id, spans) => draft.link(id, @hidden(spans))
    :group_item(_, _) | :vacant => panic("it has no stand-in, and no edit is under way")
    :object(members) => {
      values = members.map((name, value) => @cut(edit cutter, value, pointer.child(path, name)))
      cutter.join_members(members.keys(), values, path)
    }
    :list(top) =>
      ranges.fit(edit cutter, @entries(edit cutter, top, 0, Set(), path), path, list => list)
    :wide_object(wide) => {
      entries = @entries(edit cutter, wide.top, 0, wide.removed, path)
      if not entries.any(entry => entry.is_range()) { @needs.push(:narrowing(at)) }
      order: Text? = match wide.order {
        some(:list(names)) if wide.has_new_order => {
          listed = names.map(name => Entry { draft: Draft { text: format.encode(name) } })
          cutter.pack_order(listed, path).text
        }
        else => wide.order.map(names => format.encode(names))
      }

      ranges.fit(edit cutter, entries, path, members => format.wide_object(members, order))
    }
  }
}

// Returns what a stretch would have in its piece, or else the link to it if it's closed. It starts
// at the index `first`, and `removed` has the names that its object has lost.
fn Recutter.entries(
  edit self,
  edit cutter: Cutter,
  at: StretchRef,
  first: Size,
  removed: Set<Text>,
  path: Str,
) -> List<Entry> fails Refusal {
  record = @record
  stretch = record.stretches[at]
  match stretch.contents {
    :closed(id, spans) => {
      link = draft.range(id, stretch.count, stretch.from, @hidden(spans))
      [Entry { draft: link, count: stretch.count, depth: 1, from: stretch.from }]
    }
    :items(items) if stretch.from is some(from) => @members(edit cutter, items, from, removed, path)
    :items(items) => List.filled_by(items.size, index => {
      item = @cut(edit cutter, items[index].value, pointer.child(path, "{first + index}"))
      cutter.item_entry(item, path)
    })
    :opened(inner, _) => {
      var slices = List<Slice>(), index = first
      for next in inner {
        entries = @entries(edit cutter, next, index, removed, path)
        index += record.stretches[next].count
        place: Place = match record.stretches[next].contents {
          :items(_) => :inline
          :closed(_, _) => :closed(next)
          :opened(_, stored) => :opened(stored)
        }

        if place != :inline or not entries.is_empty() { slices.push(Slice { entries, place }) }
      }

      (entries, neighbors) = ranges.balance(edit cutter, slices, path)
      for neighbor in neighbors { @needs.push(:neighbor(neighbor)) }
      entries
    }
  }
}

fn Recutter.members(
  edit self,
  edit cutter: Cutter,
  items: [Item],
  from: Str,
  removed: Set<Text>,
  path: Str,
) -> List<Entry> fails Refusal {
  List.filled_by(items.size, index => {
    name = items[index].name
    value = @cut(edit cutter, items[index].value, pointer.child(path, name))
    var start: Text = if index == 0 { from } else { separator(items[index - 1].name, name) }

    // A link must keep nothing of a name that's gone.
    while start != name and (removed.has(start) or not name.starts_with(start)) {
      start = separator(start, name)
    }

    cutter.member_entry(name, value, start, path)
  })
}
