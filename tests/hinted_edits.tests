// Whatever the hints tie together, an edit writes about as much as it does without them.

import json { Tree }
import random
import splitter { Rules }
import ../helpers { order_of, prices, writes }

const limit = 4000
const line_count = 700

type Ties =
  | one_field
  | two_groups
  | joined_hints
  | inner_lists
  | whole_members
  | spelled_out
  | hint_for_each

fn hints_for(ties: Ties) -> List<List<Text>> {
  each_price = List.filled_by(line_count + 1, at => "/lines/{at}/price")
  match ties {
    :one_field => [prices]
    :two_groups => [prices, ["/unit", "/lines/*/parts/*"]]
    :joined_hints => [["/lines/*/price", "/lines/*/parts/*"], prices]
    :inner_lists => [["/currency", "/lines/*/parts/*"]]
    :whole_members => [["/currency", "/lines/*/parts"]]
    :spelled_out => [each_price]
    :hint_for_each => each_price.map(path => ["/currency", path])
  }
}

// A line's name is a number, so that one path can name it in a list or in an object.
data Line { name: Int, price: Int?, parts: List<Int> }
data Order { currency: Text, lines: List<Line> }

fn new_line(name: Int, edit rng: random.Rng) -> Line {
  Line { name, price: rng.below(10), parts: List.filled_by(rng.below(3), _ => rng.below(10)) }
}

fn Line.tree(self) -> Tree {
  var line = json.from_members([("note", :text("line {@name}, packed and weighed".pad_end(150)))])
  if @price is some(price) { _ = line.put("price", json.from_int(price)) }
  _ = line.put("parts", :list(@parts.map(part => json.from_int(part))))
  line
}

fn Order.tree(self, is_wide: Bool) -> Tree {
  var lines = if is_wide { json.from_members([]) } else { Tree.list([]) }
  for line in @lines {
    _ = if is_wide { lines.put("{line.name}", line.tree()) } else { lines.push(line.tree()) }
  }

  json.from_members([("lines", lines), ("currency", :text(@currency)), ("unit", :text("kg"))])
}

type Edit = set_currency | set_values | drop_values | add_part | add_line | remove_line

fn edited(take order: Order, change: Edit, edit rng: random.Rng) -> Order {
  at = rng.below(line_count)
  name = order.lines[at].name
  match change {
    :set_currency => order.currency = "USD"
    :set_values => order.lines[at] = Line { name, price: 10, parts: [10] }
    :drop_values => order.lines[at] = Line { name, price: none, parts: [] }
    :add_part => order.lines[at].parts.insert(0, 10)
    :add_line => order.lines.insert(at, new_line(line_count, edit rng))
    :remove_line => _ = order.lines.remove(at)
  }

  order
}

test "hints add a few writes to an edit, however many pieces their values are spread over" (
  seed: u64,
  ties: Ties,
  is_wide: Bool,
) {
  set_time_limit(120s)
  var rng = random.new(seed)
  lines = List.filled_by(line_count, at => new_line(at * 11 % line_count, edit rng))
  order = Order { currency: "EUR", lines }
  record = order.tree(is_wide)
  edits = Edit.all.map(change => edited(order, change, edit rng).tree(is_wide))
  expect splitter.split(record, Rules { limit }).pieces.size > 35

  // An edit may write the pieces of two groups and one more that leads to them. The cuts fall in
  // other places with hints, so it's allowed one piece for that too.
  hinted = writes(record, edits, Rules { limit, inseparable: hints_for(ties) })
  expect hinted <= writes(record, edits, Rules { limit }) + 4 * edits.size
}

// Once their prices have moved out, these are the same for hundreds of lines on end.
fn plain_line(product: Str, edit rng: random.Rng) -> Tree {
  json.from_members([
    ("note", :text(product.pad_end(150))),
    ("is_gift", :bool(rng.below(300) == 0)),
    ("price", json.from_int(100 + rng.below(900))),
  ])
}

test "hints add a few writes if the lines differ in little but their inseparable values" {
  seed: u64 = each(0, 1, 2, 3, 4, 5)
  product = "p{seed}"
  var rng = random.new(seed)
  lines = List.filled_by(10_000, _ => plain_line(product, edit rng))
  record = order_of(:list(lines))
  edits = [order_of(:list([plain_line(product, edit rng)] + lines)), order_of(:list(lines[1..]))]

  hinted = writes(record, edits, Rules { limit: 64_000, inseparable: [prices] })
  expect hinted <= writes(record, edits, Rules { limit: 64_000 }) + 4 * edits.size
}

// Each transfer has three entries, and a hint of its own.
test "a hint that's emptied, and not removed, leaves the other hints' pieces alone" {
  entries = List.filled_by(9000, at => Tree.text("entry {at} of the ledger, for the north depot"))
  hints = List.filled_by(3000, number => List.filled_by(3, at => "/{number * 3 + at}"))
  stored = splitter.split(:list(entries), Rules { limit: 16_000, inseparable: hints }).pieces.keys()

  // The first transfer goes, so each of the others has the paths that the one before it had.
  var inseparable = copy hints[..2999]
  inseparable.insert(0, [])
  after = splitter.split(:list(copy entries[3..]), Rules { limit: 16_000, inseparable })
  expect stored.size > 35 and after.changes_from(stored).write.size <= 4
}
