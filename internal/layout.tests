import ../helpers { filler, numbers, object_of, order_lines, order_of, parse, prices }
import ../splitter { Rules, Split }
import ../tests/hints { hints_for, is_together, ties }
import ../tests/records { Maker }
import ./reader { Reader }

fn passes(cut: Split, hints: [List<Text>]) -> Bool {
  var reader = Reader()
  record = reader.read(cut.root, [], id => cut.body(id)) else panic("it has the empty path")
  keeps_together(record, hints, cut.root, reader.shelf)
}

test "the check notices values that are in different pieces, or were cut" {
  wide = object_of(List.filled_by(200, at => "n{at}"))
  cut = splitter.split(
    parse(
      `{"id":7,"list":`
        + numbers(300)
        + `,"wide":`
        + wide
        + `,"text":`
        + filler("t", 900)
        + `,"photo":`
        + filler("p", 490)
        + `,"meta":{"by":null}}`
    ),
    Rules { limit: 500 },
  )

  together: List<List<Text>> = [
    [],
    ["/none"],
    ["/id", "/meta/by", "/meta/none"],
    ["/photo"],
    ["/list/*"],
    ["/wide/*"],
    ["/list/0", "/list/1"],
    ["/wide/n0", "/wide/n1"],
    ["/list/0", "/list/300", "/text/0"],
  ]

  parted: List<List<Text>> = [
    [""],
    ["/*"],
    ["/list"],
    ["/wide"],
    ["/text"],
    ["/id", "/photo"],
    ["/id", "/list/0"],
    ["/list/0", "/list/299"],
    ["/list/0", "/list/*"],
    ["/wide/n0", "/wide/n99"],
  ]

  expect passes(cut, together)
  expect not passes(cut, together + [parted[each(0..parted.size)]])
}

test "a value with a slot or a link is in its group's piece, and not where that stands" {
  rules = Rules { limit: each(200, 1000), inseparable: [prices] }
  cut = splitter.split(order_of(:list(order_lines(40))), rules)
  expect passes(cut, [prices, ["/lines/0/price", "/lines/39/price"]])
  expect not passes(cut, [["/lines/0/price", "/lines/0/sku"]])
  expect not passes(cut, [["/lines/0"]])
}

type Limit = Int where 300 <= it <= 1500

test "the check agrees with a plain model, about hints that the split wasn't given" (
  seed: u64,
  limit: Limit,
) {
  var maker = Maker(seed, is_varied: true)
  record = maker.value(3000)
  rules = Rules { limit, inseparable: hints_for(record, edit maker) }
  cut = splitter.split(record, rules) catch _ { splitter.split(record, Rules { limit }) }
  for hint in hints_for(record, edit maker) {
    expect passes(cut, [hint]) == ties(record, [hint]).all(tied => is_together(cut, tied))
  }
}
