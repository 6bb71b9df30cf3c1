// Large orders whose currency is inseparable from all of their prices.

import codec
import sha256
import splitter { Refusal, Rules }
import ../helpers { order_lines, order_of, prices }

fn order_rules() -> Rules { Rules { limit: 64_000, inseparable: [prices] } }

test "an order is refused just when its currency and prices don't fit in a piece" {
  expect splitter.split(order_of(:list(order_lines(15_998))), order_rules()) succeeds

  paths = List.filled_by(16_000, at => if at == 0 { "/currency" } else { "/lines/{at - 1}/price" })
  expect splitter.split(
    order_of(:list(order_lines(15_999))),
    order_rules(),
  ) fails Refusal.inseparable(paths)
}

test "an order without hints always gets the same root" {
  expect splitter.split(order_of(:list(order_lines(10_000))), Rules { limit: 64_000 }).root
    == "3becd75784edcebd3c8912744026ef906d0788300b42ef900206509fd6704241"
}

// One body on each line, from a split at a limit of 500. Stores hold pieces like these, so never
// make them again.
const stored_order: [u8] = embed "stored-order.txt"

test "a stored order in which each price is a link reads back" {
  bodies = stored_order.trim().split('\n').map(body => body.utf8_lossy())
  store = Map.of(bodies, body => (codec.hex(sha256.sha256(body)), body))
  root = "cc3fa4856d49598ebfe0ef3103bf0eb1764c201e26ba7a011a8b69d61fbb1e2a"
  expect splitter.reassemble(root, id => store.get(id)) == order_of(:list(order_lines(30)))
  expect splitter.read(root, "/lines/29/price", id => store.get(id))?.json() == "129"
}
