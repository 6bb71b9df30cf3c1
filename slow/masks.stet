// Masks 20,000 tokens under a measure of compressed bytes, with a call for each. It takes minutes,
// so the gate doesn't run it: `stet build slow/masks.stet -o tmp/masks && tmp/masks`.

import json { Tree }
import splitter { Rules }
import ../test/large_masks { Store, check, compressed_size, sessions, tokens }

const count = 20_000

// Call k masks the session at `stride` × k.
fn try_series(mask: Str, stride: Int, most_pieces: Int) {
  name = "{mask.size} characters, by {stride}"
  var store = Store(sessions(tokens(count)), Rules { limit: 4000, measure: compressed_size })
  for call in 0..count {
    store.apply([:replace("/sessions/{stride * call % count}/token", :text(mask))])
    if call % 1000 == 0 { store.clear() }
  }

  Console.print("{name}: {store.fetched} fetched, {store.written} written")
  store.expect_record(name, sessions(List.filled(count, Tree.text(mask))), most_pieces)
  check(store.fetched <= 6 * count and store.written <= 5 * count, "{name} cost too much")
}

fn main() {
  try_series("*".repeat(64), 1, 28)
  try_series("*".repeat(64), 7919, 28)
  try_series("*".repeat(63), 1, 32)
  try_series("[redacted]", 1, 26)
}
