// How much is rewritten when an object that has to be cut changes.

import json { Tree }
import splitter { Rules }
import ../helpers { writes }

test "a name that arrives out of order in a sorted object writes few pieces" {
  var index = json.from_members([])
  for at in 0..5000 {
    _ = index.put("customer-{(at * 2).zero_pad(8)}", json.from_int(at % 100))
  }

  var edited = copy index
  _ = edited.put("customer-00005001", json.from_int(1))
  expect writes(index, [edited], Rules { limit: 4000 }) <= 5
}
