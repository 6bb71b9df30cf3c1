// How much is rewritten when a record's entries are nearly all alike.

import json { Tree }
import random
import splitter { Rules }
import ../helpers { parse }

// The pieces that these edits write in all, if each is made to the unedited record.
fn writes(record: Tree, edits: [Tree], rules: Rules) -> Int {
  stored = splitter.split(record, rules).pieces.keys()
  edits.sum(next => splitter.split(next, rules).changes_from(stored).write.size)
}

test "dropping the oldest line of a log writes few pieces" {
  var rng = random.new(1)
  lines = List.filled_by(
    4000,
    _ => "GET /health HTTP/1.1 from load balancer 0, agent kube-probe/1.29, served by the north "
      + "depot's gateway, status {if rng.below(10) == 0 { 503 } else { 200 }}\n",
  )

  expect writes(:text(lines.join("")), [:text(lines[1..].join(""))], Rules { limit: 16_000 }) <= 3
}

test "dropping the oldest item of a list that seldom varies writes few pieces" {
  var rng = random.new(1)
  on_time = parse(`{"status":"ok","depot":"north 1","late":false}`)
  late = parse(`{"status":"ok","depot":"north","late":true}`)
  items = List.filled_by(30_000, _ => if rng.below(300) == 0 { late } else { on_time })
  expect writes(:list(items), [:list(copy items[1..])], Rules { limit: 64_000 }) <= 3
}
