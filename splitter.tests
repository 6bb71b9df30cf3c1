import ./helpers { parse, restored, split_json }

test "a record that fits is one piece, and one byte less is too little" {
  record = `{"z":1.50,"a":[true,null,-0,1e999]}`
  whole = split_json(record, record.size)
  expect whole.pieces.size == 1 and whole.body(whole.root) == record
  expect restored(whole) == record
  expect split_json(record, record.size - 1) fails _
}

test "a number that's over the limit is refused" {
  expect split_json("12345", each(4, 0, -1)) fails Refusal.too_large("")
}

fn chars_with_overhead(body: Str, overhead: Int) -> Int { body.char_count() + overhead }

test "the caller's measure decides what fits" {
  measure_ten = Rules { limit: 10, measure: chars_with_overhead(_, 5) }
  expect split(:text("ééé"), measure_ten).pieces.size == 1
  expect split(:text("eeee"), measure_ten) fails _
}

test "nesting is limited" {
  deepest = "[".repeat(256) + "]".repeat(256)
  expect restored(split_json(deepest, 1000)) == deepest
  expect split_json("[{deepest}]", 1000) fails Refusal.too_deep
}

test "any record that fits comes back" (sample: json.Sample) {
  record = sample.tree()
  expect restored(split(record, Rules { limit: Int.max_value() })) == record.json()
}

data Offline {}

fn offline_store(_id: Id) -> Text? { fail Offline {} }

test "a store's own failure reaches the caller" {
  expect reassemble(split_json("1", 9).root, id => offline_store(id)) fails Offline {}
}
