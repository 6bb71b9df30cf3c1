import random

// The text of each run.
fn divided(entries: [Text], limit: Int) -> List<Text> {
  var sequence = Sequence()
  for entry in entries { sequence.push(entry) }
  sequence.divide(run => sequence.text_of(run).size <= limit).map(run => sequence.text_of(run))
}

test "what fits isn't divided, and an entry that doesn't fit is alone" {
  expect divided([], 5).is_empty()
  expect divided(["ab", "cd", "e"], 5) == ["abcde"]
  expect divided(["a", "too long", "b"], 5) == ["a", "too long", "b"]
}

test "runs fit even if some shorter ones wouldn't" (sizes: List<u8>, seed: u64) {
  var sequence = Sequence()
  for size in sizes { sequence.push("x".repeat(size)) }
  for run in sequence.divide(run => erratic_fit(run, seed)) {
    expect run.to - run.from == 1 or erratic_fit(run, seed)
  }
}

fn erratic_fit(run: Run, seed: u64) -> Bool { xxh.xxh64("{run.from} {run.to}", seed) % 4 > 0 }

type Contents = counting | bits | two_words | all_equal | pairs

fn entry(contents: Contents, at: Int, edit rng: random.Rng) -> Text {
  match contents {
    :counting => "{at},"
    :bits => "{rng.below(2)},"
    :two_words => "{rng.below(2)}".repeat(40)
    :all_equal => "0,"
    :pairs => "{at}".pad_end(450)
  }
}

test "runs are mostly full, and an insertion changes few of them" {
  contents = each(Contents.all)
  var rng = random.new(1), entries = List<Text>(), size = 0
  while size < 40_000 {
    entries.push(entry(contents, entries.size, edit rng))
    size += entries[entries.size - 1].size
  }

  before = divided(entries, 1000)
  expect before.size <= 40 * 100 / 65

  // Each insertion is a third of a run, and is near the start so that it could move every cut.
  var changed = 0
  for at in 0..10 {
    var edited = copy entries
    edited.insert(at * entries.size / 100, "x".repeat(333))
    changed += Set.of(divided(edited, 1000)).difference(Set.of(before)).size
  }

  expect changed <= 10 * 4
}

// Each run weighs 100 more than its letters, and a dot weighs nothing.
fn weight_of(text: Str) -> Int { 100 + text.size - text.count(".") }

test "an even division goes by what the runs weigh, and not by their bytes" {
  var sequence = Sequence()
  for entry in List.filled(50, ".") + List.filled(each(12, 24), "x") { sequence.push(entry) }
  runs = sequence.divide_evenly(
    run => weight_of(sequence.text_of(run)),
    run => weight_of(sequence.text_of(run)) <= 110,
  )

  weights = runs.map(run => weight_of(sequence.text_of(run)))
  expect weights == if sequence.size() == 62 { List.filled(2, 106) } else { List.filled(3, 108) }
}
