import ./helpers {
  bodies, filler, numbers, object_of, order_lines, order_of, parse, prices, restored, split_json,
  unstamped_root,
}

test "a record that fits is one piece, and one byte less is too little" {
  record = `{"z":1.50,"a":[true,null,-0,1e999]}`
  whole = split_json(record, record.size)
  expect whole.pieces.size == 1 and whole.body(whole.root) == record
  expect restored(whole) == record
  expect split_json(record, record.size - 1) fails _
}

test "a number that's over the limit is refused" {
  expect split_json("12345", each(4, 0, -1)) fails Refusal.too_large("")
}

fn chars_with_overhead(body: Str, overhead: Int) -> Int { body.char_count() + overhead }

test "the caller's measure decides what fits" {
  measure_ten = Rules { limit: 10, measure: chars_with_overhead(_, 5) }
  expect split(:text("ééé"), measure_ten).pieces.size == 1
  expect split(:text("eeee"), measure_ten) fails _
}

test "nesting is limited" {
  deepest = "[".repeat(256) + "]".repeat(256)
  expect restored(split_json(deepest, 1000)) == deepest
  expect split_json("[{deepest}]", 1000) fails Refusal.too_deep
}

test "any record that fits comes back" (sample: json.Sample) {
  record = sample.tree()
  expect restored(split(record, Rules { limit: Int.max_value() })) == record.json()
}

data Offline {}

fn offline_store(_id: Id) -> Text? { fail Offline {} }

test "a store's own failure reaches the caller" {
  expect reassemble(split_json("1", 9).root, id => offline_store(id)) fails Offline {}
}

test "the largest member moves out, and the others stay" {
  record = `{"id":7,"photo":` + filler("p", 700) + `,"notes":` + filler("n", 400) + "}"
  cut = split_json(record, 1000)
  [photo, root] = bodies(cut) else panic("expected two pieces")
  expect photo == filler("p", 700)
  expect root == record.replace(photo, `{"$link":"` + cut.pieces.keys()[0] + `"}`)
  expect restored(cut) == record
}

test "a link's own size counts" {
  // With `a` replaced by a link of 76 bytes, the root has 387.
  record = `{"a":` + filler("a", 350) + `,"b":` + filler("b", 300) + "}"
  expect split_json(record, 387).pieces.size == 2
  expect split_json(record, 386).pieces.size == 3
}

test "a refusal says where the trouble is" {
  expect split_json(`{"a/b":{"~":` + "9".repeat(500) + "}}", 400) fails Refusal.too_large(
    "/a~1b/~0"
  )
}

test "equal parts share a piece, which is fetched once" {
  record = `{"a":` + filler("x", 990) + `,"b":` + filler("x", 990) + "}"
  cut = split_json(record, 1000)
  var fetched = List<Id>()
  read_back = reassemble(cut.root, id => {
    fetched.push(id)
    cut.body(id)
  })

  expect read_back.json() == record and cut.pieces.size == 2 and fetched.size == 2
}

test "a piece that's missing, or left from the version before, is reported" {
  before = split_json(`{"id":7,"photo":` + filler("a", 990) + "}", 1000)
  after = split_json(`{"id":7,"photo":` + filler("b", 990) + "}", 1000)
  at = each(0, 1)
  lost = after.pieces.keys()[at]
  expect reassemble(after.root, id => if id == lost {
    none
  } else {
    after.body(id)
  }) fails ReadError.missing(lost)

  expect reassemble(after.root, id => if id == lost {
    bodies(before)[at]
  } else {
    after.body(id)
  }) fails ReadError.mismatched(lost)
}

test "a long list is cut into ranges, and so is the list of their links" {
  limit = each(200, 300, 1000, 5000)
  cut = split_json(numbers(2000), limit)
  expect bodies(cut).all(body => body.size <= limit)
  expect restored(cut) == numbers(2000)
}

test "an item that only fits by itself is linked" {
  record = "[1," + filler("x", each(499, 500)) + ",2]"
  cut = split_json(record, 500)
  expect cut.pieces.size == 2 and restored(cut) == record
}

test "items that are smaller than their link stay where they are" {
  record = "[1," + filler("a", 498) + ",2," + filler("b", 498) + ",3]"
  cut = split_json(record, 500)
  expect cut.pieces.size == 3 and restored(cut) == record
}

test "a limit with no room for two links is refused" {
  expect split_json(`{"list":` + numbers(200) + "}", each(50, 150)) fails Refusal.no_room_for_links(
    "/list"
  )
}

fn blocks(body: Str) -> Int { body.size.ceil_div(512) }

test "a measure may count whole blocks" {
  cut = split(parse(numbers(1000)), Rules { limit: 1, measure: blocks })
  expect bodies(cut).all(body => body.size <= 512) and restored(cut) == numbers(1000)
}

test "a wide object is cut into ranges, and keeps its order" {
  limit = each(300, 1000)
  record = object_of(List.filled_by(500, at => "$é{at * 37 % 500}"))
  cut = split_json(record, limit)
  expect bodies(cut).all(body => body.size <= limit)
  expect restored(cut) == record
}

test "a sorted object's names are stored once" {
  record = object_of(List.filled_by(200, at => "name {at.zero_pad(3)}!"))
  cut = split_json(record, 1000)
  expect bodies(cut).sum(body => body.count("!")) == 200 and restored(cut) == record
}

test "long names stay out of links, but a name is never cut" {
  record = object_of(List.filled_by(20, at => "{at}".pad_end(380)))
  expect restored(split_json(record, 400)) == record

  name = "n".repeat(400)
  expect split_json(object_of(["a", name]), 400) fails Refusal.too_large("/{name}")
}

test "a long string is cut between characters, counting their escapes" {
  record = json.quote(List.filled_by(300, at => "{at}é\"\n\u{1}😀").join(""))
  limit = each(250, 1000)
  cut = split_json(record, limit)
  expect bodies(cut).all(body => body.size <= limit) and restored(cut) == record
}

test "the deepest record comes back, whatever is cut at each level" {
  (before, after) = each(
    ("[" + numbers(120) + ",", "]"),
    (object_of(List.filled_by(150, at => "n{at}")).trim_suffix("}") + `,"inner":`, "}"),
  )

  record = before.repeat(255) + filler("x", 2000) + after.repeat(255)
  expect restored(split_json(record, each(300, 1500))) == record
}

fn read_json(cut: Split, path: Str) -> Text? { read(cut.root, path, id => cut.body(id))?.json() }

// Lets an item share a piece only with the list's last item, or with the range that leads to it. So
// each item needs one more level of ranges than the one before.
fn chained(body: Str) -> Int {
  if not body.starts_with("[0,") { return 0 }
  if body == "[0,1]" or body.starts_with(`[0,{`) { 1 } else { 2 }
}

test "ranges nest as deep as a reader follows them, and a record that needs more is refused" {
  set_time_limit(120s)
  rules = Rules { limit: 1, measure: chained }
  deepest = "[" + "0,".repeat(999) + "1]"
  cut = split(parse(deepest), rules)
  expect restored(cut) == deepest and read_json(cut, "/999") == "1"
  expect cut.pieces_for("/999").size == 999

  deeper = "[" + "0,".repeat(each(1000, 1001)) + "1]"
  expect split(parse(deeper), rules) fails Refusal.no_room_for_links("")
}

test "a path needs only the pieces on its way" {
  names = List.filled_by(300, at => "n{at * 7 % 300}")
  cut = split_json(`{"id":7,"list":` + numbers(1000) + `,"map":` + object_of(names) + "}", 2000)
  (path, value, count) =
    each(("/id", "7", 1), ("/list/0", "0", 2), ("/list/999", "999", 2), ("/map/n14", "2", 2))

  expect read_json(cut, path) == value
  expect cut.pieces_for(path).size == count and cut.pieces_for(path)[0] == cut.root
  expect cut.pieces_for("").size == cut.pieces.size
}

test "a path that the record doesn't have is absent" {
  cut = split_json(`{"id":7,"list":` + numbers(1000) + `,"text":` + filler("t", 3000) + "}", 2000)
  path = each("/other", "/id/0", "/list/1000", "/list/-1", "/list/x", "/text/0")
  expect read_json(cut, path) is none and cut.pieces_for(path) == [cut.root]
  expect read_json(cut, "id") fails InvalidPath { path: "id" }
}

fn split_keeping(source: Str, limit: Int, hint: List<Text>) -> Split {
  split(parse(source), Rules { limit, inseparable: [hint] })
}

test "inseparable fields cost only a stamp if they'd be together anyway" {
  record = `{"id":7,"log":` + numbers(1000) + `,"meta":{"version":3}}`
  cut = split_keeping(record, 1000, ["/id", "/meta/version"])
  plain = split_json(record, 1000)
  expect unstamped_root(cut).0 == plain.root and cut.pieces.size == plain.pieces.size
}

test "the stamp takes a piece of its own if it has to, and is never a reason to refuse" {
  (size, limit, count, is_stamped) =
    each((137, 200, 1, true), (138, 200, 2, true), (139, 139, 2, true), (138, 138, 1, false))
  cut = split_keeping(filler("x", size), limit, ["/a", "/b"])
  expect restored(cut) == filler("x", size) and cut.pieces.size == count
  expect cut.pieces[cut.root].body.contains(`"hints"`) == is_stamped
}

test "inseparable fields that a cut would part move out together" {
  (key, lock) = (filler("k", 500), filler("l", 400))
  record = `{"key":` + key + `,"other":` + filler("o", 300) + `,"door":{"lock":` + lock + "}}"
  expect not bodies(split_json(record, 1000))
    .any(body => body.contains(key) and body.contains(lock))

  cut = split_keeping(record, 1000, ["/key", "/door/lock"])
  expect cut.pieces.size == 2 and bodies(cut)[0] == "[{key},{lock}]"
  expect restored(cut) == record and read_json(cut, "/door/lock") == lock
}

test "inseparable fields are refused just when they don't fit in a piece" {
  record = `{"a":` + filler("a", 500) + `,"b":` + filler("b", 497) + "}"
  expect restored(split_keeping(record, 1000, ["/a", "/b"])) == record
  expect split_keeping(record, 999, ["/a", "/b"]) fails Refusal.inseparable(["/a", "/b"])
}

// Three inseparable values, which a limit of 500 would put in different pieces.
fn spread_out() -> Text {
  "[" + List.filled_by(3, at => "[{at + 1}," + filler("x", 300) + "]").join(",") + "]"
}

test "more than two inseparable fields leave slots, and their piece is named once" {
  cut = split_keeping(spread_out(), 500, ["/2/0", "/1/0", "/0/0"])
  [line, group, _] = bodies(cut) else panic("expected three pieces")
  expect line == `[[{"$slot":0},` + filler("x", 300) + "]]" and group == "[1,2,3]"

  range = `{"$range":"` + cut.pieces.keys()[0] + `","count":1,"slots":{"0":1}}`
  expect unstamped_root(cut).1
    == `{"$groups":{"0":"` + cut.pieces.keys()[1] + `"},"in":[` + [range; 3].join(",") + "]}"
}

// Like a compressed size, this depends on the order of a group's values.
fn size_unless(body: Str, too_large: Text) -> Int {
  if body == too_large { 9999 } else { body.size }
}

test "whether inseparable fields fit is judged in the order of their hint" {
  hint: List<Text> = ["/2/0", "/1/0", "/0/0"]
  record = parse(spread_out())
  rules = Rules { limit: 500, measure: size_unless(_, "[1,2,3]"), inseparable: [hint] }
  expect bodies(split(record, rules)).has("[3,2,1]")
  expect split(record, Rules {
    ..rules,
    measure: size_unless(_, "[3,2,1]"),
  }) fails Refusal.inseparable(hint)
}

test "a limit with no room to count slots is no reason to refuse" {
  record = order_of(:list(order_lines(40))).json()
  cut = split_keeping(record, each(180, 200, 220), prices)
  expect restored(cut) == record and read_json(cut, "/lines/39/price") == "139"
}

test "the deepest record comes back with a group at each level" {
  wide = object_of(List.filled_by(150, at => "n{at}")).trim_suffix("}") + `,"in":`
  record = wide.repeat(256) + "7" + "}".repeat(256)
  inseparable = List.filled_by(256, depth => {
    base = "/in".repeat(depth)
    ["n0", "n50", "n99"].map(name => "{base}/{name}")
  })

  cut = split(parse(record), Rules { limit: each(400, 1500), inseparable })
  expect bodies(cut).sum(body => body.count("$groups")) > 200
  expect restored(cut) == record and read_json(cut, "/in".repeat(255) + "/n99") == "99"
}

test "a value that's declared whole is never cut" {
  record = "[[1]," + each(numbers(200), filler("x", 600)) + "]"
  expect split_keeping(record, 500, ["/*"]) fails Refusal.inseparable(["/1"])
  expect split_keeping(record, 500, [""]) fails Refusal.inseparable([""])
}

test "a misspelled hint is refused even if nothing needs cutting" {
  expect split_keeping("1", 500, ["id"]) fails InvalidPath { path: "id" }
}

fn Split.passes_as(self, record: Str) -> Bool {
  var reader = Reader()
  @reads_back_as(parse(record), edit reader)
}

test "the check on each split notices a change of order or spelling, and a lost piece" {
  cut = split_json(`{"a":1.0,"b":2}`, 100)
  expect cut.passes_as(`{"a":1.0,"b":2}`)
  expect not cut.passes_as(each(`{"b":2,"a":1.0}`, `{"a":1,"b":2}`))
  expect not Split { root: cut.root, pieces: Map() }.passes_as(`{"a":1.0,"b":2}`)
}

test "an object that has been edited is split like one that was parsed" {
  var edited = parse(object_of(List.filled_by(100, at => "n{at}")))
  for at in 0..each(1, 95) { _ = edited.remove("n{at}") }
  _ = edited.put("n0", :null)
  expect split(edited, Rules { limit: 400 }).root == split_json(edited.json(), 400).root
}

// If this changes, stored records still have to be readable, and their next save rewrites them.
test "the same record always gets the same root" {
  names = List.filled_by(100, at => "${at * 7 % 100}")
  record =
    `{"list":` + numbers(500) + `,"map":` + object_of(names) + `,"text":` + filler("t", 900) + "}"
  cut = split_keeping(record, 400, ["/list/0", "/list/499"])
  expect cut.root == "abfcc3e4b729aa6d865ee2a2fbf9b537232d4e5e9e947d2609063067100b7e32"
  expect unstamped_root(cut).0 == "44e92dd45a2239301482ba1d4bbbb0d889eefc377d2c4c3ce5cbfeb027866642"
}

test "a refusal names a few of its paths" {
  expect "{Refusal.inseparable(["/a", "/b"])}"
    == `what's inseparable at "/a", "/b" is over the limit`
  expect "{Refusal.inseparable(["/0", "/1", "/2", "/3", "/4"])}".contains(`"/2" and 2 more is`)
}

test "names that start alike are found, and one before the first is absent" {
  names = List.filled_by(120, at => "https://example.org/é/{at}")
  cut = split_json(object_of(names), 400)
  for at, name in names { expect read_json(cut, pointer.child("", name)) == "{at}" }
  expect read_json(cut, each("/", "/a", "/https:", "/z")) is none
  expect read_json(split_json(object_of(["b".repeat(390), "c", "a"]), 400), "/") is none
}
