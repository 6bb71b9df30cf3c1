import codec
import json { Tree }
import sha256
import ./splitter { Id, Rules, Split }

pub fn parse(source: Str) -> Tree {
  json.parse_with(source, json.Options { max_depth: 1000 }).tree()
}

pub fn split_json(source: Str, limit: Int) -> Split {
  splitter.split(parse(source), Rules { limit })
}

// The record's JSON, as it's read back from the pieces.
pub fn restored(split: Split) -> Text {
  splitter.reassemble(split.root, id => split.body(id)).json()
}

// A JSON string of this many bytes, counting its quotes.
pub fn filler(letter: Str, size: Size) -> Text { json.quote(letter.repeat(size - 2)) }

pub fn bodies(split: Split) -> List<Text> { split.pieces.map((_, piece) => piece.body) }

// The id and the body that a split's root had before roots kept a stamp of their hints.
pub fn unstamped_root(split: Split) -> (Id, Text) {
  var body = split.pieces[split.root].body
  if body.starts_with(`{"$groups":{},"hints":`) {
    inner = body.cut_text(`"in":`).1 else panic("it's around the record")
    body = inner.trim_suffix("}")
    if body.strip_prefix(`{"$link":"`) is some(link) { body = split.pieces[Id(link[..64])].body }
  }

  (Id(codec.hex(sha256.sha256(body))), body)
}

// The pieces that these edits write in all, if each is made to the unedited record.
pub fn writes(record: Tree, edits: [Tree], rules: Rules) -> Int {
  stored = splitter.split(record, rules).pieces.keys()
  edits.sum(next => splitter.split(next, rules).changes_from(stored).write.size)
}

// The JSON list of the numbers from 0 up to `count`.
pub fn numbers(count: Size) -> Text { "[" + List.filled_by(count, at => "{at}").join(",") + "]" }

// A JSON object with these names, whose values are their positions.
pub fn object_of(names: [Text]) -> Text {
  json.from_members(List.filled_by(names.size, at => (names[at][..], json.from_int(at)))).json()
}

// Keeps an order's currency with all of its prices.
pub const prices: List<Text> = ["/currency", "/lines/*/price"]

pub fn order_line(number: Int) -> Tree {
  json.from_members([
    ("sku", :text("S{number}")),
    ("price", json.from_int(100 + number % 900)),
    ("note", :text("line {number} of the order, packed at the north depot")),
  ])
}

pub fn order_lines(count: Size, first: Int = 0) -> List<Tree> {
  List.filled_by(count, at => order_line(first + at))
}

pub fn order_of(take lines: Tree, currency: Str = "EUR") -> Tree {
  json.from_members([("currency", :text(currency)), ("lines", lines)])
}
