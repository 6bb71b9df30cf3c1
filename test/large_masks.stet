// Masks every value of a large record in one call, under measures that don't count bytes, and
// counts the pieces that are left. slow/masks.stet makes a call for each value.

import codec
import gzip
import json { Tree }
import sha256
import splitter { Edit, Id, Rules }

data Broken { what: Text }

pub fn check(is_right: Bool, what: Str) {
  if not is_right { fail Broken { what } }
}

pub fn compressed_size(body: Str) -> Int { gzip.compress(body).size }

fn characters(body: Str) -> Int { body.char_count() }

pub fn tokens(count: Size) -> List<Tree> {
  List.filled_by(count, at => Tree.text(codec.hex(sha256.sha256("{at}"))))
}

pub fn sessions(values: [Tree]) -> Tree {
  list = List.filled_by(values.size, at => json.from_members([
    ("id", json.from_int(at)),
    ("token", values[at]),
  ]))

  json.from_members([("sessions", :list(list))])
}

// One version of a record, and how many pieces its edits have fetched and written in all.
pub data Store { rules: Rules, root: Id, bodies: Map<Id, Text>, fetched: Int = 0, written: Int = 0 }

pub fn Store.new(record: Tree, take rules: Rules) -> Store {
  cut = splitter.split(record, rules)
  bodies = Map.of(cut.pieces.values(), piece => (piece.id, piece.body))
  Store { rules, root: cut.root, bodies }
}

pub fn Store.apply(edit self, changes: [Edit]) {
  var fetched = 0
  next = splitter.apply(@root, changes, @rules, id => {
    fetched += 1
    @bodies.get(id)
  })

  for piece in next.write { @bodies[piece.id] = piece.body }
  @root = next.root
  @fetched += fetched
  @written += next.write.size
}

pub fn Store.clear(edit self) {
  for id in splitter.unneeded([@root], @bodies.keys(), id => @bodies.get(id)) {
    _ = @bodies.swap_remove(id)
  }
}

pub fn Store.expect_record(edit self, name: Str, record: Tree, most_pieces: Int) {
  @clear()
  Console.print("{name}: {@bodies.size} pieces")
  check(splitter.reassemble(@root, id => @bodies.get(id)) == record, "{name} didn't read back")
  check(@bodies.size <= most_pieces, "{name} left too many pieces")
}

fn masks(count: Size) -> List<Tree> { List.filled(count, Tree.text("*".repeat(64))) }

fn try_sessions(count: Size, limit: Int, most_pieces: Int) {
  masked = masks(count)
  var store = Store(sessions(tokens(count)), Rules { limit, measure: compressed_size })
  store.apply(List.filled_by(count, at => Edit.replace("/sessions/{at}/token", masked[at])))
  store.expect_record("{count} sessions", sessions(masked), most_pieces)
}

fn by_name(values: [Tree]) -> Tree {
  names = List.filled_by(values.size, at => "s{at}")
  members = json.from_members(List.filled_by(values.size, at => (names[at][..], values[at])))
  json.from_members([("tokens", members)])
}

fn try_members() {
  masked = masks(20_000)
  var store = Store(by_name(tokens(20_000)), Rules { limit: 4000, measure: compressed_size })
  store.apply(List.filled_by(20_000, at => Edit.replace("/tokens/s{at}", masked[at])))
  store.expect_record("a wide object", by_name(masked), 44)
}

// Ten characters, in thirty bytes.
fn in_ideographs(number: Int) -> Tree {
  var text = ""
  for digit in number.zero_pad(10).bytes {
    text.push_char(Char.of(0x4E00 + u32(digit - '0')) else panic("it's a character"))
  }

  :text(text)
}

fn try_characters() {
  digits = List.filled_by(20_000, at => Tree.text(at.zero_pad(30)))
  shorter = List.filled_by(20_000, at => in_ideographs(at))
  var store = Store(:list(digits), Rules { limit: 4000, measure: characters })
  store.apply(List.filled_by(20_000, at => Edit.replace("/{at}", shorter[at])))
  store.expect_record("characters", :list(shorter), 182)
}

fn main() {
  try_sessions(20_000, 4000, 28)
  try_sessions(100_000, 64_000, 10)
  try_members()
  try_characters()
}
