import ./piece { Piece }

// Reads pieces that were made by hand. Each "@" stands for the id of the piece before it.
fn read_forged(bodies: [Str], path: Str = "") -> Text {
  var store = Map<Id, Text>(), root = Piece("")
  for body in bodies {
    root = Piece(body.replace("@", json.quote(root.id)))
    store[root.id] = root.body
  }

  var reader = Reader()
  (reader.read(root.id, pointer.parse(path), id => store.get(id)) else return "absent").json()
}

test "a range has to be in a list, and hold as many items as its link says" {
  expect read_forged(["[1,2]", `[0,{"$range":@,"count":2}]`]) == "[0,1,2]"
  root = each(`[{"$range":@,"count":3}]`, `[{"$range":@,"count":-1}]`, `{"$range":@,"count":2}`)
  expect read_forged(["[1,2]", root], each("", "/0")) fails ReadError.malformed
  expect read_forged(["1", `[{"$range":@,"count":1}]`]) fails ReadError.malformed
}

test "a link to a group's item has to find one" {
  expect read_forged([`[1,{"a":2}]`, `{"$link":@,"item":1}`], "/a") == "2"
  expect read_forged([each("[1]", "1"), `{"$link":@,"item":1}`]) fails ReadError.malformed
}

test "a long chain of links can't overflow the stack" {
  link = each(`{"$link":@}`, `[{"$range":@,"count":1}]`)
  chain = List<Str>.filled_by(1100, at => if at == 0 { "[1]" } else { link })
  expect read_forged(chain, each("", "/0")) fails ReadError.malformed
}

test "a wide object's order has each of its names once" {
  members = `[["a",1],["b",2]]`
  expect read_forged([`{"$object":` + members + `,"order":["b","a"]}`]) == `{"b":2,"a":1}`
  order = each(`["a"]`, `["a","a"]`, `["a","c"]`, `["a","b","c"]`, `["a",1]`, "null")
  expect read_forged([
    `{"$object":` + members + `,"order":` + order + "}",
  ]) fails ReadError.malformed
}

test "a wide object's members are pairs with different names" {
  members = each(`[["a",1],["a",2]]`, `[["a"]]`, `[["a",1,2]]`, `[[1,2]]`, "[[]]", "[1]", "1")
  expect read_forged([`{"$object":` + members + "}"]) fails ReadError.malformed
}
