import ./piece { Piece }

// Reads pieces that were made by hand. Each "@" stands for the id of the piece before it.
fn read_forged(bodies: [Str], path: Str = "") -> Text {
  var store = Map<Id, Text>(), root = Piece("")
  for body in bodies {
    root = Piece(body.replace("@", json.quote(root.id)))
    store[root.id] = root.body
  }

  var reader = Reader()
  (reader.read(root.id, pointer.parse(path), id => store.get(id)) else return "absent").json()
}

test "a range has to be in a list, and hold as many items as its link says" {
  expect read_forged(["[1,2]", `[0,{"$range":@,"count":2}]`]) == "[0,1,2]"
  root = each(`[{"$range":@,"count":3}]`, `[{"$range":@,"count":-1}]`, `{"$range":@,"count":2}`)
  expect read_forged(["[1,2]", root], each("", "/0")) fails ReadError.malformed
  expect read_forged(["1", `[{"$range":@,"count":1}]`]) fails ReadError.malformed
}

test "a link to a group's item has to find one" {
  expect read_forged([`[1,{"a":2}]`, `{"$link":@,"item":1}`], "/a") == "2"
  expect read_forged([each("[1]", "1"), `{"$link":@,"item":1}`]) fails ReadError.malformed
}

test "a long chain of links can't overflow the stack" {
  link = each(`{"$link":@}`, `[{"$range":@,"count":1}]`)
  chain = List<Str>.filled_by(1100, at => if at == 0 { "[1]" } else { link })
  expect read_forged(chain, each("", "/0")) fails ReadError.malformed
}

test "a wide object's order has each of its names once" {
  members = `[["a",1],["b",2]]`
  expect read_forged([`{"$object":` + members + `,"order":["b","a"]}`]) == `{"b":2,"a":1}`
  order = each(`["a"]`, `["a","a"]`, `["a","c"]`, `["a","b","c"]`, `["a",1]`, "null")
  expect read_forged([
    `{"$object":` + members + `,"order":` + order + "}",
  ]) fails ReadError.malformed
}

test "an abridged order goes on from the name before, and has each name once" {
  members = `{"$object":[["a",1],["b",2],["c",3],["d",4]],"order":`
  expect read_forged([members + `["c",{"next":1},"a",{"next":1}]}`]) == `{"c":3,"d":4,"a":1,"b":2}`
  order = each(
    `[{"next":4}]`,
    `["a",{"next":2}]`,
    `["a",{"next":3},"b"]`,
    `["b",{"next":3}]`,
    `["b","a",{"next":2}]`,
    `["a",{"next":-1},{"next":3}]`,
    `["a",{"next":9223372036854775807}]`,
    `["a",{"next":"3"}]`,
  )

  expect read_forged([members + order + "}"]) fails ReadError.malformed
}

test "a wide object's members are pairs with different names" {
  members = each(`[["a",1],["a",2]]`, `[["a"]]`, `[["a",1,2]]`, `[[1,2]]`, "[[]]", "[1]", "1")
  expect read_forged([`{"$object":` + members + "}"]) fails ReadError.malformed
}

// Wraps a value whose slots with the label 0 are filled from a piece with this body.
fn with_group(group: Str, value: Str) -> Text {
  `{"$groups":{"0":"` + Piece(group).id + `"},"in":` + value + "}"
}

test "slots are filled in the order that they're stored, even behind links" {
  group = `[10,11,{"x":12},13,14]`
  root = with_group(
    group,
    `{"z":{"$slot":0},"list":[{"$range":@,"count":3,"slots":{"0":2}},{"$slot":0}],`
      + `"wide":{"$object":[["a",1],["b",{"$slot":0}]],"order":["b","a"]}}`,
  )

  (path, value) = each(
    ("", `{"z":10,"list":[11,7,{"x":12},13],"wide":{"b":14,"a":1}}`),
    ("/list", `[11,7,{"x":12},13]`),
    ("/list/2/x", "12"),
    ("/list/3", "13"),
    ("/wide/b", "14"),
  )

  expect read_forged([group, `[{"$slot":0},7,{"$slot":0}]`, root], path) == value
}

test "a label may be used again by a group that lies beside the first" {
  root = "[" + with_group("[1]", `[{"$slot":0}]`) + "," + with_group("[2]", `[{"$slot":0}]`) + "]"
  expect read_forged(["[1]", "[2]", root]) == "[[1],[2]]"
  expect read_forged(["[1]", "[2]", root], "/1/0") == "2"
}

test "or by one that lies inside the first, whose slots then go on after it" {
  inner = with_group("[7,8]", `[{"$slot":0},{"$slot":0}]`)
  root = with_group("[1,2]", `[[{"$slot":0},` + each(inner, `{"$link":@}`) + `],{"$slot":0}]`)
  (path, value) = each(("", "[[1,[7,8]],2]"), ("/0/1/1", "8"), ("/1", "2"))
  expect read_forged(["[1,2]", "[7,8]", inner, root], path) == value
}

test "a slot needs a group with a value left for it" {
  root = each(
    `[1,{"$slot":0}]`,
    with_group("[1]", `[1,{"$slot":1}]`),
    with_group("[1]", `[{"$slot":0},{"$slot":0}]`),
    "[" + with_group("[1]", "1") + `,{"$slot":0}]`,
  )

  expect read_forged(["[1]", root], each("", "/1")) fails ReadError.malformed
}

test "a link has to count the slots behind it" {
  link = each(`{"$link":@`, `{"$range":@,"count":1`)
  slots = each("", `,"slots":{"0":2}`, `,"slots":{"0":1,"1":1}`, `,"slots":{"x":1}`, `,"slots":1`)
  root = with_group("[1,2]", "[" + link + slots + "}]")
  expect read_forged(["[1,2]", `[{"$slot":0}]`, root]) fails ReadError.malformed
}

test "forged counts of slots can't overflow" {
  links = (`{"$link":@,"slots":{"0":72057594037927935}},`).repeat(200)
  (value, path) = each(("[" + links + "1]", "/200"), ("[[" + links + "1],1]", "/1"))
  expect read_forged(["[1]", with_group("[1]", value)], path) fails ReadError.malformed
}
