fn written(source: Str) -> Text {
  var out = ""
  write(edit out, json.parse(source).tree())
  out
}

test written {
  `{"b":[1.50,null,"x"],"a":{}}` => `{"b":[1.50,null,"x"],"a":{}}`
  `{"$link":1,"$$":2,"a$":"$"}`  => `{"$$link":1,"$$$":2,"a$":"$"}`
}

test "a link reads back, and a field that looks like one isn't taken for it" {
  id = Piece("1").id
  expect decode(Piece(link(id, []))) == :link(id, [])
  expect decode(Piece(written(link(id, [])))) == :object([("$link", :scalar(:text(id)))])
}

test "a body that isn't in the format is malformed" {
  body = each("", "[1", `{"$link":"../secret"}`, `{"$link":7}`, `{"$new":1}`, `{"a":1,"a":2}`)
  expect decode(Piece(body)) fails :malformed
}

test "a body may have groups and a wide object at each of a record's levels" {
  level = `{"$groups":{},"in":{"$object":[["a",`
  expect decode(Piece(level.repeat(256) + "1" + "]]}}".repeat(256))) succeeds
}
