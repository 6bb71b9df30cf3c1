const order = `{"id":1,"a/b":2,"meta":{"by":"Ann","on":3},"lines":[{"n":4,"cost":5},{"n":6}]}`

// Each group's paths, with " | " between groups.
fn grouped(hints: [List<Text>]) -> Text {
  find(json.parse(order).tree(), hints).all.map(group => group.paths.join(" ")).join(" | ")
}

test "a hint ties the fields that it names, at any depth" {
  expect grouped([["/id", "/meta/by", "/lines/1", "/a~1b"]]) == "/id /meta/by /lines/1 /a~1b"
  expect grouped([["/id"], ["/meta"]]) == "/id | /meta"
}

test "what the record doesn't have is skipped" {
  expect grouped([[], ["/none"], ["/id/*"], ["/lines/2", "/lines/01", "/id"]]) == "/id"
}

test "a star that all of a hint's paths share makes a group for each match" {
  expect grouped([["/lines/*/n", "/lines/*/cost"]]) == "/lines/0/n /lines/0/cost | /lines/1/n"
  expect grouped([["/meta/*"]]) == "/meta/by | /meta/on"
}

test "any other star puts all of its matches in one group" {
  expect grouped([["/id", "/lines/*/n"]]) == "/id /lines/0/n /lines/1/n"
}

test "hints that overlap make one group" {
  expect grouped([["/id", "/meta/by"], ["/lines"], ["/lines", "/id"]]) == "/id /meta/by /lines"
  expect grouped([["/id", "/meta/by"], ["/meta/on", "/lines"], ["/meta"]]) == "/id /lines /meta"
  expect grouped([["/meta/by", "/id", "/id"], ["/meta", "/meta/on"]]) == "/id /meta"
}

test "a hint that isn't made of paths is refused" {
  expect grouped([["/id", "meta"]]) fails InvalidPath { path: "meta" }
}

// Each group's hint and base.
fn origins(hints: [List<Text>]) -> List<(Size, Text)> {
  find(json.parse(order).tree(), hints).all.map(group => (group.origin.hint, group.origin.base))
}

test "a group's origin is where its hint applies" {
  expect origins([["/id", "/meta/by"], ["/lines/*/n", "/lines/*/cost"]])
    == [(0, ""), (1, "/lines/0"), (1, "/lines/1")]
}

test "joined hints have the outermost origin, and then one with a wildcard, and then the first" {
  expect origins([["/lines/*/n", "/lines/*/cost"], ["/id", "/lines/0/n"]])
    == [(1, ""), (0, "/lines/1")]
  expect origins([["/meta/by", "/id"], ["/id", "/lines/*/n"], ["/id", "/meta/*"]]) == [(1, "")]
  expect origins([["/meta"], ["/meta/by", "/id"]]) == [(1, "")]
}
