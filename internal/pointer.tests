test parse {
  ""          => []
  "/"         => [""]
  "/a/0"      => ["a", "0"]
  "/~01/~1~0" => ["~1", "/~"]
}

test "a path has to be a JSON Pointer" {
  path = each("a", "/~", "/~2", "/~~0")
  expect parse(path) fails InvalidPath { path }
}

test "any name can be a step" (first: Text, second: Text) {
  expect parse(child(child("", first), second)) == [first, second]
}

test "an index has one spelling" {
  expect index("0") == 0 and index("12") == 12
  expect index(each("", "01", "+1", "-0", "-1", "1.0", "-", "99999999999999999999")) is none
}
