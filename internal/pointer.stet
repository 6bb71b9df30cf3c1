// Paths into a record, spelled as JSON Pointers (RFC 6901), such as "/orders/3/total".

import json

// A path has to be empty or start with "/", and "~" has to be part of "~0" or "~1".
pub data InvalidPath { path: Text }

pub InvalidPath is Shown {
  fn text(self) -> Text { "{json.quote(@path)} isn't a JSON Pointer" }
}

// Returns the names and indexes along a path.
pub fn parse(path: Str) -> List<Text> fails InvalidPath {
  if path.is_empty() { return [] }
  rest = path.strip_prefix("/") else fail InvalidPath { path }
  if rest.count("~") != rest.count("~0") + rest.count("~1") { fail InvalidPath { path } }
  rest.split('/').map(step => step.replace("~1", "/").replace("~0", "~"))
}

// The same, for a path that `child` has made.
pub fn steps_of(path: Str) -> List<Text> {
  parse(path) catch _ { panic("it was made from steps") }
}

// Returns the position in a list that a step names. Each has one spelling, so "01" names none.
pub fn index(step: Str) -> Size? {
  at = try Size.of(try step.to_int())
  if "{at}" == step { at } else { none }
}

// Returns the path of a member or an item of what's at `path`.
pub fn child(path: Str, step: Str) -> Text { "{path}/{step.replace("~", "~0").replace("/", "~1")}" }

// Returns the paths of the values that contain this one, from the root down.
pub fn ancestors(path: Str) -> List<Str> {
  var found = List<Str>()
  for at, byte in path.bytes {
    if byte == '/' { found.push(path[..at]) }
  }

  found
}
