// Paths into a record, spelled as JSON Pointers (RFC 6901), such as "/orders/3/total".

// Returns the path of a member or an item of what's at `path`.
pub fn child(path: Str, step: Str) -> Text { "{path}/{step.replace("~", "~0").replace("/", "~1")}" }
