// What a caller asks of a split, and the ways in which a split or an edit is refused.

import codec
import json { Tree }
import sha256

// How many levels of lists and objects a record may have. Splitting and reading recurse, so the
// limit comes from the stack.
pub const max_depth = 256

pub data Rules {
  // The most that `measure` may return for a piece.
  limit: Int,
  // The size that the store would count for a piece with this body. It's also asked about
  // candidates, which are always valid JSON and may be as large as the record.
  measure: fn(Str) -> Int = byte_size,
  // Each hint lists JSON Pointers to values that have to be whole, and in one piece. The step "*"
  // matches every item or member. Where all of a hint's paths start with it, as in
  // ["/lines/*/price", "/lines/*/currency"], the hint applies to each match separately.
  inseparable: List<List<Text>> = [],
}

// Each path is a JSON Pointer into the record.
pub type Refusal =
  // These values were declared inseparable, and don't fit in one piece.
  | inseparable(paths: List<Text>)
  // What's here can't be cut any further, and is over the limit.
  | too_large(path: Text)
  // What's here has to be cut, but the limit is too small for the links that would join it up.
  | no_room_for_links(path: Text)
  // The record is nested more than `max_depth` levels deep.
  | too_deep
  // An edit wasn't given the hints that its version was split with, in the same order.
  | hints_differ

pub Refusal is Shown {
  fn text(self) -> Text {
    match self {
      :inseparable(paths) => {
        rest = if paths.size > 3 { " and {paths.size - 3} more" } else { "" }
        named = paths.first_items(3).map(path => json.quote(path)).join(", ")
        "what's inseparable at {named}{rest} is over the limit"
      }
      :too_large(path) => "the value at {json.quote(path)} can't be cut to fit the limit"
      :no_room_for_links(path) => "the limit is too small for the links at {json.quote(path)}"
      :too_deep => "the record is nested more than {max_depth} levels deep"
      :hints_differ => "the hints differ from those that the record was split with"
    }
  }
}

fn byte_size(body: Str) -> Int { body.size }

// A body that's too long for the JSON parser could never be read back, whatever the limit is.
pub fn Rules.fits(self, body: Str) -> Bool {
  body.size <= json.max_size and @measure(body) <= @limit
}

// What a version's root keeps of its hints, if it has any, so that an edit can tell others from
// them.
pub fn Rules.stamp(self) -> Text? {
  if @inseparable.is_empty() { return none }
  codec.hex(sha256.sha256(json.encode(@inseparable))[..16])
}

pub fn nests_within(value: Tree, levels: Int) -> Bool {
  match value {
    :list(items) => levels > 0 and items.all(item => nests_within(item, levels - 1))
    :object(fields) => levels > 0 and fields.values.all(inner => nests_within(inner, levels - 1))
    else => true
  }
}
