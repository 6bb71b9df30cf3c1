// Proves what each way to read does with a store's answers. A claim can't name the calls of a
// closure, so here `fetch` asks a port, which may answer anything, or fail. Nothing builds this
// file, and its functions are exports only because the rule below needs that.

import ./internal/format
import ./internal/piece
import ./internal/shelf { Shelf }
import ./splitter { Edit, Id, InvalidEdit, InvalidPath, ReadError, Refusal, Rules }

pub data Offline {}

pub port Store {
  get(id: Id) readonly -> Text? fails Offline
}

// The store is asked only by `Shelf.open`, and `open` below says what that does with the answer.
claim before Store.get(_) inside Shelf.open { not Store.get called }

pub type Reading = whole | value_at(Text) | pieces_for(Text) | unneeded(List<Id>)

export fn read(root: Id, reading: Reading) fails Offline | ReadError | InvalidPath {
  // Nothing is decoded but what the store has just returned under that piece's own id.
  claim before format.decode(opened) {
    last Store.get(id) returned stored and id == opened.id and stored == opened.body
  }

  match reading {
    :whole => _ = splitter.reassemble(root, id => Store.get(id))
    :value_at(path) => _ = splitter.read(root, path, id => Store.get(id))
    :pieces_for(path) => _ = splitter.pieces_for(root, path, id => Store.get(id))
    :unneeded(stored) => _ = splitter.unneeded([root], stored, id => Store.get(id))
  }
}

export fn apply(root: Id, changes: [Edit], limit: Int, hints: [List<Text>])
    fails Offline | ReadError | InvalidEdit | Refusal | InvalidPath {
  claim before format.decode(opened) {
    last Store.get(id) returned stored and id == opened.id and stored == opened.body
  }

  _ = splitter.apply(root, changes, Rules { limit, inseparable: hints }, id => Store.get(id))
}

export fn open(edit shelf: Shelf, id: Id) fails Offline | ReadError {
  // Whatever the store returns is checked against the id that it was asked for.
  claim after Store.get(asked) returned stored { piece.verify(asked, stored) called }

  // It's asked for just the piece that's wanted, and only if that isn't on the shelf.
  claim before Store.get(asked) { asked == id and not (old shelf).ids().has(id) }
  claim if succeeds {
    shelf.ids() == (old shelf).ids() + if Store.get called { [id] } else { [] }
  }

  _ = shelf.open(id, asked => Store.get(asked))
}
