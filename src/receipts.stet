// Remembers each filing's idempotency key for good, since birds that are filed twice count twice
// until someone notices. The library answers a repeat with the first reply, but only for a day.
import error
import sha256
import server/saved_state { Tx }
import server/store
import ./state { State }

type Hash = [u8; 32]

pub data Receipt { contents: Hash }

// By the recorder's id and the key's hash.
pub type Receipts = store.Table<(Text, Hash), Receipt>

// Fails with 409, as the library would, if this recorder has ever filed under this key.
pub fn use_key(edit state: State, tx: Tx, key: [u8], contents: Str) {
  id: (Text, Hash) = (tx.user_id, sha256.sha256(key))
  receipt = Receipt { contents: sha256.sha256(contents) }
  earlier = state.receipts.get(id) else return state.receipts.insert(id, receipt)
  if earlier == receipt {
    fail error.conflict("those records are already filed", "already_done")
  }

  fail error.conflict("that key was used for other records", "key_reused")
}
