// A submission's Idempotency-Key works once in a day, so that a late retry can't undo what its
// sender has done since. The library's keys won't do for this, since they're kept with a hash of
// the request.
import error
import sha256
import server/db { Tx }
import server/http
import ./access { Sender }

const key_lifetime = 24h

pub data KeyHeader { idempotency_key: Text? }
pub KeyHeader is http.Header

// Fails with 409 if the key has been used. If the transaction fails later, the key is still free.
pub fn use_key(edit tx: Tx, sender: Sender, key: Str) {
  keys = access.used_keys(sender)
  tx.execute("delete from {keys} where used_at < now() - {key_lifetime}")

  // A key can be too long to index. The id keeps two accounts from being linked by a key.
  digest = sha256.sha256("{sender.id} {key}")
  added = tx.execute_and_count("""
    insert into {keys} (member_id, digest) values ({sender.id}, {digest}) on conflict do nothing
    """)
  if added == 0 {
    fail error.conflict("a submission with that key has already been saved", code: "key_used")
  }
}
