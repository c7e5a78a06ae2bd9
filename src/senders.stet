// The transaction for a write to the caller's own response or account.
import backoff
import error
import system
import server/db { Tx }
import server/marks
import ./access

// Runs `f`, which begins with `access.lock_sender`. While another write has that lock, this waits
// outside a transaction and tries again, for as long as the request has.
pub fn transaction<R>(f: marks.Change<Tx, R, error.Error>) -> R {
  backoff.retry(
    () => db.transaction(f),
    should_retry: e => e.code == access.sender_busy,
    max_attempts: system.no_limit,
    first_delay: 10ms,
    max_delay: 200ms,
  )
}
