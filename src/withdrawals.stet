// Withdrawing a response, or all of them. An account is its owner's identity, so it goes with their
// last response.
import error
import server/db { Tx }
import server/http { SignedIn }
import server/members
import server/verbs { Verbs }
import ./access { Sender }
import ./clearing
import ./database
import ./senders

// No idempotency key is kept, since it would record who had withdrawn.
pub fn add_routes(edit router: http.Router<Text>) {
  router.write(
    "DELETE /consultations/:consultation/response",
    (me: SignedIn<Text>, consultation: Int) => {
      senders.transaction(tx => withdraw(me, edit tx, consultation))
    },
  )
  router.write("DELETE /account", (me: SignedIn<Text>) => {
    senders.transaction(tx => leave(me, edit tx))
  })
}

fn withdraw(me: SignedIn<Text>, edit tx: Tx, consultation: Int) {
  claim before erase_response(_, sender, from) { sender.id == me.id and from == consultation }
  claim if succeeds { erase_response returned _ }

  // A respondent's account goes if they have no response left afterward, and only then.
  claim before consultations_answered(_, whose) { whose.id == me.id and erase_response returned _ }
  claim if succeeds and me.role == 0 {
    last consultations_answered returned left
      and (not left.is_empty() or members.remove_account returned _)
  }

  claim before members.remove_account(_, _, _, _) {
    me.role <= 0 and last consultations_answered returned left and left.is_empty()
  }

  erase_response(edit tx, access.lock_sender(edit tx, me), consultation)
  if not access.is_staff(me.role) and consultations_answered(edit tx, me).is_empty() {
    members.remove_account(edit tx, me.id, access.permission_to_leave(me), database.accounts)
  }
}

fn leave(me: SignedIn<Text>, edit tx: Tx) {
  claim if succeeds {
    members.remove_account returned _ and any consultations_answered(_, whose) returned answered {
      whose.id == me.id
        and every consultation in answered { erase_response(_, _, consultation) returned _ }
    }
  }

  permission = access.permission_to_leave(me)
  sender = access.lock_sender(edit tx, me)

  // This waits for their other writes. One that they make as staff needs a Turn but no Sender, so
  // it couldn't finish once this had that Turn.
  members.end_sessions(edit tx, me.id, permission, database.accounts)

  consultations = consultations_answered(edit tx, me)
  for done, consultation in consultations {
    invariant every erased in consultations[..done] { erase_response(_, _, erased) returned _ }

    erase_response(edit tx, sender, consultation)
  }

  members.remove_account(edit tx, me.id, permission, database.accounts)
}

// These are sorted, so that two people who leave at once take their turns in the same order.
fn consultations_answered(edit tx: Tx, me: SignedIn<Text>) -> List<Int> {
  tx.all<Int>("select consultation_id from {access.own_responses(me)} order by consultation_id")
}

fn erase_response(edit tx: Tx, sender: Sender, consultation: Int) {
  turn = access.take_turn(edit tx, consultation)
  (response, parts) = (access.editable_response(turn, sender), access.editable_parts(turn, sender))
  sent = tx.execute_all<Int>("delete from {parts} where true returning paragraph_id")
  group = error.found(tx.execute_one<Int>("delete from {response} where true returning group_id"))
  clearing.remove_unsent_paragraphs(edit tx, turn, sent)
  clearing.remove_empty_groups(edit tx, turn, [group])
}
