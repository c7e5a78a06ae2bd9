// A supervisor joins and divides groups.
import error
import json { Json }
import server/db { Tx }
import server/http { Created }
import server/verbs { Verbs }
import ./access { Supervisor, Turn }
import ./clearing
import ./groups
import ./must_exist

pub fn add_routes(edit router: http.Router<Text>) {
  router.change("POST /consultations/:consultation/groups/:group/join", join)
  router.change("POST /consultations/:consultation/groups/:group/divide", divide)
}

data Group is Json { id: Int, responses: Int }

// Fails with 404 unless the consultation has all of these groups.
fn responses_in(edit tx: Tx, turn: Turn, ids: [Int]) -> List<Int> {
  for id in Set.of(ids) { must_exist.group(edit tx, turn.consultation, id) }
  tx.all<Int>(
    "select response_id from {access.memberships(turn.consultation)} where group_id = any({ids})"
  )
}

data Joining is Json { groups: List<Int> }

// Moves the responses of the listed groups into the one in the path.
fn join(
  supervisor: Supervisor,
  edit tx: Tx,
  consultation: Int,
  group: Int,
  joining: Joining,
) -> Group {
  if joining.groups.is_empty() or joining.groups.has(group) {
    fail error.bad_request("list one or more other groups")
  }

  turn = access.take_turn(edit tx, consultation)
  responses = responses_in(edit tx, turn, [group] + joining.groups)
  tx.execute(access.place_responses(supervisor, turn, responses, group))
  clearing.remove_empty_groups(edit tx, turn, joining.groups)
  Group { id: group, responses: responses.size }
}

// Who moves to the new group: these responses, or all that have this paragraph.
type Division = responses(List<Int>) | paragraph(Int)
data Dividing is Json { move: Division }

fn divide(
  supervisor: Supervisor,
  edit tx: Tx,
  consultation: Int,
  group: Int,
  dividing: Dividing,
) -> Created<Group> {
  turn = access.take_turn(edit tx, consultation)
  responses = responses_in(edit tx, turn, [group])
  chosen = Set.of(match dividing.move {
    :responses(listed) => copy listed
    :paragraph(paragraph) => tx.all<Int>("""
      select response_id from {access.sendings(consultation)}
      where group_id = {group} and paragraph_id = {paragraph}
      """)
  })

  moving = responses.filter(response => chosen.has(response))
  staying = responses.filter(response => not chosen.has(response))
  if moving.size < chosen.size {
    fail error.conflict("a listed response isn't in this group", code: "not_in_group")
  }

  if moving.is_empty() or staying.is_empty() {
    fail error.conflict("each side needs at least one response", code: "empty_side")
  }

  new_group = groups.add(edit tx, turn)
  tx.execute(access.place_responses(supervisor, turn, moving, new_group))
  tx.execute(access.place_responses(supervisor, turn, staying, group))
  Created(Group { id: new_group, responses: moving.size })
}
