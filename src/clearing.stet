// Clearing away what a write has left empty. The database refuses to commit a paragraph that has no
// sender, a point that has no paragraph or a group that has no response.
import server/db { Tx }
import ./access { Turn }

// Removes those of the paragraphs that nobody sends any more, with their tags, and any point that
// has no others.
pub fn remove_unsent_paragraphs(edit tx: Tx, turn: Turn, paragraphs: [Int]) {
  if paragraphs.is_empty() { return }
  tx.execute("delete from {access.unsent_paragraphs(turn)} where id = any({paragraphs})")
  remove_empty_points(edit tx, turn)
}

pub fn remove_empty_points(edit tx: Tx, turn: Turn) { tx.execute(access.delete_empty_points(turn)) }

// Removes those of the groups that have no response.
pub fn remove_empty_groups(edit tx: Tx, turn: Turn, groups: [Int]) {
  tx.execute("""
    delete from {access.editable_groups(turn)} where id = any({groups}) and not exists (
      select 1 from {access.memberships(turn.consultation)} m where m.group_id = letter_group.id)
    """)
}
