// Every response is in one group, and a group of several is a campaign. A group stores no text. Its
// shared text is worked out from its responses, so it can't be stale or outlast its senders.
import sql { Row }
import server/db { Tx }
import server/row
import ./access { Membership, Turn, Weighed }
import ./grouping { Candidate, Comparison, Extent }

// A paragraph, and which of a group's responses have it.
pub data Tally is Row {
  group_id: Int,
  paragraph_id: Int,
  responses: List<Int>,
  senders: Int,
  mean_position: F64,
}

pub fn tallies(consultation: Int, groups: [Int]) -> sql.Rows<Tally> {
  """
    select group_id, paragraph_id, array_agg(distinct response_id) as responses,
      count(distinct response_id) as senders, avg(position)::float8 as mean_position
    from {access.sendings(consultation)} where group_id = any({groups})
    group by group_id, paragraph_id
    """
}

// `left` has the groups that a submission may have emptied.
pub data Place { group: Int, is_pinned: Bool, left: List<Int> }

// Finds or makes the group for a letter that has these paragraphs. If it replaces an `earlier` one,
// which had the paragraphs `replaced`, delete that one's parts first, or it would match itself.
pub fn find_place(
  edit tx: Tx,
  turn: Turn,
  paragraphs: [Int],
  earlier: Membership?,
  replaced: [Int],
) -> Place {
  letter = weigh(edit tx, turn, paragraphs)
  var left = List<Int>()
  if earlier is some(before) {
    if grouping.keeps_group(compare(letter, weigh(edit tx, turn, replaced)), before.is_pinned) {
      return Place { group: before.group_id, is_pinned: before.is_pinned, left }
    }

    left.push(before.group_id)
  }

  placement = grouping.place(candidates(edit tx, turn, letter, earlier?.response_id))
  group = placement.group else add(edit tx, turn)
  tx.execute(access.merge_groups(turn, placement.absorbed, group))
  Place { group, is_pinned: false, left: left + placement.absorbed }
}

pub fn add(edit tx: Tx, turn: Turn) -> Int {
  row.required(tx.execute_one<Int>("""
    insert into {access.editable_groups(turn)} (consultation_id) values ({turn.consultation})
    returning id
    """))
}

// Returns each distinct paragraph once, oldest first.
fn weigh(edit tx: Tx, turn: Turn, paragraphs: [Int]) -> List<Weighed> {
  tx.all<Weighed>("select * from {access.weights(turn)} where id = any({paragraphs}) order by id")
}

fn extent_of(text: [Weighed]) -> Extent {
  Extent { paragraphs: text.size, weight: text.sum(paragraph => paragraph.weight) }
}

fn compare(letter: [Weighed], other: [Weighed]) -> Comparison {
  in_other = Set.of(other.map(paragraph => paragraph.id))
  common = letter.filter(paragraph => in_other.has(paragraph.id))
  Comparison { letter: extent_of(letter), other: extent_of(other), common: extent_of(common) }
}

// A text that's like the letter has one of these. If the letter has only short paragraphs, such a
// text has them all, and the newest is likely to be the rarest.
fn clues(letter: [Weighed]) -> List<Int> {
  telling = letter.filter(paragraph => paragraph.weight > 0)
  (if telling.is_empty() { letter.last_items(1) } else { telling[..] }).map(
    paragraph => paragraph.id
  )
}

data Overlap is Row {
  group_id: Int,
  is_response: Bool,
  paragraphs: Size,
  weight: Size,
  common_paragraphs: Size,
  common_weight: Size,
}

// Compares the letter with the shared text and the responses of each group that may be like it.
// Responses that measure the same are one candidate.
fn candidates(edit tx: Tx, turn: Turn, letter: [Weighed], own_response: Int?) -> List<Candidate> {
  near = tx.all<Int>("""
    select distinct group_id from {access.sendings(turn.consultation)}
    where paragraph_id = any({clues(letter)})
    """)
  loose = Set.of(tx.all<Int>("""
    select group_id from {access.memberships(turn.consultation)}
    where group_id = any({near}) and response_id is distinct from {own_response}
    group by group_id having count(*) = 1 and not bool_or(is_pinned)
    """))

  ids = letter.map(paragraph => paragraph.id)

  // A null in place of a response stands for its group's shared text.
  overlaps = tx.all<Overlap>("""
    select distinct group_id, response_id is not null as is_response,
      count(*) as paragraphs, sum(weight) as weight,
      count(*) filter (where paragraph.id = any({ids})) as common_paragraphs,
      coalesce(sum(weight) filter (where paragraph.id = any({ids})), 0) as common_weight
    from {tallies(turn.consultation, near)} tally
    join {access.weights(turn)} paragraph on paragraph.id = tally.paragraph_id
    cross join unnest(
      case when cardinality(responses) > 1 then array_append(responses, null) else responses end
    ) response_id
    group by group_id, response_id
    """)

  extent = extent_of(letter)
  overlaps.map(overlap => Candidate {
    group: overlap.group_id,
    is_response: overlap.is_response,
    is_loose: loose.has(overlap.group_id),
    comparison: Comparison {
      letter: extent,
      other: Extent { paragraphs: overlap.paragraphs, weight: overlap.weight },
      common: Extent { paragraphs: overlap.common_paragraphs, weight: overlap.common_weight },
    },
  })
}
