// Putting a letter in a group. This finds and measures the candidates, and grouping.stet chooses.
//
// Every response is in one group, and a group of several is a campaign. A group stores no text. Its
// shared text is worked out from its responses, so it can't be stale or outlast its senders.
import sql { Row }
import server/db { Tx }
import server/row
import ./access { Membership, Turn, Weighed }
import ./grouping { Candidate, Comparison, Extent }

// `vacated` has the groups that a response is leaving, which may be empty once the letter is saved.
pub data Assignment { group: Int, is_placed: Bool, vacated: List<Int> }

// Finds or makes the group for a letter that has these paragraphs. If it replaces an `earlier` one,
// which had the paragraphs `replaced`, delete that one's parts first, or it would match itself.
pub fn assign(
  edit tx: Tx,
  turn: Turn,
  paragraphs: [Int],
  earlier: Membership?,
  replaced: [Int],
) -> Assignment {
  letter = weigh(edit tx, turn, paragraphs)
  var vacated = List<Int>()
  if earlier is some(before) {
    if grouping.keeps_group(compare(letter, weigh(edit tx, turn, replaced)), before.is_placed) {
      return Assignment { group: before.group_id, is_placed: before.is_placed, vacated }
    }

    vacated.push(before.group_id)
  }

  choice = grouping.choose(candidates(edit tx, turn, letter, earlier?.response_id))
  group = choice.group else add(edit tx, turn)
  tx.execute(access.merge_groups(turn, choice.absorbed, group))
  Assignment { group, is_placed: false, vacated: vacated + choice.absorbed }
}

pub fn add(edit tx: Tx, turn: Turn) -> Int {
  row.required(tx.execute_one<Int>("""
    insert into {access.editable_groups(turn)} (consultation_id) values ({turn.consultation})
    returning id
    """))
}

// Returns each distinct paragraph once, oldest first.
fn weigh(edit tx: Tx, turn: Turn, paragraphs: [Int]) -> List<Weighed> {
  tx.all<Weighed>("select * from {access.weights(turn)} where id = any({paragraphs}) order by id")
}

fn extent_of(text: [Weighed]) -> Extent {
  Extent { paragraphs: text.size, weight: text.sum(paragraph => paragraph.weight) }
}

fn compare(letter: [Weighed], other: [Weighed]) -> Comparison {
  in_other = Set.of(other.map(paragraph => paragraph.id))
  common = letter.filter(paragraph => in_other.has(paragraph.id))
  Comparison { letter: extent_of(letter), other: extent_of(other), common: extent_of(common) }
}

// Compares the letter with the shared text and the responses of each group that may be like it.
fn candidates(edit tx: Tx, turn: Turn, letter: [Weighed], own_response: Int?) -> List<Candidate> {
  near = tx.all<Int>("""
    select distinct group_id from {access.sendings(turn.consultation)}
    where paragraph_id = any({paragraphs_to_look_for(letter)})
    """)
  lone = Set.of(tx.all<Int>("""
    select group_id from {access.memberships(turn.consultation)}
    where group_id = any({near}) and response_id is distinct from {own_response}
    group by group_id having count(*) = 1 and not bool_or(is_placed)
    """))

  extent = extent_of(letter)
  overlaps(edit tx, turn, letter, near).map(overlap => Candidate {
    group: overlap.group_id,
    is_response: overlap.is_response,
    is_lone: lone.has(overlap.group_id),
    comparison: Comparison {
      letter: extent,
      other: Extent { paragraphs: overlap.paragraphs, weight: overlap.weight },
      common: Extent { paragraphs: overlap.common_paragraphs, weight: overlap.common_weight },
    },
  })
}

// Any text that's like the letter has at least one of these. If the letter has only short
// paragraphs, such a text has them all, and the newest is likely to be the rarest.
fn paragraphs_to_look_for(letter: [Weighed]) -> List<Int> {
  long = letter.filter(paragraph => paragraph.weight > 0)
  (if long.is_empty() { letter.last_items(1) } else { long[..] }).map(paragraph => paragraph.id)
}

// The size of a group's shared text or of one of its responses, and of what the letter has too.
data Overlap is Row {
  group_id: Int,
  is_response: Bool,
  paragraphs: Size,
  weight: Size,
  common_paragraphs: Size,
  common_weight: Size,
}

const overlap_sizes: Sql = """
  count(*) as paragraphs, sum(weight) as weight,
  count(*) filter (where is_common) as common_paragraphs,
  coalesce(sum(weight) filter (where is_common), 0) as common_weight
  """

// Measures each group's shared text, and then each of its responses. Responses that measure the
// same are one row. It's one statement so that a large campaign's parts are only read once.
fn overlaps(edit tx: Tx, turn: Turn, letter: [Weighed], groups: [Int]) -> List<Overlap> {
  ids = letter.map(paragraph => paragraph.id)
  tx.all<Overlap>("""
    with group_paragraph as (
      select group_id, responses, weight, paragraph_id = any({ids}) as is_common
      from (
        select group_id, paragraph_id, array_agg(distinct response_id) as responses
        from {access.sendings(turn.consultation)} where group_id = any({groups})
        group by group_id, paragraph_id) sent
      join {access.weights(turn)} paragraph on paragraph.id = sent.paragraph_id)
    select group_id, false as is_response, {overlap_sizes}
    from group_paragraph where cardinality(responses) > 1 group by group_id
    union
    select group_id, true as is_response, {overlap_sizes}
    from group_paragraph cross join unnest(responses) response_id group by group_id, response_id
    """)
}
