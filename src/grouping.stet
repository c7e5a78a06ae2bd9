// The rule that decides which group a letter goes in. A response is *placed* if a supervisor chose
// its group. It's *lone* if it's the only one in its group, and isn't placed.

// Shorter paragraphs are mostly greetings and sign-offs, which unrelated letters share.
const min_long_bytes = 40

// How much the paragraph that has this key says about where a letter came from.
pub fn weight_of(key: Str) -> Size {
  if key.size >= min_long_bytes { key.size } else { 0 }
}

// A number of distinct paragraphs, and their total weight.
pub data Extent { paragraphs: Size, weight: Size }

// A letter beside another text.
pub data Comparison { letter: Extent, other: Extent, common: Extent }

fn Comparison.is_same(self) -> Bool {
  0 < @common.paragraphs
    and @common.paragraphs == @letter.paragraphs
    and @common.paragraphs == @other.paragraphs
}

// This goes by the shorter text, so that a long personal addition doesn't hide a form letter.
fn Comparison.is_alike(self) -> Bool {
  @is_same() or (@common.weight > 0 and 2 * @common.weight >= min(@letter.weight, @other.weight))
}

// A group, compared by its shared text or by one of its responses.
pub data Candidate { group: Int, comparison: Comparison, is_response: Bool, is_lone: Bool }

// Whether it's a response that has just the letter's paragraphs.
fn Candidate.is_twin(self) -> Bool { @is_response and @comparison.is_same() }

// The letter joins `group`, or starts its own. The `absorbed` groups each have a lone response,
// which joins it too.
pub data Choice { group: Int?, absorbed: List<Int> }

// The letter joins the oldest group that has a twin of it. Failing that, of the texts that are
// alike, it follows the one that it shares most with. Ties go to the one with the fewest
// paragraphs, and then to the oldest group.
pub fn choose(candidates: [Candidate]) -> Choice {
  claim (result.group is none) == not candidates.any(each => each.comparison.is_alike())
  claim if result.group is some(group) {
    any chosen in candidates {
      chosen.group == group and chosen.comparison.is_alike() and every other in candidates {
        if other.is_twin() {
          chosen.is_twin() and group <= other.group
        } else if other.comparison.is_alike() {
          chosen.is_twin() or other.comparison.common.weight <= chosen.comparison.common.weight
        }
      }
    }
  }

  // A greeting in common isn't enough to put someone in a campaign.
  claim every group: Int {
    if result.group == group or result.absorbed.has(group) {
      any each in candidates {
        each.group == group and (each.comparison.common.weight > 0 or each.comparison.is_same())
      }
    }
  }

  // A submission never merges campaigns, or undoes a supervisor's division.
  claim every group in result.absorbed {
    any each in candidates { each.group == group and each.is_lone }
  }

  alike = candidates.filter(each => each.comparison.is_alike())
  twins = alike.filter(each => each.is_twin())
  best = twins.min_by(each => each.group)
    else alike.min_by(each => {
      Comparison { other, common, .. } = each.comparison
      (-common.weight, -common.paragraphs, other.paragraphs, each.group)
    })
    else return Choice { group: none, absorbed: [] }

  absorbed = alike.filter(each => each.is_lone and each.group != best.group)
  Choice { group: best.group, absorbed: absorbed.map(each => each.group) }
}

// Whether a replacement stays in the group of the letter that it's compared with. A supervisor's
// choice holds until the letter is no longer like the one that they saw.
pub fn keeps_group(change: Comparison, is_placed: Bool) -> Bool {
  if is_placed { change.is_alike() } else { change.is_same() }
}
