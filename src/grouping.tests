// Each text is a list of (paragraph, weight).
fn extent(text: [(Int, Size)]) -> Extent {
  Extent { paragraphs: text.size, weight: text.sum(paragraph => paragraph.1) }
}

fn compare(letter: [(Int, Size)], other: [(Int, Size)]) -> Comparison {
  common = letter.filter(paragraph => other.has(paragraph))
  Comparison { letter: extent(letter), other: extent(other), common: extent(common) }
}

expect weight_of("a".repeat(39)) == 0 and weight_of("a".repeat(40)) == 40

test "texts are alike if they share half of the shorter" {
  expect compare([(1, 50), (2, 50)], [(1, 50), (3, 900)]).is_alike()
  expect not compare([(1, 50), (2, 51)], [(1, 50), (3, 900)]).is_alike()
  expect compare([(1, 50), (2, 9_000)], [(1, 50)]).is_alike()
}

test "short paragraphs only match as a whole letter" {
  expect compare([(1, 0), (2, 0)], [(2, 0), (1, 0)]).is_alike()
  expect not compare([(1, 0), (2, 0)], [(1, 0), (3, 0)]).is_alike()
  expect not compare([(1, 0)], [(1, 0), (3, 80)]).is_alike()
  expect not compare([], []).is_alike()
}

test "a letter joins the closest group, and brings loose ones that are alike" {
  letter: List<(Int, Size)> = [(1, 100), (2, 100)]
  candidates = [
    Candidate { group: 1, comparison: compare(letter, [(1, 100)]), is_loose: false },
    Candidate { group: 2, comparison: compare(letter, letter + [(3, 500)]), is_loose: true },
    Candidate { group: 3, comparison: compare(letter, letter), is_loose: true },
    Candidate { group: 4, comparison: compare(letter, letter), is_loose: false },
    Candidate { group: 5, comparison: compare(letter, [(4, 100)]), is_loose: true },
  ]

  expect place(candidates) == Placement { group: 3, absorbed: [2] }
  expect place(candidates[4..]) == Placement { group: none, absorbed: [] }
}

test "a replacement stays if it's the same, or is alike and was placed by a supervisor" {
  expect keeps_group(compare([(1, 50)], [(1, 50)]), is_pinned: false)
  expect not keeps_group(compare([(1, 50), (2, 50)], [(1, 50)]), is_pinned: false)
  expect keeps_group(compare([(1, 50), (2, 50)], [(1, 50)]), is_pinned: true)
  expect not keeps_group(compare([(2, 50)], [(1, 50)]), is_pinned: true)
}
