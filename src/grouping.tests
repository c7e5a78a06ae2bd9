// Each text is a list of (paragraph, weight).
fn extent(text: [(Int, Size)]) -> Extent {
  Extent { paragraphs: text.size, weight: text.sum(paragraph => paragraph.1) }
}

fn compare(letter: [(Int, Size)], other: [(Int, Size)]) -> Comparison {
  common = letter.filter(paragraph => other.has(paragraph))
  Comparison { letter: extent(letter), other: extent(other), common: extent(common) }
}

expect weight_of("a".repeat(39)) == 0 and weight_of("a".repeat(40)) == 40

test "texts are alike if they share half of the shorter" {
  expect compare([(1, 50), (2, 50)], [(1, 50), (3, 900)]).is_alike()
  expect not compare([(1, 50), (2, 51)], [(1, 50), (3, 900)]).is_alike()
  expect compare([(1, 50), (2, 9_000)], [(1, 50)]).is_alike()
}

test "short paragraphs only match as a whole letter" {
  expect compare([(1, 0), (2, 0)], [(2, 0), (1, 0)]).is_alike()
  expect not compare([(1, 0), (2, 0)], [(1, 0), (3, 0)]).is_alike()
  expect not compare([(1, 0)], [(1, 0), (3, 80)]).is_alike()
  expect not compare([], []).is_alike()
}

fn shared_text(group: Int, comparison: Comparison) -> Candidate {
  Candidate { group, comparison, is_response: false, is_lone: false }
}

fn response(group: Int, comparison: Comparison, is_lone: Bool = false) -> Candidate {
  Candidate { group, comparison, is_response: true, is_lone }
}

test "a letter joins the closest group, and brings lone ones that are alike" {
  letter: List<(Int, Size)> = [(1, 100), (2, 100)]
  candidates = [
    shared_text(1, compare(letter, [(1, 100)])),
    response(2, compare(letter, letter + [(3, 500)]), is_lone: true),
    response(3, compare(letter, letter), is_lone: true),
    shared_text(4, compare(letter, letter)),
    response(5, compare(letter, [(4, 100)]), is_lone: true),
  ]

  expect choose(candidates) == Choice { group: 3, absorbed: [2] }
  expect choose(candidates[4..]) == Choice { group: none, absorbed: [] }
}

test "the same response comes before the same shared text, and then the oldest group does" {
  same = compare([(1, 100)], [(1, 100)])
  expect choose([shared_text(1, same), response(3, same), response(2, same)]).group == 2
  expect choose([shared_text(3, same), shared_text(1, same)]).group == 1
}

test "a replacement stays if it's the same, or is alike and was placed by a supervisor" {
  expect keeps_group(compare([(1, 50)], [(1, 50)]), is_placed: false)
  expect not keeps_group(compare([(1, 50), (2, 50)], [(1, 50)]), is_placed: false)
  expect keeps_group(compare([(1, 50), (2, 50)], [(1, 50)]), is_placed: true)
  expect not keeps_group(compare([(2, 50)], [(1, 50)]), is_placed: true)
}
