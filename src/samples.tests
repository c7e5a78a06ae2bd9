// Texts for the tests to send.

// A letter with a long paragraph for each word, so that each counts toward grouping.
pub fn letter_of(words: Str) -> Text { words.words().map(word => paragraph_on(word)).join("\n\n") }

pub fn paragraph_on(word: Str) -> Text { "I ask the minister to think again about matter {word}." }

// This has too many letters to be a line of wrapped text.
pub const wide_line: Str = "I am writing to object to the proposed closure of the maternity unit at Northfield Hospital, which serves over 3,000 families each year."

pub const evenings: Str = "The library must stay open in the evenings, when people can use it."

// A form letter, and two stories that are each longer than it.
pub const form: Str = "I object to the closure of the maternity unit."

pub const snow: Str =
  "Our daughter was born there last winter, when the road to the city was closed by snow."

pub const last_bus: Str =
  "We have no car, and the last bus to the city hospital leaves our village at five."

// Four wordings of one point, and a summary of it.
pub const unit_38: Str = "The nearest unit is 38 miles from here."
pub const no_car: Str = "The nearest unit is 38 miles from here. I have no car."
pub const ward_40: Str = "The nearest ward is 40 miles from here."
pub const closest_ward: Str = "The closest ward is 40 miles from here."
pub const journey: Str = "The journey is too long."
