# Notes

## Rules that must always hold
1. I count once in a topic and once in a point, however many times I submit, however my letter is cut
   and however many of its paragraphs I sent. I only count while my current response has one of them.
2. My current response can be rebuilt word for word, however it's cut and however the groups are
   joined or divided.
3. Unless I choose to be named, nobody is shown my name as a supporter. If I'm anonymous, the public
   is never shown my copy of a paragraph that has my name, or a word of it as README.md defines one.
   If I ask for confidentiality, the public is never shown my words, or a point that only confidential
   responses support. This outranks the preferences for a point's example.
4. When I withdraw, my identity and the text that only I sent are gone.
5. A paragraph that's tagged once is tagged for everyone who sent it, or sends it later, for as long
   as anyone's response has it. Nobody else's withdrawal or replacement changes my response, or the
   tags on my paragraphs.
6. Only I can replace or withdraw my response, only staff can tag, and only a supervisor can regroup.
7. In a new consultation, letters with just the same paragraphs are in one group until a supervisor
   regroups. My submission never moves anyone else's response that a supervisor placed.
8. No point outlasts its last paragraph.
9. An example is always one of that point's paragraphs, from a current response. My name is never put
   to a wording that I didn't send.
10. For a day, a retry of a submission with its key never undoes my later replacement or withdrawal.

## Other rules
These are the ones that neither SPEC.md nor README.md gives.

### Letters
- Only a line feed ends a line, and not a lone carriage return or Unicode's line and paragraph
  separators. A line is blank if it has only spaces and invisible characters.
- Toward a line's 100 letters and digits, a Korean syllable counts once, and symbols and vowel signs
  don't count.
- A shared paragraph is shown in the wording of the earliest respondent whose copy the reader may see.
  A replacement keeps its sender's place in that order. Controls for the direction of text are left
  out of any paragraph that's shown apart from its letter.

### Names
- Spaces, invisible characters and control characters don't count as something visible in a name, a
  title or a summary.
- Symbols such as "+" separate a name's words, and digits and vowel signs aren't letters. "ё" is an
  accented "е", but "й" is its own letter.
- Each word of a name is judged by itself to be ASCII or not, so Zoë Smith isn't found in "Smiths". Its
  letters are counted as they were given, so "Süß" has three. In a word that short, "ß" is just "ss",
  so "Roß" is taken to be ASCII.

### Groups
- Two texts are alike if the long paragraphs that they share make up half of the shorter one's long
  paragraphs, by size, or if they have just the same paragraphs. A long one has 40 bytes or more, not
  counting spaces beside punctuation.
- A letter joins the group of a current response that has just the same paragraphs, and the oldest
  group if there are several.
- Otherwise it's compared with each group's shared text and with each current response. Of those that
  are alike, it follows the one that it shares most long text with, then most paragraphs, then the one
  with the fewest paragraphs, then the one in the oldest group.
- Neither step counts the response that's being replaced. After either, lone responses that are like
  the letter join too. A response is lone if it's the only one in its group, and isn't placed. The
  letter doesn't count as placed itself.
- A replacement stays in its group if it has the same paragraphs, or if a supervisor placed the old
  letter and the two are alike. Otherwise it's grouped afresh. The old letter isn't kept.
- A division has to leave a response on each side.
- Of groups of one size, the newest is listed first. A shared text is in the order of its paragraphs'
  average positions, and a tie goes to the older paragraph.

### Topics and points
- Two topics' names are compared more strictly than paragraphs are. Case and extra spaces are set
  aside, but "Bus, rail" isn't "Bus,rail".
- A paragraph's tags go when nobody sends it any more, and don't return if it's sent again.
- For an example, an unnamed sender isn't passed over for a later named one.
- A summary is shown as it was typed. It's compared with paragraphs and other summaries only when it's
  written. So a new point can't take the summary of one that it would empty, and once somebody has
  sent a summary's words, rewording the point to those same words is refused.
- Repeats count toward a request's 1,000 paragraphs.
- A request about a point that has several faults gets 400 before 404, and 404 before 409.
- For `?like=`, numbers are words, accents count, and "don't" is two words. Spaces and punctuation
  separate words in every script, and so does a line break, except in a script that's written without
  spaces. If copies of a paragraph are spaced differently, its words are those of the copy that was
  stored first.

### Accounts and keys
- Withdrawing a last response also deletes the account, unless it's staff's.
- An admin can't be demoted or delete their account.
- A used key gets 409 before any 400 or 404, and that doesn't extend its day. An empty key is no key.
  An expired key is deleted at its account's next submission with a key.

### Upgrades
- When an upgrade changes these rules, stored letters get the new ones for signatures, for words and
  for which paragraphs are the same. They keep their cuts, groups and tags until they're sent again. A
  new copy or a replacement that's cut differently has other paragraphs, so it doesn't get those tags.
- If two paragraphs become one, it's in a point wherever either was, but only one in each topic.
- A stored name or title can be read even if it has nothing visible.
