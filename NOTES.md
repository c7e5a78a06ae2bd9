# Notes

## Decided by the owner
- **A person is an account,** named by an email address. The spec calls for no mail, so addresses
  aren't confirmed and a forgotten password can't be reset. Someone with two addresses counts twice,
  and a refused sign-up shows that an address has an account.
- **Anonymity holds toward staff too.** But staff read each letter as it was sent, with any signature.
- **A hidden letter gives away two things.** Its sender is counted, so the public can tell that
  somebody unnamed sent a tagged paragraph, and whoever sends one can have their own copy shown, even
  if they guessed it. And ids are serial, so their gaps show how many paragraphs were sent in between.
- **One Chinese or Korean character isn't a word of a name.**
- **`?like=` goes by spaces and punctuation in Chinese, Japanese, Korean and Thai too.** If copies of
  a paragraph are spaced differently, its words are those of the copy that was stored first.
- **Only a line feed ends a line,** and not a lone carriage return or Unicode's line and paragraph
  separators.
- **Quoted text counts toward grouping.** Two letters that quote the same long question and answer
  "Yes" and "No" are grouped together until a supervisor divides them. Topic counts aren't affected.
- **Rate limits on public views are left to the operator.**
- **Tagging publishes at once, and consultations don't close.**
- **A confidential sender counts toward the choice of a point's example,** though that can tell the
  public which of its paragraphs somebody unnamed sent.
- **The rest of what the two reviews of 2027-01-08 put to the owner stays as it is.** README.md's
  "Limits" gives those on signatures, quotations, unverified names, which paragraphs are the same, mail
  footers, campaigns that start apart, paging and mended typos. An example can also hint at an anonymous
  sender's name, and a new consultation's views can be slow until Postgres analyzes its tables.

## Rules that must always hold
1. I count once in a topic, however many times I submit, however my letter is cut and however many of
   my paragraphs it has.
2. My current response can be rebuilt word for word, however it's cut and however the groups are
   joined or divided.
3. If I ask for anonymity, nobody is shown my name as a supporter. If I ask for confidentiality,
   the public isn't shown my words either.
4. When I withdraw, my identity and the text that only I sent are gone.
5. Nobody else's withdrawal or replacement changes my response, or the tags on my paragraphs.
6. A paragraph that's tagged once is tagged for everyone who sent it, or sends it later, for as long
   as anyone's response has it.
7. Only I can replace or withdraw my response, only staff can tag, and only a supervisor can regroup.
8. If I'm anonymous, the public is never shown my copy of a paragraph that has my name, or a word of
   it as README.md defines one.
9. My submission never moves anyone else's response that a supervisor placed.
10. I count once in a point, however many of its paragraphs I sent, and only while my current response
    has one.
11. No point outlasts its last paragraph.
12. The public is never shown a point that only confidential responses support.
13. An example is always one of that point's paragraphs, from a current response.
14. My name is never put to a wording that I didn't send.
15. For a day, a retry of a submission with its key never undoes my later replacement or withdrawal.
16. In a new consultation, letters with just the same paragraphs are in one group until a supervisor
    regroups.

## Other rules
- A line is blank if it has nothing visible. Toward a line's 100 letters and digits, a Korean syllable
  counts once, and symbols and vowel signs don't count.
- Two paragraphs are the same if they differ only in wrapping, spacing, case, the style of quotation
  marks, invisible characters or how an accent was typed. "Now here" isn't "nowhere", and single
  quotation marks aren't double ones.
- A name, or a word of it, is found whatever its case, accents, spaces and punctuation. That can keep
  back a paragraph that isn't signed, as when Asa writes "as a". Symbols such as "+" separate a name's
  words too, and digits and vowel signs aren't letters. "ё" is an accented "е", but "й" is its own letter.
- Each word of a name is judged by itself to be ASCII or not, so Zoë Smith isn't found in "Smiths". Its
  letters are counted as they were given, so "Süß" has three. In a word that short, "ß" is just "ss",
  so "Roß" is taken to be ASCII.
- An argument is a point, or a tagged paragraph that's in none of that topic's points.
- Rules 3 and 8 outrank the preferences for a point's example. It's chosen among the copies that the
  reader may see, and is left out if there are none. An unnamed sender isn't passed over for a later
  named one: their example has no `name`, even for staff.
- A sender's name, a topic's name, a consultation's title and a summary each need something visible,
  which spaces, invisible characters and control characters aren't. Stored ones are read as they are.
- A summary is shown as it was typed. Repeats count toward a request's 1,000 paragraphs.
- A summary is compared with paragraphs and other summaries only when it's written. So a new point
  can't take the summary of one that it would empty, and once somebody has sent a summary's words,
  rewording the point to those same words is refused.
- A request about a point that has several faults gets 400 before 404, and 404 before 409.
- For `?like=`, numbers are words, accents count, and "don't" is two words. A line break separates
  words, except in a script that's written without spaces.
- Two texts are alike if the long paragraphs that they share make up half of the shorter one's long
  paragraphs, by size, or if they have just the same paragraphs. A long one has 40 bytes or more, not
  counting spaces beside punctuation.
- A letter joins the group of a current response that has just the same paragraphs, and the oldest
  group if there are several.
- Otherwise it's compared with each group's shared text and with each current response. Of those that
  are alike, it follows the one that it shares most long text with, then most paragraphs, then the one
  with the fewest paragraphs, then the one in the oldest group. If none is alike, it starts a group.
- Neither step counts the response that's being replaced. After either, lone responses that are like
  the letter join too, unless a supervisor placed them. The letter doesn't count as placed itself.
- A join or a division places every response of the groups involved, including those that don't move.
- A group's shared text is the paragraphs that two or more of its responses have. A response's other
  paragraphs are its additions.
- A replacement stays in its group if it has the same paragraphs, or if a supervisor placed the old
  letter and the two are alike. Otherwise it's grouped afresh. The old letter isn't kept.
- A division has to leave a response on each side.
- A shared paragraph is shown in the wording of the earliest respondent whose copy the reader may see.
  A replacement keeps its sender's place in that order. Controls for the direction of text are left
  out of any paragraph that's shown apart from its letter.
- When an upgrade changes these rules, stored letters get the new ones for signatures, for words and
  for which paragraphs are the same. They keep their cuts, groups and tags until they're sent again. A
  new copy or a replacement that's cut differently has other paragraphs, so it doesn't get those tags.
  If two paragraphs become one, it's in a point wherever either was, but only one in each topic.
- A paragraph's tags go when nobody sends it any more, and don't return if it's sent again.
- Withdrawing a last response also deletes the account, unless it's staff's. Withdrawal deletes rows,
  so it doesn't reach the database's backups or the random account ids in the server's log.
- A used key gets 409 before any 400 or 404, and that doesn't extend its day. An empty key is no key.
  An expired key is deleted at its account's next submission with a key, or with the account.
- An admin can't be demoted or delete their account.
