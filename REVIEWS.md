# Reviews

## 2027-01-08, of cfa15b5
I ran two copies of the built server on one database, and tried:
- 2,000 random writes against a model of my own. After each, it checked every letter's text, and each
  topic's counts, order, paging and examples, for staff, a respondent and a stranger.
- 15 callers at once, repeats, each role, ids from another consultation, and a restart after a kill,
  with every letter reread.
- About 70 pairs of a name and a signature, 26 pairs of typings, odd text, the limits on size, and a
  search of every table after a withdrawal.
- Consultations of 12,000 responses, a topic of 2,000 points, and a point of 9,000 hidden paragraphs.

I found one bug, and no lost data, wrong count or panic.

### Bug: an anonymous sender's name is published if its accents differ and something is joined to it
Send each of these as `anonymous`. Tag its paragraph, or make a point of it, and get the topic's view
with no token.

| `name` | `text`, which is published | The same text is rightly kept back with |
|-|-|-|
| Пётр Семёнов | Заявление от Петра Семенова | Семёнова |
| Jan Novák | Za Jana Novaka | Nováka |
| Eva Müller | Mullers Hof | Müllers |
| Ali Yılmaz | YILMAZLAR | Yılmazlar, which differs only in case |
| Jose Garcia | Submitted by J. García¹, University of Leeds | Garcia¹, or García with no ¹ |

**The right answer** is to keep each back, by rule 8. NOTES.md says that a word of a name "is found
whatever its case, accents, spaces and punctuation", and that one that isn't all ASCII "is also found
inside a longer word". The first row is ordinary Russian, which puts endings on names and usually
writes ё as е. In the last, the name is a whole word with a footnote mark.

**The program** showed the public the whole text, as in
`"example":{"paragraph":…,"text":"Заявление от Петра Семенова"}`.

### For the owner to decide
I saw each of these. The written rules allow them, but they could hurt someone. I've left out those
that NOTES.md records as decided.
1. **A surname is published when it's closed up, or is ASCII and has an ending.** That happened to an
   anonymous Maria De Luca's "Mrs DeLuca", Sean O'Brien's "Mr OBrien" and Ann Smith's "From the Smiths".
   Her "asmith@example.com, 01632 960123" was published too, as README.md warns.
2. **A summary can quote a whole confidential paragraph, if it's in quotation marks.** The summary
   `“My xylophone is broken.”` got 201, though somebody had sent just those words. With a named sender's
   paragraph in the point too, the public still read it after the confidential sender withdrew.
3. **An example can hint at an anonymous sender's name.** Ann Green, anonymously, and then Bo send
   "The library must stay open in the evenings.\n\nSave Green Lane.", and each paragraph becomes a
   point. The first example has no name, and the second has Bo's. If she's Ann Brown, neither has one.
   So the public can tell that a word of her name is in "Save Green Lane."
4. **An example can show what a confidential sender wrote,** as NOTES.md's open question says. With one
   named sender for each of a point's two paragraphs, the example was whichever the third person sent.
5. **An early respondent can take over any example, under any name.** One replaced "hi" with Bo's
   paragraph, typed as "iT iS fAr.", under the name "The Minister", and was quoted in Bo's place at
   once. A name also keeps any direction controls, and may have nothing visible.
6. **A withdrawal can leave identical letters in different groups.** P and Q are long paragraphs. Ann
   sends P, Bo sends Q, and Cy sends both, which makes one group. Cy withdraws, and Di and Ed send P.
   They get a new group, while Ann stays with Bo, and P is shown as her own addition. Counts are right.
7. **A new consultation's topic view can be slow beside larger ones.** With 1,100 responses beside
   13,000, it took 3 s for 1,000 tagged paragraphs and 11 s for 3,300, but 0.2 s after `analyze` was run
   by hand. Postgres didn't analyze the responses by itself, since they had grown by under a tenth.

## 2027-01-08, a second review, of cbc89ea
I looked where the first review didn't, and tried these on the built server:
- 2,800 random submissions, withdrawals, joins and divisions against my own model of NOTES.md's rules
  for grouping. It checked each group's responses, shared text, additions and paging.
- Ten generated campaigns of 400, judged by SPEC.md and not by those rules.
- An upgrade from the build of 0748ff4, with 400 letters and 20,000 paragraphs, and a kill during its
  start. The letters were intact, and the topic's view matched that of the same letters sent afresh.
- 400 replacements and withdrawals while the database's connections were being cut.
- Joining and dividing a campaign of 20,000, which I copied by SQL, and one of 300 letters of 1,000
  paragraphs. No join, division or view took over 2.3 s.
- 100,000-byte letters in seven scripts, wrong cursors, idempotency keys, changes of role, spellings of
  one email address, and README.md's walkthrough.

I found one new bug, and no lost data or panic. The code hasn't changed since the first review, so its
bug is still open too.

### Bug: one campaign breaks into several groups, with identical letters in each
- F is "I object to the closure of the maternity unit."
- S is "Our daughter was born there last winter, when the road to the city was closed by snow."
- T is "We have no car, and the last bus to the city hospital leaves our village at five."

F is the form letter, and two couples each add their own story. Eight people send these in order, in a
new consultation. Nobody replaces, withdraws, joins or divides.

| Senders | `text` | The group that they get |
|-|-|-|
| 1 | F | the first |
| 2 and 3 | `F\n\nS\n\nThank you.` | the first |
| 4 and 5 | `F\n\nT` | a second |
| 6, 7 and 8 | F | the second |

**The right answer** is one group of eight, and at the least one group for 1, 6, 7 and 8, whose letters
are the same byte for byte. SPEC.md says that the service "groups form letters under a shared text" and
"separates out personal additions".

**The program** listed two campaigns, of 5 and 3. Until sender 5 came, it also showed F as sender 4's own
addition. Topic counts were right. This follows NOTES.md's rules for choosing a group, but I count it as
a bug, since it fails at SPEC.md's main case of "hundreds of nearly identical letters".

At that size, 400 people sent a greeting and the same three paragraphs. About 30% added a story of 60 to
800 bytes, and about 2% of the letters were sent by two people, story and all. **The campaign broke up
in all ten runs,** into 2 to 11 groups, with the unaltered letter in 2 to 6 of them. One run listed
groups of 142, 119, 74, 44 and 21. A supervisor's join mended each, and held for 100 more letters.

### For the owner to decide
I saw each of these. The written rules allow them, but they could hurt someone.
1. **A form letter's sender isn't counted if they type right beside it.** One person's paragraph was
   tagged. Another sent it wrapped at 72 columns, with no blank line between it and "Dear Minister,",
   their name or a long P.S. Each time, the topic had 1 respondent, not 2. So it did with "> " before
   each line. An analyst has to find and tag each such copy.
2. **A named sender can be listed under the opposite answer.** Ann sent `Agree X      Disagree`, and Bo
   sent `Agree      X Disagree`. Those differ only in spacing, so the public saw Ann's text with both
   names. The emoji flags of England and Scotland are taken to be the same too.
3. **Some Indian surnames are published.** An anonymous राम झा (Ram Jha) sent "आपका, झा", and অমিত দে
   (Amit De) sent "ইতি, দে". Each surname is one letter and a vowel sign. "Yours, Jha" is kept back, and
   README.md warns only of Chinese and Korean ones. Jürgen Müller's "Juergen Mueller" was published too.
4. **A late retry can undo a request for anonymity.** Ann sent a `named` response with an
   `Idempotency-Key`, and replaced it with an `anonymous` one. The first request, repeated with its key,
   got 200 and made her `named` again. Making a point does honor that header.
5. **A topic's name can be a whole confidential paragraph,** though a summary can't. The public read
   "My xylophone is broken." in the list of topics, even after its only sender had withdrawn.
6. **A mail footer can unite opposed campaigns.** Three people sent F, two sent F and an 84-byte
   disclaimer, and two sent a letter of support and that disclaimer. Five more sent just the letter of
   support. All 12 were in one group, though the first three and the last five share nothing.
7. **Paging can miss an argument.** Of four with one supporter each, I read two. One of the others then
   gained a supporter, and was on neither page. Nothing tells the reader.
8. **Mending a typo can delete a point.** Its only supporter replaced "It is too fra." with "It is too
   far.". The point and its summary went, and the topic's count fell to 0, with no word to the analyst.
