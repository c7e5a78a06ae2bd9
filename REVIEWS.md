# Reviews

## 2027-01-08, of cfa15b5
I ran two copies of the built server on one database, and tried:
- 2,000 random writes against a model of my own. After each, it checked every letter's text, and each
  topic's counts, order, paging and examples, for staff, a respondent and a stranger.
- 15 callers at once, repeats, each role, ids from another consultation, and a restart after a kill,
  with every letter reread.
- About 70 pairs of a name and a signature, 26 pairs of typings, odd text, the limits on size, and a
  search of every table after a withdrawal.
- Consultations of 12,000 responses, a topic of 2,000 points, and a point of 9,000 hidden paragraphs.

I found one bug, and no lost data, wrong count or panic.

### Bug: an anonymous sender's name is published if its accents differ and something is joined to it
Send each of these as `anonymous`. Tag its paragraph, or make a point of it, and get the topic's view
with no token.

| `name` | `text`, which is published | The same text is rightly kept back with |
|-|-|-|
| Пётр Семёнов | Заявление от Петра Семенова | Семёнова |
| Jan Novák | Za Jana Novaka | Nováka |
| Eva Müller | Mullers Hof | Müllers |
| Ali Yılmaz | YILMAZLAR | Yılmazlar, which differs only in case |
| Jose Garcia | Submitted by J. García¹, University of Leeds | Garcia¹, or García with no ¹ |

**The right answer** is to keep each back, by rule 8. NOTES.md says that a word of a name "is found
whatever its case, accents, spaces and punctuation", and that one that isn't all ASCII "is also found
inside a longer word". The first row is ordinary Russian, which puts endings on names and usually
writes ё as е. In the last, the name is a whole word with a footnote mark.

**The program** showed the public the whole text, as in
`"example":{"paragraph":…,"text":"Заявление от Петра Семенова"}`.

### For the owner to decide
I saw each of these. The written rules allow them, but they could hurt someone. I've left out those
that NOTES.md records as decided.
1. **A surname is published when it's closed up, or is ASCII and has an ending.** That happened to an
   anonymous Maria De Luca's "Mrs DeLuca", Sean O'Brien's "Mr OBrien" and Ann Smith's "From the Smiths".
   Her "asmith@example.com, 01632 960123" was published too, as README.md warns.
2. **A summary can quote a whole confidential paragraph, if it's in quotation marks.** The summary
   `“My xylophone is broken.”` got 201, though somebody had sent just those words. With a named sender's
   paragraph in the point too, the public still read it after the confidential sender withdrew.
3. **An example can hint at an anonymous sender's name.** Ann Green, anonymously, and then Bo send
   "The library must stay open in the evenings.\n\nSave Green Lane.", and each paragraph becomes a
   point. The first example has no name, and the second has Bo's. If she's Ann Brown, neither has one.
   So the public can tell that a word of her name is in "Save Green Lane."
4. **An example can show what a confidential sender wrote,** as NOTES.md's open question says. With one
   named sender for each of a point's two paragraphs, the example was whichever the third person sent.
5. **An early respondent can take over any example, under any name.** One replaced "hi" with Bo's
   paragraph, typed as "iT iS fAr.", under the name "The Minister", and was quoted in Bo's place at
   once. A name also keeps any direction controls, and may have nothing visible.
6. **A withdrawal can leave identical letters in different groups.** P and Q are long paragraphs. Ann
   sends P, Bo sends Q, and Cy sends both, which makes one group. Cy withdraws, and Di and Ed send P.
   They get a new group, while Ann stays with Bo, and P is shown as her own addition. Counts are right.
7. **A new consultation's topic view can be slow beside larger ones.** With 1,100 responses beside
   13,000, it took 3 s for 1,000 tagged paragraphs and 11 s for 3,300, but 0.2 s after `analyze` was run
   by hand. Postgres didn't analyze the responses by itself, since they had grown by under a tenth.
