# Consultation responses and campaigns

This is an HTTP service for public consultations, which keeps its data in Postgres. It's for a ministry
that asks for comment and receives hundreds of nearly identical letters.

It groups form letters by their shared paragraphs, and sets each sender's own additions apart.
Analysts tag a paragraph once for everyone who sent it, and gather its rewordings into one point.
Supervisors join and divide the groups, and each topic's view shows its arguments and their
supporters. A respondent can replace or withdraw their response at any time.

## Running it
You need Stet, and Postgres 14 or later. These commands build the server, and start it at
http://127.0.0.1:8080 on a development database:

    stet build
    export ADMIN_EMAIL=admin@example.com ADMIN_PASSWORD='a long password'
    kit/bin/with-database tmp/main

To use your own database, set `DATABASE_URL` and run the program directly. `HOST` and `PORT` say where
it listens, and `HOSTS` lists the names that it answers to. Several copies can share a database.
`stet release` writes a build for production to out/. Read [Limits and warnings](#limits-and-warnings)
before you open it to the public.

### A first consultation
With the server running on an empty database, paste this into another shell. It logs the admin in, and
signs up Ann and Bo:

    api() { curl -s -X "$2" "127.0.0.1:8080$3" -H "Authorization: Bearer $1" ${4:+--json "$4"}; echo; }
    token() { curl -s "127.0.0.1:8080$1" --json "{\"email\":\"$2\",\"password\":\"a long password\"}" | sed 's/.*"token":"\([^"]*\)".*/\1/'; }
    admin=$(token /login admin@example.com)
    ann=$(token /accounts ann@example.com)
    bo=$(token /accounts bo@example.com)
    form='The library must stay open in the evenings, when people can use it.'

The admin opens a consultation. Ann sends the form letter, and Bo sends it anonymously, with a line of
his own. They land in one group, where Bo's line is shown as an addition. The admin then tags the form
letter's paragraph with a topic, which anyone can read:

    api $admin POST /consultations '{"title":"Library hours"}'
    api $ann PUT /consultations/1/response '{"name":"Ann","publication":"named","text":"'"$form"'"}'
    api $bo PUT /consultations/1/response '{"name":"Bo","publication":"anonymous","text":"'"$form"'\n\nI study there."}'
    api $admin GET /consultations/1/groups/1/responses
    api $admin POST /consultations/1/topics '{"name":"Evenings"}'
    api $admin PUT /consultations/1/topics/1/arguments/1
    curl -s 127.0.0.1:8080/consultations/1/topics/1

The last call prints:

    {"id":1,"name":"Evenings","respondents":2,"arguments":{"items":[{"paragraph":1,"text":"The library must stay open in the evenings, when people can use it.","supporters":2,"named":{"items":["Ann"]}}]}}

### Gathering rewordings into a point
A **point** is one argument in a topic: an analyst's summary, in place of the paragraphs that make it.
To go on from above, three more people say the same thing in their own ways:

    send() { api $(token /accounts $1@example.com) PUT /consultations/1/response '{"name":"'$1'","publication":"named","text":"'"$2"'"}'; }
    send Cy 'The nearest branch is 38 miles from here.'
    send Di 'The nearest library is 40 miles from here.'
    send Ed 'It takes me two hours by bus.'

List what's untagged, and look for rewordings of Cy's paragraph, which is 4. That finds Di's, 5:

    api $admin GET '/consultations/1/paragraphs?untagged=true'
    api $admin GET '/consultations/1/paragraphs?like=4&untagged=true'

Make a point of those two. Then add Ed's, which only a reader would find, and improve the summary:

    api $admin POST /consultations/1/topics '{"name":"Travel"}'
    api $admin POST /consultations/1/topics/2/points '{"summary":"It is too far.","paragraphs":[4,5]}'
    api $admin POST /consultations/1/topics/2/points/1/paragraphs '{"paragraphs":[6]}'
    api $admin PUT /consultations/1/topics/2/points/1 '{"summary":"The journey is too long."}'
    api $admin GET '/consultations/1/paragraphs?point=1'
    curl -s 127.0.0.1:8080/consultations/1/topics/2

The last call prints:

    {"id":2,"name":"Travel","respondents":3,"arguments":{"items":[{"point":1,"summary":"The journey is too long.","example":{"paragraph":4,"text":"The nearest branch is 38 miles from here.","name":"Cy"},"supporters":3,"named":{"items":["Cy","Di","Ed"]}}]}}

The **example** is chosen afresh at each call, from the paragraph that the most people sent. So if Flo
sends Ed's paragraph too:

    send Flo 'IT TAKES ME TWO HOURS BY BUS.'
    curl -s 127.0.0.1:8080/consultations/1/topics/2

the point has:

    "example":{"paragraph":6,"text":"It takes me two hours by bus.","name":"Ed"}

## How it works
This section has the main rules. NOTES.md has the finer ones, and those that must always hold.

### Paragraphs
Blank lines separate paragraphs. But if any line in a run of lines that aren't blank has more than 100
letters and digits, in any script, the run wasn't wrapped, and each of its lines is a paragraph.
Spaces, punctuation, accent marks and invisible characters don't count toward the 100.

Two paragraphs are the same if they differ only in wrapping, spacing, case, the style of quotation
marks, invisible characters or how an accent was typed. "Now here" isn't "nowhere", and single
quotation marks aren't double ones. A tag is on the paragraph, so it covers everyone who sends that.

### Groups
Every response is in one group. A letter joins a group that has the same letter or one that's like
it, and otherwise starts its own. A group's **shared text** is the paragraphs that two or more of its
responses have, and a response's other paragraphs are its **additions**. A supervisor can join or
divide groups, which **places** every response in them, including those that don't move.

### Who sees what
Each respondent chooses a `publication`. Everyone is counted, whichever they choose.

| `publication` | Their name is shown to | Their tagged paragraphs are shown to |
|-|-|-|
| `named` | everyone | everyone |
| `anonymous` | nobody | everyone, but only staff see one that has their name, or a word of it |
| `confidential` | nobody | staff |

"Nobody" includes staff. But staff read each letter as it was sent, with any signature.

### Finding a name
An anonymous sender's paragraph is kept from the public if it has their name, or a word of it. Counts,
and other people's copies, aren't affected.

Spaces and punctuation separate a name's words, and only a word of two or more letters counts. So
"Dr Ann M. Smith" is found in "Yours, Ann" and "A. Smith", but not in "ward M" or "annual". A name is
found whatever its case, accents, spaces and punctuation. A raised footnote number or another symbol
doesn't hide it, as in "García¹".

A word that isn't all ASCII is also found inside a longer one. If it has four or more letters, that's
so whatever the case and accents of either, so "Novák" is found in "NOVAKA". A shorter one has to keep
its accents, so "Zoë" is found in "Zoës", but "Lê" isn't in "people".

### Points and their examples
A topic's **arguments** are its points, and its tagged paragraphs that are in none of them.

Gathering a paragraph tags it, and moves it from any other point in that topic. Untagging it takes it
out. A point goes, with its summary, when its last paragraph leaves for any reason. Its supporters are
those whose current response has any of its paragraphs, including later senders. The public sees it
only while one of them is named or anonymous, even if their copy is kept back. Staff see every point.

A summary is refused with 409 if it's the same as another summary in the topic. It's also refused if
it's the same as a current paragraph in the consultation, since a quotation would outlast its sender's
withdrawal.

A point's example is one sender's wording of one of its paragraphs. It's the paragraph that the most
people sent, and then the one with the lowest id, in its earliest respondent's first copy. Everyone
counts toward that choice, but only a copy that the reader may see is quoted. So the public may get a
different example from staff's, or no `example` at all. It has no `name` unless its sender chose to be
named.

### Finding rewordings
`?like=ID` lists the other paragraphs that have at least three quarters of that one's distinct words.
Spaces, punctuation and symbols separate words, and differences of typing are set aside as they are for
paragraphs. Start from a short wording, since it finds longer ones that wouldn't find it.

### Retrying a submission
Send each submission with a new, random `Idempotency-Key` header, and retry it with the same one. For a
day after it succeeds, any submission from that account with that key gets 409 `key_used` and changes
nothing, in any consultation. So a late retry can't undo a replacement or a withdrawal. A submission
that's refused doesn't use up its key, and one with no key is always taken as new. All that's kept is
a hash of the key and when it was used, and those go with the account.

## Routes
The roles are `respondent`, `analyst`, `supervisor` and `admin`, and each includes those before it. A
list is `{"items": […], "next": "…"}`, and takes `?limit=` and `?after=` with the last page's `next`.

| Route | Who | What |
|-|-|-|
| `POST /accounts`, `POST /login` | anyone | `{email, password}` gives `{id, token}` |
| `POST /logout` | respondent | Ends the session |
| `DELETE /account` | respondent | Withdraws all of their responses, and deletes the account |
| `PUT /accounts/:id/role` | admin | `{role}` |
| `GET /consultations` | anyone | Lists them |
| `POST /consultations` | supervisor | `{title}` |
| `GET /healthz` | anyone | Whether the server is ready |

These are under `/consultations/:id`:

| Route | Who | What |
|-|-|-|
| `PUT /response` | respondent | `{name, publication, text}` sends their response (201) or replaces it (200) |
| `GET /response`, `DELETE /response` | respondent | Reads it back, or withdraws it |
| `GET /groups` | analyst | The groups, largest first |
| `GET /groups/:id/text` | analyst | The group's shared text |
| `GET /groups/:id/responses` | analyst | Its responses, each with `shared` paragraph ids and `additions` |
| `GET /responses/:id` | analyst | The same for one response, with its exact `text` |
| `POST /groups/:id/join` | supervisor | `{"groups": [2, 3]}` moves those into this one |
| `POST /groups/:id/divide` | supervisor | `{"move": {"responses": [4, 5]}}` moves those to a new group, and `{"move": {"paragraph": 6}}` moves all who sent that |
| `GET /paragraphs` | analyst | The distinct paragraphs, most sent first, each with its `topics` and `points`. It takes any of `?untagged=true`, `?point=ID` and `?like=ID` |
| `POST /topics`, `DELETE /topics/:id` | analyst | Adds a topic with a `{name}`, or removes one with its tags and points |
| `PUT` or `DELETE /topics/:id/arguments/:paragraph` | analyst | Tags or untags a paragraph |
| `POST /topics/:id/points` | analyst | `{summary, paragraphs}` makes a point, and gives `{id, summary}` |
| `POST /topics/:id/points/:point/paragraphs` | analyst | `{paragraphs}` gathers more into it |
| `PUT /topics/:id/points/:point` | analyst | `{summary}` rewords it |
| `DELETE /topics/:id/points/:point` | analyst | Removes it, and untags its paragraphs from that topic |
| `GET /topics` | anyone | The topics, and how many respondents each has |
| `GET /topics/:id` | anyone | A topic's points and its other tagged paragraphs, each with up to 20 names, and a point with its example. The most supported come first, then points, then the highest id |
| `GET /topics/:id/arguments/:paragraph/supporters` | anyone | All of a paragraph's named supporters, unless it's in one of the topic's points |
| `GET /topics/:id/points/:point/supporters` | anyone | All of a point's named supporters |

## Limits and warnings

### Sizes
- A response can have 100,000 bytes and 1,000 paragraphs.
- A sender's name or a topic's name can have 200 characters, and a consultation's title or a point's
  summary can have 500. Each needs something visible.
- A request to make a point, or to add to one, lists 1 to 1,000 paragraphs.

### What can give a sender away
- **Tagging publishes at once,** so analysts should look before they tag.
- **A nickname, an address or a phone number isn't found.**
- **Some signatures aren't found,** such as "DeLuca" for De Luca, "Smiths" for Smith, "Mueller" for
  Müller, and "झा", which is one letter and a vowel sign. One Chinese or Korean character isn't a word
  of a name, so an anonymous "김 민수" or "王 伟" who signs with just the surname is published. So is
  "山田太郎" as "山田", since that name has no space.
- **Analysts have to keep names and quotations out of summaries and topics' names.** Nothing finds a
  name, or part of a quotation, in a summary, and one that puts a whole paragraph in quotation marks is
  accepted. A topic's name isn't compared with any paragraph.
- **A hidden letter gives away two things.** Its sender is counted, so the public can tell that
  somebody unnamed sent a tagged paragraph. And ids are serial, so their gaps show how many paragraphs
  were sent in between.
- **A tagged confidential paragraph can be confirmed by guessing it.** Whoever sends the same words
  can have their own copy shown in the topic, with a count that includes the confidential sender.
  If it's in a point, they become a supporter, and the public then sees that point's summary.
- **A point's choice of example** can show which of its paragraphs somebody unnamed sent, or that a
  paragraph has a word of an anonymous sender's name.
- **A withdrawal only deletes rows.** It doesn't reach the database's backups, or the random account
  ids in the server's log.

### People and their responses
- **A person is an account,** named by an email address. No mail is sent, so addresses aren't confirmed
  and a forgotten password can't be reset. Someone with two addresses counts twice, and a refused
  sign-up shows that an address has an account.
- **Names aren't verified,** and keep any controls for the direction of text. An early respondent can
  become any example's sender, under any name, by replacing their letter with that paragraph.
- **A withdrawal ignores its `Idempotency-Key`.** So a late retry of one removes a response that was
  sent after it.
- **Mending a typo can end a point,** if nobody else sent its last paragraph.
- **Consultations don't close.**

### Matching text
- **Some unsigned paragraphs are kept back,** such as some of what an anonymous May or Green writes,
  René's "renewal", and Asa's "as a".
- **Very wide wrapping is read as paragraphs,** and short paragraphs with no blank lines between them
  are read as one.
- **A greeting or "> " that's typed within a paragraph makes it a different one,** which needs its own
  tag. Spacing alone never does, even beside a tick box, so `Agree X    Disagree` and
  `Agree    X Disagree` are one paragraph. The emoji flags of England and Scotland are the same too.
- **A long mail footer or quotation can unite opposed campaigns,** until a supervisor divides them.
  Two letters that quote the same long question and answer "Yes" and "No" are grouped together. Topic
  counts aren't affected. A campaign that starts as two groups needs a supervisor's join.
- **`?like=` doesn't know meaning.** It misses the same point in other words, and for Cy's paragraph
  above it would find "The nearest branch is not 38 miles from here.", so read each paragraph before
  you gather it. It finds little in a script that has no spaces, where a whole clause is one word.

### Running a large consultation
- **The public views have no rate limit,** and count afresh at each call, so put one in front of the
  server. With 23,000 responses and 24 topics, 40 calls at once delayed others by a second.
- **A consultation's writes take turns,** and a submission reads the groups that it may join. On a
  small machine, one took 0.2 to 0.5 s beside a campaign of 20,000.
- **`?like=` reads the words of every paragraph** in the consultation. It took 0.1 to 0.4 s among
  20,000.
- **A new consultation's views can be slow beside larger ones,** until Postgres analyzes its tables.
  One took 11 s, and 0.2 s after `analyze` was run by hand.
- **Paging can miss an argument** whose count changes between pages.
- **To upgrade, stop the older copies first,** since a new one may bring the stored letters up to date
  as it starts.

## What's proved, checked and tested
`stet prove --thorough` checks the proofs, and `stet test --thorough --scripts` runs the tests.

A letter is stored in **parts**, each of which is its sender's own copy of one paragraph. A part is
**marked as public** if the public may be shown it once it's tagged.

**Proved**, for every input:
- **Cutting.** A letter's parts join up to exactly that letter. It's cut at the blank lines between its
  paragraphs, between the lines of a run that has a wide line, and nowhere else. Which lines are wide
  is only tested.
- **Publication.** Every part of a named response is marked as public, and no part of a confidential
  one is. An anonymous sender's part is marked as public exactly when neither their name nor a word of
  it is found there.
- **Finding a name.** A name, or a word of it, is found wherever it stands as words of its own, or
  some words in a row have just its letters. A word of four or more letters that isn't all ASCII is
  found inside a longer one too. A name that's only punctuation may be missed. Splitting names and
  text into words, counting letters, setting footnote numbers apart, and evening out case and accents
  are only tested.
- **Saving.** A submission that succeeds has handed the database all of its letter's parts, in order
  and with those marks.
- **Ownership.** The only response that a request can ask to replace or withdraw is its caller's, and
  so is the only account that it can ask to delete.
- **Withdrawing.** A withdrawal that succeeds has called the code for erasing that response, and has
  removed a respondent's account exactly if it then found no other response. Deleting an account calls
  that code for each response that was found. That the code erases anything is only tested.
- **Choosing a group.** If a letter is compared with responses that have just its paragraphs, the
  oldest of their groups is chosen. Otherwise, of the shared texts and responses that it's compared
  with, the one that's chosen is like it, and none that's like it shares more long text. None is chosen
  only if none is like it. The chosen one shares a long paragraph with the letter, or has just the same
  paragraphs. Any other group that's chosen to come along was found to be a lone response that no
  supervisor placed.

The proofs stop at the SQL. They can't see which rows a statement reads or changes. So nothing is
proved about what's kept, counted or shown, including a point's example.

**Checked by the database** at every commit:
- An account has at most one response in a consultation, and every response has an account.
- A response's parts join up to the text that was sent, and a paragraph can't go while anyone has it.
- No paragraph or group outlasts its last sender, and no respondent's account outlasts their last
  response.
- No point outlasts its last paragraph. Within a topic, a paragraph is in at most one point, and is
  tagged while it's there.
- Every part of a named response is marked as public, and none of a confidential one is. No public
  part of an anonymous one has the sender's name, spelled just as it was given and set off by spaces
  or line breaks. That last check skips a name that has no ASCII letter.

**Checked on every call:** a topic has no more respondents than the consultation has people, and an
argument has no more supporters than its topic has respondents.

**Only tested:**
- Which parts are the same paragraph, and bringing stored letters up to date after an upgrade.
- The rest of grouping: finding and measuring the groups, what counts as long or alike, putting a
  letter in the chosen group, and when a replacement keeps its group.
- That letters with just the same paragraphs are in one group until a supervisor regroups, after any
  generated submissions and withdrawals. Groups that an older build stored stay as they are.
- That each count is exact, that a withdrawal leaves other people's responses and tags alone, whose
  wording is shown, tags, regrouping and roles. A plain model predicts the paragraphs, responses,
  groups and topic views after each generated write, in two consultations. After each submission, it
  also checks that nobody else whom a supervisor placed has moved.
- That a person counts once in a point, that the public sees none that only confidential responses
  support, and which summaries are refused. The same model predicts these.
- Which example a point has, that it's a current copy of one of its paragraphs, and that any name is
  that copy's sender's. The same model predicts these, for staff and for the public.
- What `?like=` finds, against a plain count of words.
- That the views follow the marks, and hide names. Scenes are played twice, with different hidden
  names, confidential words, summaries or signatures, and every route has to give outsiders the same
  replies. That doesn't cover timing. Nor does it cover the two things that a hidden letter gives away,
  or the choice of an example, which are both among the warnings above.
- That a retry with its key changes nothing for a day. Another model predicts each reply, as earlier
  submissions are repeated after each generated write.
- That a withdrawal leaves no other trace. Every table is compared before a sign-up and after its
  withdrawal, except for one that holds the counters by which rules are checked.

Other tests race requests, look for deadlocks, and inject crashes and lost connections. test/load.py
runs two copies with 400 respondents and with 20,000 paragraphs, and test/largest.py with the largest
letters, names, keys and examples.
