# Consultation responses and campaigns

An HTTP service on Postgres for public consultations. It groups form letters by their shared
paragraphs, and sets each sender's own additions apart. Analysts tag a paragraph once for everyone
who sent it, supervisors join and divide the groups, and each topic's view shows its arguments and
their supporters. A respondent can replace or withdraw their response at any time.

## Running it
It needs Postgres 14 or later. `stet build` writes tmp/main, and `stet release` writes a build for
production to out/.

    stet build
    export ADMIN_EMAIL=admin@example.com ADMIN_PASSWORD='a long password'
    kit/bin/with-database tmp/main

That serves http://127.0.0.1:8080 on a development database. To use your own, set `DATABASE_URL` and
run the program directly. `HOST` and `PORT` say where it listens, and `HOSTS` lists the names that it
answers to. Several copies can share a database. In another shell:

    api() { curl -s -X "$2" "127.0.0.1:8080$3" -H "Authorization: Bearer $1" ${4:+--json "$4"}; echo; }
    token() { curl -s "127.0.0.1:8080$1" --json "{\"email\":\"$2\",\"password\":\"a long password\"}" | sed 's/.*"token":"\([^"]*\)".*/\1/'; }
    admin=$(token /login admin@example.com)
    ann=$(token /accounts ann@example.com)
    bo=$(token /accounts bo@example.com)
    form='The library must stay open in the evenings, when people can use it.'

    api $admin POST /consultations '{"title":"Library hours"}'
    api $ann PUT /consultations/1/response '{"name":"Ann","publication":"named","text":"'"$form"'"}'
    api $bo PUT /consultations/1/response '{"name":"Bo","publication":"anonymous","text":"'"$form"'\n\nI study there."}'
    api $admin GET /consultations/1/groups/1/responses
    api $admin POST /consultations/1/topics '{"name":"Evenings"}'
    api $admin PUT /consultations/1/topics/1/arguments/1
    curl -s 127.0.0.1:8080/consultations/1/topics/1

The last call prints:

    {"id":1,"name":"Evenings","respondents":2,"arguments":{"items":[{"paragraph":1,"text":"The library must stay open in the evenings, when people can use it.","supporters":2,"named":{"items":["Ann"]}}]}}

## Routes
The roles are `respondent`, `analyst`, `supervisor` and `admin`, and each includes those before it. A
list is `{"items": […], "next": "…"}`, and takes `?limit=` and `?after=` with the last page's `next`.

| Route | Who | What |
|-|-|-|
| `POST /accounts`, `POST /login` | anyone | `{email, password}` gives `{id, token}` |
| `POST /logout` | respondent | Ends the session |
| `DELETE /account` | respondent | Withdraws all of their responses, and deletes the account |
| `PUT /accounts/:id/role` | admin | `{role}` |
| `GET /consultations` | anyone | Lists them |
| `POST /consultations` | supervisor | `{title}` |
| `GET /healthz` | anyone | Whether the server is ready |

These are under `/consultations/:id`:

| Route | Who | What |
|-|-|-|
| `PUT /response` | respondent | `{name, publication, text}` sends their response (201) or replaces it (200) |
| `GET /response`, `DELETE /response` | respondent | Reads it back, or withdraws it |
| `GET /groups` | analyst | The groups, largest first |
| `GET /groups/:id/text` | analyst | The group's shared text |
| `GET /groups/:id/responses` | analyst | Its responses, each with `shared` paragraph ids and `additions` |
| `GET /responses/:id` | analyst | The same for one response, with its exact `text` |
| `POST /groups/:id/join` | supervisor | `{"groups": [2, 3]}` moves those into this one |
| `POST /groups/:id/divide` | supervisor | `{"move": {"responses": [4, 5]}}` moves those to a new group, and `{"move": {"paragraph": 6}}` moves all who sent that |
| `GET /paragraphs` | analyst | The distinct paragraphs, most sent first. It takes `?untagged=true` |
| `POST /topics`, `DELETE /topics/:id` | analyst | Adds a topic with a `{name}`, or removes one and its tags |
| `PUT` or `DELETE /topics/:id/arguments/:paragraph` | analyst | Tags or untags a paragraph |
| `GET /topics` | anyone | The topics, and how many respondents each has |
| `GET /topics/:id` | anyone | A topic's arguments, most supported first, each with up to 20 names |
| `GET /topics/:id/arguments/:paragraph/supporters` | anyone | All of an argument's named supporters |

Everyone is counted, whatever their `publication`:

| `publication` | Their name is shown to | Their tagged paragraphs are shown to |
|-|-|-|
| `named` | everyone | everyone |
| `anonymous` | nobody | everyone, but only staff see one that has their name in it |
| `confidential` | nobody | staff |

A response can have 100,000 bytes and 1,000 paragraphs. NOTES.md says how letters are matched.

## What's proved, checked and tested
**Proved**, for every input:
- The parts that a letter is cut into join up to exactly that letter.
- Given how a letter compares with each group that was found, it joins one exactly when one is like
  it, and no group that's like it shares more. Short paragraphs in common aren't enough, unless the
  texts have just the same paragraphs. The only other groups that it brings along are those that were
  found to be a lone response that no supervisor placed. Finding and measuring the groups, and
  the threshold for being alike, are only tested.
- No part of a confidential response is marked as public, and every part of a named one is. That
  the views follow those marks is only tested.

**Checked by the database** at every commit: a person has one response in a consultation, its stored
parts join up to the text that was sent, and no paragraph or group outlasts its last sender.

**Only tested:** the counts in a topic, who is shown names and text, finding a name in a paragraph,
what a withdrawal erases, tags, regrouping and roles. The tests compare the server with a plain
model, race requests, and inject crashes and lost connections. test/load.py runs two copies with 400
respondents, and with the largest letters.

A consultation's writes take turns, and a submission reads the groups that it may join. On a small
machine, one took under 0.2 s beside a campaign of 20,000.
