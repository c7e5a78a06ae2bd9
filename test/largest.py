#!/usr/bin/env python3
"""Tries the largest letters, names, keys and examples that the limits allow."""
from harness import add_topic, at_once, call, open_consultation, report, run, submit, tag_most_sent

MOST_PARAGRAPHS = ("a " * 49 + "\n\n") * 1000


def largest_campaign(admin, tokens):
    """A full page of letters, each of 100,000 bytes and 1,000 paragraphs, half of them shared. They're
    read, regrouped and tagged, another letter follows one of them, and then all are withdrawn."""
    base = open_consultation(admin)

    def letter(person):
        lines = [f"{person if n % 2 else 0:03} {n:03} " + "é" * 45 + "\n\n" for n in range(1000)]
        return "".join(lines)

    assert len(letter(1).encode()) == 100_000
    ids = at_once(lambda p: submit(base, tokens[p], p, letter(p + 1)), range(50), workers=2)
    submit(base, tokens[0], 0, letter(99), status=200)
    submit(base, tokens[50], 50, MOST_PARAGRAPHS)
    group = call("GET", f"{base}/groups", admin)["items"][0]
    assert group["responses"] == 50
    path = f"{base}/groups/{group['id']}"
    assert len(call("GET", f"{path}/text", admin)["items"]) == 50
    assert all(len(each["additions"]) == 500 for each in call("GET", f"{path}/responses", admin)["items"])
    apart = call("POST", f"{path}/divide", admin, {"move": {"responses": ids[:25]}}, 201)
    call("POST", f"{path}/join", admin, {"groups": [apart["id"]]})
    assert call("GET", f"{base}/responses/{ids[7]}", admin)["text"] == letter(8)
    assert call("GET", tag_most_sent(base, admin, 50))["respondents"] == 50

    # This has 1,000 lines and no blank one, and is only like what one placed response added.
    added = letter(8).split("\n\n")[1::2]
    pasted = "\n".join(added + [f"{n:03} " + "ü" * 48 for n in range(499)] + ["x" * 101])
    assert len(pasted.encode()) == 100_000
    follower = call("GET", f"{base}/responses/{submit(base, tokens[50], 50, pasted, status=200)}", admin)
    assert (follower["group"], len(follower["shared"]), follower["text"]) == (group["id"], 500, pasted)
    for token in tokens:
        call("DELETE", f"{base}/response", token, status=204)
    report("Largest campaign")


def largest_paragraphs(admin, tokens):
    """Letters that are one paragraph of 100,000 bytes, and one whose lines are too many paragraphs."""
    base = open_consultation(admin)
    submit(base, tokens[0], 0, "\x01" * 100_000)  # JSON spells each of these with six bytes.
    submit(base, tokens[1], 1, "é" * 50_000)
    submit(base, tokens[0], 0, "a\n" * 50_000, status=200)
    too_many = {"name": "Bo", "publication": "named", "text": "a\n" * 49_949 + "x" * 102}
    call("PUT", f"{base}/response", tokens[0], too_many, status=400)
    for token in tokens:
        call("DELETE", f"{base}/response", token, status=204)
    report("Largest paragraphs")


def longest_names(admin, tokens):
    """The largest anonymous letters, searched for the names that have the most words and stems. The
    last two are also retried, with keys of 30,000 bytes."""
    base, [token] = open_consultation(admin), tokens
    submit(base, token, 0, "Yes.")
    most_words = " ".join(first + second for first in "abc" for second in "defghijklmnopqrstuvwxyz")[:200]
    for text in ["a " * 50_000, MOST_PARAGRAPHS]:
        call("PUT", f"{base}/response", token, {"name": most_words, "publication": "anonymous", "text": text})
    most_stems = " ".join("áa" + first + second for first in "bc" for second in "defghijklmnopqrstuvw")
    for n, text in enumerate(["¹" * 50_000, MOST_PARAGRAPHS]):
        body = {"name": most_stems, "publication": "anonymous", "text": text}
        for status in [200, 409]:
            call("PUT", f"{base}/response", token, body, status, key=str(n) * 30_000)
    report("Longest names")


def largest_examples(admin, tokens):
    """A full page of points, each with an example of 100,000 bytes."""
    base = open_consultation(admin)
    topic = add_topic(base, admin)
    expected = []
    for person in range(50):
        text = f"{person:03}" + "\x01" * 99_997
        response = call("GET", f"{base}/responses/{submit(base, tokens[person], person, text)}", admin)
        paragraph = response["additions"][0]["paragraph"]
        call("POST", f"{topic}/points", admin, {"summary": f"Point {person}", "paragraphs": [paragraph]}, 201)
        name = {} if person % 2 else {"name": f"Person {person}"}
        expected.append({"paragraph": paragraph, "text": text} | name)
    assert [each["example"] for each in call("GET", topic)["arguments"]["items"]] == expected[::-1]
    report("Largest examples")


run((largest_campaign, 51), (largest_paragraphs, 2), (longest_names, 1), (largest_examples, 50))
