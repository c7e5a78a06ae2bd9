#!/usr/bin/env python3
"""Tries a real-sized campaign, and 20,000 rewordings."""
from harness import add_topic, at_once, call, open_consultation, report, run, submit, tag_most_sent

PEOPLE = 400


def campaigns(admin, tokens):
    """Hundreds of people send one of two form letters at once, and some replace or withdraw."""
    base = open_consultation(admin)

    def letter(person):
        form = [f"Point {n} of campaign {person % 2} is that the library must stay open. " * 5 for n in range(5)]
        return "\n\n".join(["Dear Minister,", *form, f"I am person {person}, and I go there every week."])

    ids = at_once(lambda p: submit(base, tokens[p], p, letter(p)), range(PEOPLE))
    assert [group["responses"] for group in call("GET", f"{base}/groups", admin)["items"]] == [PEOPLE // 2] * 2
    topic = tag_most_sent(base, admin, 11)
    assert call("GET", topic)["respondents"] == PEOPLE

    def change(person):
        if person % 4 == 0:
            call("DELETE", f"{base}/response", tokens[person], status=204)
        else:
            submit(base, tokens[person], person, letter(person) + "\n\nP.S.", status=200)

    first, second = (group["id"] for group in call("GET", f"{base}/groups", admin)["items"])
    call("POST", f"{base}/groups/{first}/join", admin, {"groups": [second]})
    at_once(change, range(PEOPLE))
    staying = [person for person in range(PEOPLE) if person % 4]
    view = call("GET", topic)
    assert view["respondents"] == view["arguments"]["items"][0]["supporters"] == len(staying)
    names = call("GET", f"{topic}/arguments/{view['arguments']['items'][0]['paragraph']}/supporters")
    assert sorted(names["items"]) == sorted(f"Person {p}" for p in staying if p % 2 == 0)
    for person in staying:
        assert call("GET", f"{base}/responses/{ids[person]}", admin)["text"] == letter(person) + "\n\nP.S."
    report("Campaigns")


def rewordings(admin, tokens):
    """Of 20,000 paragraphs, half reword one. They're found, and gathered 1,000 at a time."""
    base = open_consultation(admin)
    forms = ["The nearest unit is {} miles from here.", "The closest ward is {} miles from here."]

    def letter(person):
        return "\n\n".join(forms[n % 2].format(person * 1000 + n) for n in range(1000))

    sent = []
    for person in range(20):
        response = call("GET", f"{base}/responses/{submit(base, tokens[person], person, letter(person))}", admin)
        sent += [each["paragraph"] for each in response["additions"]]
    alike = sent[::2]

    def listed(query):
        return [each["id"] for each in call("GET", f"{base}/paragraphs?{query}", admin)["items"]]

    newest = sorted(alike, reverse=True)[:50]
    assert listed(f"like={alike[0]}") == newest
    topic = add_topic(base, admin)
    point = call("POST", f"{topic}/points", admin, {"summary": "𐐀" * 500, "paragraphs": alike[:1000]}, 201)["id"]
    for at in range(1000, len(alike), 1000):
        call("POST", f"{topic}/points/{point}/paragraphs", admin, {"paragraphs": alike[at:at + 1000]}, 204)
    call("PUT", f"{topic}/points/{point}", admin, {"summary": "é" * 500}, 204)
    assert listed(f"like={alike[0]}&point={point}") == newest
    assert listed(f"like={alike[0]}&untagged=true") == []
    call("DELETE", f"{base}/response", tokens[0], status=204)
    [argument] = call("GET", topic)["arguments"]["items"]
    assert argument["supporters"] == 19
    assert argument["example"] == {"paragraph": sent[1000], "text": forms[0].format(1000)}
    assert call("GET", f"{topic}/points/{point}/supporters")["items"] == [f"Person {p}" for p in range(2, 20, 2)]

    most_words = " ".join(f"{n:04x}" for n in range(20_000))
    submit(base, tokens[1], 1, most_words, status=200)
    submit(base, tokens[2], 2, most_words[:75_000], status=200)
    shorter, longer = listed("")[:2]
    assert listed(f"like={longer}") == [shorter]
    call("DELETE", f"{topic}/points/{point}", admin, status=204)
    assert call("GET", topic)["respondents"] == 0
    report("Rewordings")


run((campaigns, PEOPLE), (rewordings, 20))
