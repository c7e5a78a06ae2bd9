#!/usr/bin/env python3
"""Runs two copies of the built server on one database, with a real-sized campaign, with 20,000
rewordings, and with the largest letters that the limits allow."""
import http.client
import json
import os
import subprocess
import time
from concurrent.futures import ThreadPoolExecutor
from itertools import count

PORTS = [int(os.environ["PORT"]), int(os.environ["PORT"]) + 1]
PASSWORD = "a long password"
PEOPLE = 400
calls = count()
slowest = {}


def start(port):
    settings = {"PORT": str(port), "ADMIN_EMAIL": "admin@example.com", "ADMIN_PASSWORD": PASSWORD}
    server = subprocess.Popen(
        [os.environ["PROGRAM"]], env=os.environ | settings, stdout=subprocess.PIPE,
        stderr=open(f"server-{port}.log", "w"))
    assert server.stdout.readline().startswith(b"ready")
    return server


def call(method, path, token=None, body=None, status=200):
    headers = {"content-type": "application/json"}
    if token:
        headers["authorization"] = f"Bearer {token}"
    connection = http.client.HTTPConnection("127.0.0.1", PORTS[next(calls) % 2], timeout=60)
    began = time.monotonic()
    connection.request(method, path, None if body is None else json.dumps(body), headers)
    reply = connection.getresponse()
    text = reply.read()
    connection.close()
    route = method + " " + "/".join(":id" if word.isdigit() else word for word in path.split("/"))
    slowest[route] = max(slowest.get(route, 0), time.monotonic() - began)
    assert reply.status == status, (method, path, reply.status, text[:300])
    return json.loads(text) if text else None


def at_once(function, items, workers=8):
    with ThreadPoolExecutor(workers) as pool:
        return list(pool.map(function, items))


def report(title):
    print(f"{title}, slowest call to each route:")
    for route, seconds in slowest.items():
        print(f"  {seconds * 1000:6.0f} ms  {route}")
    slowest.clear()


def sign_up(person):
    login = {"email": f"person{person}@example.com", "password": PASSWORD}
    return call("POST", "/accounts", body=login, status=201)["token"]


def submit(base, token, person, text, status=201):
    body = {"name": f"Person {person}", "publication": ["named", "anonymous"][person % 2], "text": text}
    return call("PUT", f"{base}/response", token, body, status)["id"]


def open_consultation(admin):
    return "/consultations/%d" % call("POST", "/consultations", admin, {"title": "Libraries"}, 201)["id"]


def tag_most_sent(base, admin, how_many):
    topic = f"{base}/topics/%d" % call("POST", f"{base}/topics", admin, {"name": "Hours"}, 201)["id"]
    for paragraph in call("GET", f"{base}/paragraphs", admin)["items"][:how_many]:
        call("PUT", f"{topic}/arguments/{paragraph['id']}", admin, status=204)
    return topic


def largest_letters(admin, tokens):
    """A full page of letters, each of 100,000 bytes and 1,000 paragraphs, half of them shared."""
    base = open_consultation(admin)

    def letter(person):
        lines = [f"{person if n % 2 else 0:03} {n:03} " + "é" * 45 + "\n\n" for n in range(1000)]
        return "".join(lines)

    assert len(letter(1).encode()) == 100_000
    ids = at_once(lambda p: submit(base, tokens[p], p, letter(p + 1)), range(50), workers=2)
    submit(base, tokens[0], 0, letter(99), status=200)
    submit(base, tokens[50], 50, "\x01" * 100_000)  # JSON spells each of these with six bytes.
    submit(base, tokens[51], 51, "é" * 50_000)
    most_words = " ".join(first + second for first in "abc" for second in "defghijklmnopqrstuvwxyz")[:200]
    for text in ["a " * 50_000, ("a " * 49 + "\n\n") * 1000]:
        call("PUT", f"{base}/response", tokens[51], {"name": most_words, "publication": "anonymous", "text": text})
    group = call("GET", f"{base}/groups", admin)["items"][0]
    assert group["responses"] == 50
    path = f"{base}/groups/{group['id']}"
    assert len(call("GET", f"{path}/text", admin)["items"]) == 50
    assert all(len(each["additions"]) == 500 for each in call("GET", f"{path}/responses", admin)["items"])
    apart = call("POST", f"{path}/divide", admin, {"move": {"responses": ids[:25]}}, 201)
    call("POST", f"{path}/join", admin, {"groups": [apart["id"]]})
    assert call("GET", f"{base}/responses/{ids[7]}", admin)["text"] == letter(8)
    assert call("GET", tag_most_sent(base, admin, 50))["respondents"] == 50

    # This has 1,000 lines and no blank one, and is only like what one placed response added.
    added = letter(8).split("\n\n")[1::2]
    pasted = "\n".join(added + [f"{n:03} " + "ü" * 48 for n in range(499)] + ["x" * 101])
    assert len(pasted.encode()) == 100_000
    follower = call("GET", f"{base}/responses/{submit(base, tokens[51], 51, pasted, status=200)}", admin)
    assert (follower["group"], len(follower["shared"]), follower["text"]) == (group["id"], 500, pasted)
    submit(base, tokens[50], 50, "a\n" * 50_000, status=200)
    too_many = {"name": "Bo", "publication": "named", "text": "a\n" * 49_949 + "x" * 102}
    call("PUT", f"{base}/response", tokens[50], too_many, status=400)
    for token in tokens[:52]:
        call("DELETE", f"{base}/response", token, status=204)
    report("Largest letters")


def campaigns(admin, tokens):
    """Hundreds of people send one of two form letters at once, and some replace or withdraw."""
    base = open_consultation(admin)

    def letter(person):
        form = [f"Point {n} of campaign {person % 2} is that the library must stay open. " * 5 for n in range(5)]
        return "\n\n".join(["Dear Minister,", *form, f"I am person {person}, and I go there every week."])

    ids = at_once(lambda p: submit(base, tokens[p], p, letter(p)), range(PEOPLE))
    assert [group["responses"] for group in call("GET", f"{base}/groups", admin)["items"]] == [PEOPLE // 2] * 2
    topic = tag_most_sent(base, admin, 11)
    assert call("GET", topic)["respondents"] == PEOPLE

    def change(person):
        if person % 4 == 0:
            call("DELETE", f"{base}/response", tokens[person], status=204)
        else:
            submit(base, tokens[person], person, letter(person) + "\n\nP.S.", status=200)

    first, second = (group["id"] for group in call("GET", f"{base}/groups", admin)["items"])
    call("POST", f"{base}/groups/{first}/join", admin, {"groups": [second]})
    at_once(change, range(PEOPLE))
    staying = [person for person in range(PEOPLE) if person % 4]
    view = call("GET", topic)
    assert view["respondents"] == view["arguments"]["items"][0]["supporters"] == len(staying)
    names = call("GET", f"{topic}/arguments/{view['arguments']['items'][0]['paragraph']}/supporters")
    assert sorted(names["items"]) == sorted(f"Person {p}" for p in staying if p % 2 == 0)
    for person in staying:
        assert call("GET", f"{base}/responses/{ids[person]}", admin)["text"] == letter(person) + "\n\nP.S."
    report("Campaigns")


def rewordings(admin, tokens):
    """Of 20,000 paragraphs, half reword one. They're found, and gathered 1,000 at a time."""
    base = open_consultation(admin)
    forms = ["The nearest unit is {} miles from here.", "The closest ward is {} miles from here."]

    def letter(person):
        return "\n\n".join(forms[n % 2].format(person * 1000 + n) for n in range(1000))

    sent = []
    for person in range(20):
        response = call("GET", f"{base}/responses/{submit(base, tokens[person], person, letter(person))}", admin)
        sent += [each["paragraph"] for each in response["additions"]]
    alike = sent[::2]

    def listed(query):
        return [each["id"] for each in call("GET", f"{base}/paragraphs?{query}", admin)["items"]]

    newest = sorted(alike, reverse=True)[:50]
    assert listed(f"like={alike[0]}") == newest
    topic = tag_most_sent(base, admin, 0)
    point = call("POST", f"{topic}/points", admin, {"summary": "𐐀" * 500, "paragraphs": alike[:1000]}, 201)["id"]
    for at in range(1000, len(alike), 1000):
        call("POST", f"{topic}/points/{point}/paragraphs", admin, {"paragraphs": alike[at:at + 1000]}, 204)
    call("PUT", f"{topic}/points/{point}", admin, {"summary": "é" * 500}, 204)
    assert listed(f"like={alike[0]}&point={point}") == newest
    assert listed(f"like={alike[0]}&untagged=true") == []
    call("DELETE", f"{base}/response", tokens[0], status=204)
    [argument] = call("GET", topic)["arguments"]["items"]
    assert argument["supporters"] == 19
    assert argument["example"] == {"paragraph": sent[1000], "text": forms[0].format(1000)}
    assert call("GET", f"{topic}/points/{point}/supporters")["items"] == [f"Person {p}" for p in range(2, 20, 2)]

    most_words = " ".join(f"{n:04x}" for n in range(20_000))
    submit(base, tokens[1], 1, most_words, status=200)
    submit(base, tokens[2], 2, most_words[:75_000], status=200)
    shorter, longer = listed("")[:2]
    assert listed(f"like={longer}") == [shorter]
    call("DELETE", f"{topic}/points/{point}", admin, status=204)
    assert call("GET", topic)["respondents"] == 0
    report("Rewordings")


def largest_examples(admin, tokens):
    """A full page of points, each with an example of 100,000 bytes."""
    base = open_consultation(admin)
    topic = tag_most_sent(base, admin, 0)
    expected = []
    for person in range(50):
        text = f"{person:03}" + "\x01" * 99_997
        response = call("GET", f"{base}/responses/{submit(base, tokens[person], person, text)}", admin)
        paragraph = response["additions"][0]["paragraph"]
        call("POST", f"{topic}/points", admin, {"summary": f"Point {person}", "paragraphs": [paragraph]}, 201)
        name = {} if person % 2 else {"name": f"Person {person}"}
        expected.append({"paragraph": paragraph, "text": text} | name)
    assert [each["example"] for each in call("GET", topic)["arguments"]["items"]] == expected[::-1]
    report("Largest examples")


servers = []
try:
    for port in PORTS:
        servers.append(start(port))
    admin = call("POST", "/login", body={"email": "admin@example.com", "password": PASSWORD})["token"]
    tokens = at_once(sign_up, range(PEOPLE), workers=4)
    campaigns(admin, tokens)
    largest_letters(admin, at_once(sign_up, range(PEOPLE, PEOPLE + 52), workers=4))
    rewordings(admin, at_once(sign_up, range(PEOPLE + 52, PEOPLE + 72), workers=4))
    largest_examples(admin, at_once(sign_up, range(PEOPLE + 72, PEOPLE + 122), workers=4))
finally:
    for server in servers:
        server.terminate()
        server.wait()
