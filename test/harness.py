"""Runs two copies of the built server on one database, for the scripts in this folder."""
import http.client
import json
import os
import subprocess
import time
from concurrent.futures import ThreadPoolExecutor
from itertools import count

PORTS = [int(os.environ["PORT"]), int(os.environ["PORT"]) + 1]
PASSWORD = "a long password"
calls = count()
slowest = {}


def start(port):
    settings = {"PORT": str(port), "ADMIN_EMAIL": "admin@example.com", "ADMIN_PASSWORD": PASSWORD}
    server = subprocess.Popen(
        [os.environ["PROGRAM"]], env=os.environ | settings, stdout=subprocess.PIPE,
        stderr=open(f"server-{port}.log", "w"))
    assert server.stdout.readline().startswith(b"ready")
    return server


def call(method, path, token=None, body=None, status=200, key=None):
    headers = {"content-type": "application/json"}
    if token:
        headers["authorization"] = f"Bearer {token}"
    if key:
        headers["idempotency-key"] = key
    connection = http.client.HTTPConnection("127.0.0.1", PORTS[next(calls) % 2], timeout=60)
    began = time.monotonic()
    connection.request(method, path, None if body is None else json.dumps(body), headers)
    reply = connection.getresponse()
    text = reply.read()
    connection.close()
    route = method + " " + "/".join(":id" if word.isdigit() else word for word in path.split("/"))
    slowest[route] = max(slowest.get(route, 0), time.monotonic() - began)
    assert reply.status == status, (method, path, reply.status, text[:300])
    return json.loads(text) if text else None


def at_once(function, items, workers=8):
    with ThreadPoolExecutor(workers) as pool:
        return list(pool.map(function, items))


def report(title):
    print(f"{title}, slowest call to each route:")
    for route, seconds in slowest.items():
        print(f"  {seconds * 1000:6.0f} ms  {route}")
    slowest.clear()


def sign_up(person):
    login = {"email": f"person{person}@example.com", "password": PASSWORD}
    return call("POST", "/accounts", body=login, status=201)["token"]


def submit(base, token, person, text, status=201):
    body = {"name": f"Person {person}", "publication": ["named", "anonymous"][person % 2], "text": text}
    return call("PUT", f"{base}/response", token, body, status)["id"]


def open_consultation(admin):
    return "/consultations/%d" % call("POST", "/consultations", admin, {"title": "Libraries"}, 201)["id"]


def add_topic(base, admin):
    return f"{base}/topics/%d" % call("POST", f"{base}/topics", admin, {"name": "Hours"}, 201)["id"]


def tag_most_sent(base, admin, how_many):
    topic = add_topic(base, admin)
    for paragraph in call("GET", f"{base}/paragraphs", admin)["items"][:how_many]:
        call("PUT", f"{topic}/arguments/{paragraph['id']}", admin, status=204)
    return topic


def run(*scenes):
    """Each scene is a function, and how many new people it needs."""
    servers, people = [], count()
    try:
        for port in PORTS:
            servers.append(start(port))
        admin = call("POST", "/login", body={"email": "admin@example.com", "password": PASSWORD})["token"]
        for scene, how_many in scenes:
            scene(admin, at_once(sign_up, [next(people) for _ in range(how_many)], workers=4))
    finally:
        for server in servers:
            server.terminate()
            server.wait()
