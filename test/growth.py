#!/usr/bin/env python3
# A forum that's eight times the size should take about eight times as long to read, whichever way it has
# grown. This allows twenty, where work that grows with the square of the size would take sixty-four.
import string
import time

from built_server import ADMIN, PNG_START, Client, server

CODES = [f"S{sol:04}{letter}" for sol in range(10_000) for letter in string.ascii_lowercase]


def post(author, parent_id, picked=[], text="Yes"):
    words = {"title": None if parent_id else "Title", "text": text, "picked": picked}
    return author.call("posts/add", parent_id=parent_id, expected="undated", inherited=[], post=words)


# Each of these grows a held topic, or the forum round it. It returns the topic's last post, and some quakes.


def long_chain(author, topic, scale):
    last = topic
    for _ in range(400 * scale):
        last = post(author, last)
    return last, CODES[:1]


def many_replies(author, topic, scale):
    return [post(author, topic) for _ in range(400 * scale)][-1], CODES[:1]


def many_quakes(author, topic, scale):
    for at in range(0, 4000 * scale, 10):
        post(author, None, CODES[at : at + 10])
    return topic, CODES[: 4000 * scale]


def many_tags(author, topic, scale):
    tags = CODES[: 4000 * scale]
    return post(author, post(author, topic, tags), tags), tags


def many_figures(author, topic, scale):
    last = topic
    for _ in range(50 * scale):
        last = author.call(
            "posts/add_with_figures",
            parent_id=last,
            expected="undated",
            inherited=[],
            post={"text": "Yes"},
            labels=[{"name": "plot.png", "caption": CODES[0]}] * 4,
            files=[PNG_START] * 4,
        )
    return last, CODES[:1]


def many_references(author, topic, scale):
    last = topic
    for _ in range(400 * scale):
        last = post(author, last, text=f"Yes, see /topics/{topic}#post-{last}")
    return last, CODES[:1]


def seconds(client, name, arguments):
    def once():
        start = time.perf_counter()
        client.call(name, **arguments)
        return time.perf_counter() - start

    return min(once() for _ in range(3))


def time_reads(grow, scale):
    admin, visitor = Client(), Client()
    with server(DATA=f"{grow.__name__}-{scale}", ADMIN_EMAIL=ADMIN["email"], ADMIN_PASSWORD=ADMIN["password"]):
        admin.call("account/sign_in", **ADMIN)
        topic = post(admin, None, CODES[:1])
        last, quakes = grow(admin, topic, scale)
        reads = {
            "a visitor's front page": (visitor, "topics/list", {"search": {}}),
            "a search": (admin, "topics/list", {"search": {"words": "yes"}}),
            "the topic": (admin, "threads/get", {"id": topic}),
            "a quake's figures": (admin, "gallery/get", {"code": CODES[0], "page": 1}),
            "a forecast": (admin, "posts/forecast", {"parent_id": last, "tags": quakes}),
            "a date's effect": (admin, "releases/plan", {"chosen": quakes}),
            "the manager's table": (admin, "holds/overview", {}),
        }
        times = {label: seconds(*read) for label, read in reads.items()}

        admin.call("quakes/add", code=CODES[0], details={"recorded_on": "2019-01-01", "summary": ""})
        admin.release(CODES[:1])
        times["a visitor's search, once it's open"] = seconds(visitor, *reads["a search"][1:])
        times["the topic, once it's open"] = seconds(visitor, *reads["the topic"][1:])
        times["a quake's figures, once they're open"] = seconds(visitor, *reads["a quake's figures"][1:])
        return times


too_slow = []
for grow in [long_chain, many_replies, many_quakes, many_tags, many_figures, many_references]:
    small, large = time_reads(grow, 1), time_reads(grow, 8)
    for label in small:
        if large[label] > 20 * small[label] + 0.1:
            too_slow.append(f"{grow.__name__}, {label}: {small[label]:.3f} s became {large[label]:.3f} s")

assert not too_slow, "\n".join(too_slow)
