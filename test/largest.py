#!/usr/bin/env python3
# Sends the built server the largest post that it allows, with a long chain of replies below it. After a
# restart, one unreleased quake in that post still has to hide them all, and releasing it has to open them.
# Then it sends the posts that name the most quakes in shorthand, and one quake the most times, and the
# one that has the most addresses.
import string

from built_server import ADMIN, Client, server

CODES = [f"S{sol:04}a" for sol in range(1428)]  # With spaces, these fill 10,000 characters.
REPLIES = 100

admin, visitor = Client(), Client()

with server():
    assert visitor.call("topics/list", search={})["topics"] == []

with server(ADMIN_EMAIL=ADMIN["email"], ADMIN_PASSWORD=ADMIN["password"]):
    admin.call("account/sign_in", **ADMIN)
    for code in CODES:
        admin.call("quakes/add", code=code, details={"recorded_on": "2019-01-01", "summary": ""})
    admin.release(CODES[:-1])

    largest = {"title": "é" * 150, "text": " ".join(CODES).ljust(10_000, ".")}
    admin.call("posts/add", 400, expected="undated", inherited=[], post={**largest, "text": largest["text"] + "."})
    topic = parent = admin.call("posts/add", expected="undated", inherited=[], post=largest)
    for _ in range(REPLIES):
        parent = admin.call(
            "posts/add", parent_id=parent, expected="undated", inherited=CODES, post={"text": "Yes"}
        )

with server():
    visitor.call("threads/get", 404, id=topic)
    holds = admin.call("holds/overview")["holds"]
    assert [(hold["code"], hold["posts"]) for hold in holds] == [(CODES[-1], REPLIES + 1)]

    admin.release(CODES[-1:])
    posts = visitor.call("threads/get", id=topic)["posts"]
    assert len(posts) == REPLIES + 1 and posts[0]["text"] == largest["text"]

    # A sol's 26 quakes take 56 characters with their space.
    sols, letters = range(10_000 // 56), string.ascii_lowercase
    densest = " ".join(f"S{sol:03}{'/'.join(letters)}" for sol in sols)
    for text, tags in [
        (densest, [f"S{sol:04}{letter}" for sol in sols for letter in letters]),
        ("S9999a" + ",a" * 4996 + "/b", ["S9999a", "S9999b"]),
    ]:
        assert 10_000 - 56 < len(text) <= 10_000
        assert admin.call("posts/forecast", tags=tags)["opening"] == "undated"
        topic = admin.call("posts/add", expected="undated", inherited=[], post={"title": "Swarm", "text": text})
        [saved] = admin.call("threads/get", id=topic)["posts"]
        assert saved["text"] == text and [tag["code"] for tag in saved["tags"]] == tags
        visitor.call("threads/get", 404, id=topic)

    # A topic's address takes 26 characters, and needs no space after it.
    longest = {"title": "é" * 150, "text": "é" * 10_000}
    cited = [admin.call("posts/add", expected="at_once", inherited=[], post=longest) for _ in range(10_000 // 26)]
    text = "".join(f"/topics/{id}" for id in cited)
    assert 10_000 - 26 < len(text) <= 10_000
    topic = admin.call("posts/add", expected="at_once", inherited=[], post={"title": "Index", "text": text})
    references = visitor.call("threads/get", id=topic)["references"]
    assert [(it["address"]["topic_id"], it["title"]) for it in references] == [(id, longest["title"]) for id in cited]
