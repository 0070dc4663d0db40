#!/usr/bin/env python3
# Sends the built server posts and edits whose figures are just over each limit, and then the largest that it
# allows. After a restart those have to come back byte for byte, and once they're removed, to leave the disk.
import contextlib
import os
import pathlib
import time

from built_server import ADMIN, PNG_START, Client, server

LABEL = {"name": "é" * 200, "caption": "é" * 500}
WORDS = {"title": "Plots", "text": "S0173a"}
DATA = "figures"

admin, visitor = Client(), Client()


def png(size=5_000_000):
    return PNG_START + os.urandom(size - len(PNG_START))


def post(labels, files, status=200):
    return admin.call(
        "posts/add_with_figures", status, files, expected="undated", inherited=[], post=WORDS, labels=labels
    )


def figures_in(topic):
    return admin.call("threads/get", id=topic)["posts"][0]["figures"]


def replace_figures(topic, labels, files, status=200):
    change = {"was": {**WORDS, "figures": figures_in(topic)}, "now": WORDS}
    return admin.call(
        "posts/revise_with_figures", status, files, id=topic, expected="undated", change=change, labels=labels
    )


def addresses(topic):
    return [f"/figures/{topic}/{figure['id']}" for figure in figures_in(topic)]


def is_picture(path):
    with contextlib.suppress(FileNotFoundError, IsADirectoryError), path.open("rb") as file:
        return file.read(len(PNG_START)) == PNG_START
    return False


# Files are freed in the background.
def expect_stored(count):
    for _ in range(300):
        stored = sum(is_picture(path) for path in pathlib.Path(DATA).rglob("*"))
        if stored == count:
            return
        time.sleep(0.1)
    raise AssertionError(f"{stored} files are stored, and not {count}")


MISFITS = [
    ([LABEL] * 5, [png(100)] * 5),
    ([LABEL] * 2, [png(100), png(5_000_001)]),
    ([LABEL] * 2, [png(100), b""]),
    ([{**LABEL, "caption": "   "}], [png(100)]),
    ([{**LABEL, "caption": "é" * 501}], [png(100)]),
    ([{**LABEL, "name": "é" * 201}], [png(100)]),
]

with server(DATA=DATA, ADMIN_EMAIL=ADMIN["email"], ADMIN_PASSWORD=ADMIN["password"]):
    admin.call("account/sign_in", **ADMIN)
    for labels, files in MISFITS:
        post(labels, files, 400)
    assert admin.call("topics/list", search={})["topics"] == []

    topic = post([LABEL] * 4, [png() for _ in range(4)])
    replaced = addresses(topic)
    for labels, files in MISFITS:
        replace_figures(topic, labels, files, 400)
    assert addresses(topic) == replaced

    largest = [png() for _ in range(4)]
    replace_figures(topic, [LABEL] * 4, largest)
    expect_stored(4)

with server(DATA=DATA):
    missing = visitor.get("/figures/made/up")
    assert missing[0] == 404 and all(visitor.get(address) == missing for address in addresses(topic))
    assert all(admin.get(address) == missing for address in replaced)

    admin.call("quakes/add", code="S0173a", details={"recorded_on": "2019-01-01", "summary": ""})
    admin.release(["S0173a"])
    assert [visitor.get(address) for address in addresses(topic)] == [(200, file) for file in largest]
    exhibits = visitor.call("gallery/get", code="S0173a", page=1)["exhibits"]
    assert [{key: exhibit["figure"][key] for key in LABEL} for exhibit in exhibits] == [LABEL] * 4

    [shown] = admin.call("threads/get", id=topic)["posts"]
    admin.call("posts/delete", seen={"id": topic, "digest": shown["digest"]})
    expect_stored(0)
