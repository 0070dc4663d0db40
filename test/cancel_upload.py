#!/usr/bin/env python3
# Presses "Cancel" in Chromium while an edit, and then a reply, send a figure of 4.9 MB at 100 KB a second.
# Its arguments are the seconds before that press, and the seconds to wait afterwards in case it's still saved.
import os
import pathlib
import sys
import time

import chromium
from built_server import ADMIN, PNG_START, PORT, Client, server

PRESS_AFTER, WATCH_FOR = map(int, sys.argv[1:] or [5, 2])
OLD, LARGE = PNG_START + b"old", PNG_START + os.urandom(4_900_000)
DATA = "canceled"

admin, visitor = Client(), Client()


def public_posts(topic):
    return visitor.call("threads/get", id=topic)["posts"]


def send_and_cancel(tab, text_label, button):
    tab.type(text_label, "new words")
    tab.choose_file("large.png")
    tab.type("Caption for large.png", "A plot")
    tab.limit_upload(100_000)
    tab.click(button)
    tab.click("Make it public")
    time.sleep(PRESS_AFTER)
    tab.click("Cancel")
    tab.wait_for_text("Canceled. Nothing was saved.")
    tab.limit_upload(-1)
    time.sleep(WATCH_FOR)
    assert tab.value("[...document.querySelectorAll('textarea')].map(it => it.value)") == ["new words", "A plot"]
    assert not any(path.is_file() and LARGE[:100] in path.read_bytes() for path in pathlib.Path(DATA).rglob("*"))


if not chromium.PATH:
    pathlib.Path(os.environ["SKIP_FILE"]).write_text("Chromium isn't installed")
    sys.exit()

pathlib.Path("large.png").write_bytes(LARGE)
with server(DATA=DATA, ADMIN_EMAIL=ADMIN["email"], ADMIN_PASSWORD=ADMIN["password"]), chromium.new_tab() as tab:
    admin.call("account/sign_in", **ADMIN)
    topic = admin.call(
        "posts/add_with_figures", files=[OLD], expected="at_once", inherited=[],
        post={"title": "Wind noise", "text": "top"}, labels=[{"name": "old.png", "caption": "A gust"}],
    )
    [top] = public_posts(topic)
    tab.visit(f"http://127.0.0.1:{PORT}/topics/{topic}", admin.cookie)

    tab.click("More for Admin's post")
    tab.click("Edit")
    tab.click("Remove old.png")
    send_and_cancel(tab, "Text", "Save")
    assert public_posts(topic) == [top] and not top["is_edited"]
    assert visitor.get(f"/figures/{topic}/{top['figures'][0]['id']}") == (200, OLD)
    tab.click("Cancel")

    tab.click("Reply to Admin")
    send_and_cancel(tab, "Your reply", "Post publicly")
    assert public_posts(topic) == [top]
    tab.click("Remove large.png")
    tab.click("Post publicly")
    tab.click("Make it public")
    tab.wait_for("document.querySelectorAll('.post').length == 2 && !document.querySelector('textarea')")
    assert [(post["text"], post["figures"]) for post in public_posts(topic)[1:]] == [("new words", [])]
