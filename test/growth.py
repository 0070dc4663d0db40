#!/usr/bin/env python3
# A forum that's eight times the size should take about eight times as long to read. This allows twenty,
# where work that grows with the square of the size would take sixty-four.
import time

from built_server import ADMIN, Client, server


def seconds(read):
    def once():
        start = time.perf_counter()
        read()
        return time.perf_counter() - start

    return min(once() for _ in range(3))


admin, visitor = Client(), Client()

with server(ADMIN_EMAIL=ADMIN["email"], ADMIN_PASSWORD=ADMIN["password"]):
    admin.call("account/sign_in", **ADMIN)
    last = admin.call("posts/add", expected="undated", inherited=[], post={"title": "S0001a", "text": "Yes"})
    times = []
    for more in [400, 2800]:
        for _ in range(more):
            last = admin.call("posts/add", parent_id=last, expected="undated", inherited=[], post={"text": "Yes"})
        times.append(seconds(lambda: visitor.call("topics/list", search={})))

    assert times[1] < 20 * times[0] + 0.1, times
