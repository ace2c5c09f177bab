#!/usr/bin/env python3
"""Asks the built server for a heading that's in every article of ten full issues."""
from server import Server

ISSUES = range(1, 11)

# The later an article is in its issue, the lower its first page. None of its 100 pages fold.
titles = [str(n).rjust(200, "\U0001f409") for n in range(200)]
pages = [range(first, first + 200, 2) for first in range(200, 0, -1)]

with Server() as server:
    server.log_in()
    server.call("PUT", "/alphabet", {"letters": list("abl")}, 204)
    server.call("PUT", "/mutations", {"mutations": [{"name": "soft", "from": "b", "to": "f"}]}, 204)
    bala = server.call("POST", "/headings", {"name": "Bala", "kind": "place"}, 201)["id"]
    for issue in ISSUES:
        server.call("PUT", f"/issues/{issue}", {"title": "Llawn"}, 201)
        for title, numbers in zip(titles, pages):
            draft = {"title": title, "pages": [{"number": n, "text": "Bala."} for n in numbers]}
            server.call("POST", f"/issues/{issue}/articles", draft, 201)
        server.call("POST", f"/issues/{issue}/release")

expected = [
    {
        "title": title,
        "pages": ", ".join(map(str, numbers)),
        "ranges": [{"first": n, "last": n} for n in numbers],
    }
    for title, numbers in zip(titles, pages)
][::-1]

# That was a kill.
with Server() as server:
    issues = server.call("GET", f"/index/{bala}")["issues"]
    assert [(it["issue"], it["pages"]) for it in issues] == [(n, "1–398") for n in ISSUES]
    assert all(it["articles"] == expected for it in issues)
