#!/usr/bin/env python3
"""Makes as many standing choices as there can be, and the longest, in the built server."""
import itertools

from server import Server, batches

MAX_STANDING = 25_000

# Each wording is one name in other capitals, so both its headings are in every standing choice.
name = "abcdefghijklmno"
*wordings, extra = map("".join, itertools.product(*zip(name, name.upper())))
wordings = wordings[:MAX_STANDING]


def rename(server, heading, name):
    server.call("PUT", f"/headings/{heading}", {"name": name, "kind": "place", "drop_names": True})


with Server() as server:
    server.log_in()
    server.call("PUT", "/alphabet", {"letters": list(name)}, 204)
    server.call("PUT", "/mutations", {"mutations": [{"name": "soft", "from": "c", "to": "g"}]}, 204)
    for issue in [1, 2, 3, 4]:
        server.call("PUT", f"/issues/{issue}", {"title": "Dewis"}, 201)
    chosen, other = (
        server.call("POST", "/headings", {"name": name, "kind": kind}, 201)["id"]
        for kind in ["place", "subject"]
    )
    for page, batch in enumerate(batches(wordings, 1_000), start=1):
        server.write(1, page, " ".join(batch))
    assert server.call("GET", "/issues/1/questions?limit=100")["total"] == MAX_STANDING

    for batch in batches(wordings, 10):
        asked = server.write(2, 1, " ".join(batch))["id"]
        for question in server.list("/issues/2/questions", "questions"):
            server.choose_for_good(question, [chosen])
        server.call("DELETE", f"/articles/{asked}", status=204)
    server.write(2, 1, extra)
    [question] = server.list("/issues/2/questions", "questions")
    assert server.choose_for_good(question, [chosen], 409)["error"] == "too_many_standing_choices"
    assert server.list("/issues/2/questions", "questions") == [question]

# That was a kill.
with Server() as server:
    server.log_in()
    assert [choice["words"] for choice in server.list("/standing-choices", "choices")] == wordings
    assert server.call("GET", "/issues/1/questions")["total"] == 0
    server.call("POST", "/issues/1/release")
    [entry] = server.index()
    shown = server.call("GET", f"/index/{chosen}")
    articles = shown["issues"][0].pop("articles")
    assert [article["pages"] for article in articles] == [str(page) for page in range(1, 26)]
    assert shown == entry and entry["issues"][0]["pages"] == "1–25"

    # The heading that each of them turned down gains a first word, and loses its rival.
    rename(server, chosen, "arall")
    rename(server, other, f"y {name}")
    for page, batch in enumerate(batches(wordings + [extra], 1_000), start=1):
        server.write(3, page, " ".join(f"y {wording}" for wording in batch))
    assert server.call("GET", "/issues/3/questions")["total"] == MAX_STANDING
    assert server.call("POST", "/issues/3/release", status=409)["error"] == "open_questions"
    for heading in [other, chosen]:
        server.call("DELETE", f"/headings/{heading}", status=204)
    assert server.list("/standing-choices", "choices") == []

    # These names overlap from the beginning of an article to its end, which makes it one wording.
    chosen, other = (
        server.call("POST", "/headings", {"name": f"{name} {name}", "kind": kind}, 201)["id"]
        for kind in ["place", "subject"]
    )
    texts = [first + f" {name}" * 6_249 for first in wordings[:150]]
    for text in texts:
        asked = server.write(2, 1, text)["id"]
        [question] = server.list("/issues/2/questions", "questions")
        server.choose_for_good(question, [chosen], 409 if text == texts[-1] else 200)
        server.call("DELETE", f"/articles/{asked}", status=204)
    for text in texts[-5:-1]:
        server.write(2, 1, text)
    assert server.call("GET", "/issues/2/questions")["total"] == 0
    server.call("POST", "/issues/2/release")

    asked = server.write(4, 1, texts[-1])["id"]
    [question] = server.list("/issues/4/questions", "questions")
    server.call("PUT", f"/articles/{asked}/proposals/{question['id']}", {"headings": [chosen]})

    # Each word is then a proposal by itself, for the heading that was turned down or for a new one.
    rename(server, chosen, "arall")
    rename(server, other, name)
    assert server.call("GET", "/issues/2/questions")["total"] == 4 * 6_250
    server.call("DELETE", f"/headings/{other}", status=204)
    assert [choice["words"] for choice in server.list("/standing-choices", "choices")] == texts[:-1]
    server.call("POST", "/headings", {"name": name, "kind": "place"}, 201)
    assert server.call("GET", "/issues/2/questions")["total"] == 0
    assert server.call("GET", "/issues/4/questions")["total"] == 6_250
