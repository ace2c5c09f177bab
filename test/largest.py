#!/usr/bin/env python3
"""Fills the built server to its limits, and checks that it still releases, sorts and restarts."""
import itertools

from server import Server, batches

LETTERS = "a b c ch d dd e f ff g ng h i j l ll m n o p ph r rh s t th u w y".split()
MAX_LINES = 25_000
LONGEST_TITLE = "\U0001f409" * 200

# No two of these letters make a pair, so the names' order is simply that of their characters.
words = ["c" + "".join(rest) for rest in itertools.product("abeimosuwy", repeat=5)][:MAX_LINES]
short_names = words[:5_000]
long_names = [word + " y" + "a" * 92 for word in words[5_000:]]
names = short_names + long_names
alphabet = {"letters": LETTERS, "exceptions": [f"{word}n|g*" for word in words[:5_000]]}

with Server() as server:
    server.log_in()
    server.call("PUT", "/alphabet", alphabet, 204)
    server.call("PUT", "/mutations", {"mutations": [{"name": "soft", "from": "c", "to": "g"}]}, 204)
    for name in short_names:
        server.call("POST", "/headings", {"name": name, "kind": "place"}, 201)
    for name, *others in batches(long_names, 20):
        heading = {"name": name, "qualifier": name, "kind": "subject", "see_from": others}
        last_id = server.call("POST", "/headings", heading, 201)["id"]
    refusal = server.call("POST", "/headings", {"name": "Un arall", "kind": "place"}, 409)
    assert refusal["error"] == "too_many_headings"

    # The fullest issue has 200 articles, with the longest titles. Every word is a mutated heading.
    server.call("PUT", "/issues/1", {"title": "Llawn"}, 201)
    mutated = itertools.cycle("g" + name[1:] for name in short_names)
    for page in range(1, 201):
        server.write(1, page, " ".join(itertools.islice(mutated, 357)), title=LONGEST_TITLE)
    assert server.write(1, 1, "", 409)["error"] == "issue_full"
    drafts = server.call("GET", "/issues/1")["articles"]
    assert server.call("GET", "/issues/1/questions")["total"] == 0
    named = [{"id": draft["id"], "revision": draft["revision"]} for draft in drafts]
    server.call("POST", "/issues/1/release", {"drafts": named})

    # The other names come in the longest articles.
    for issue, articles in enumerate(batches(batches(long_names, 990), 5), start=2):
        server.call("PUT", f"/issues/{issue}", {"title": "Hir"}, 201)
        for article in articles:
            last = server.write(issue, 1, " ".join(article))["id"]
            proposed = server.call("GET", f"/articles/{last}/proposals")["proposals"]
            assert len(proposed) == len(article)
        server.call("POST", f"/issues/{issue}/release")
    assert [entry["name"] for entry in server.index()] == sorted(names)
    refusal = server.call("PUT", f"/headings/{last_id}", {"name": "Arall", "kind": "place"}, 409)
    assert refusal["names"] == [{"name": name, "issues": [issue]} for name in long_names[-20:]]

    # In this full issue every word is broken.
    server.call("PUT", "/issues/99", {"title": "Cul"}, 201)
    broken = itertools.cycle(f"g{name[1:3]}-\n{name[3:]}" for name in short_names)
    for page in range(1, 6):
        server.write(99, page, " ".join(itertools.islice(broken, 11_111)))
    server.call("POST", "/issues/99/release")

    # And here one word is broken over as much white space as an article can have.
    server.call("PUT", "/issues/100", {"title": "Gwag"}, 201)
    texts = [short_names[1][:3] + "-"] + ["\n \f" * 340] * 98 + [short_names[1][3:]]
    pages = [{"number": number, "text": text} for number, text in enumerate(texts, start=1)]
    spread = server.call("POST", "/issues/100/articles", {"title": "Bwlch", "pages": pages}, 201)
    [whole] = server.call("GET", f"/articles/{spread['id']}/proposals")["proposals"]
    assert whole["status"] == "proposed" and whole["pages"] == [1, 100]

    server.call("PUT", "/alphabet", {**alphabet, "letters": LETTERS[::-1]}, 204)
    server.call("POST", f"/articles/{last}/withdraw")
    remaining = sorted(set(names) - set(article), reverse=True)

# That was a kill. A reader finds everything as it was.
with Server() as server:
    assert [entry["name"] for entry in server.index()] == remaining
    [found] = server.call("GET", "/index?q=g" + short_names[0][1:])["entries"]
    assert found["issues"][0]["pages"].startswith("1, 15, 29")
    assert found["issues"][1]["pages"] == "1–5"
    assert server.call("GET", "/index?q=c%C3%A3" + short_names[0][2:])["entries"] == [found]
    shown = server.call("GET", f"/index/{found['id']}")["issues"][0]["articles"]
    assert [article["title"] for article in shown] == [LONGEST_TITLE] * 15
    assert ", ".join(article["pages"] for article in shown) == found["issues"][0]["pages"]
