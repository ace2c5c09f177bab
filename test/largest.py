#!/usr/bin/env python3
"""Fills the built server to its limits, and checks that it still releases, sorts and restarts.

The trials share one server, since each has to work with as many lines as the index can have.
"""
import itertools

from server import Server, batches

LETTERS = "a b c ch d dd e f ff g ng h i j l ll m n o p ph r rh s t th u w y".split()
MAX_LINES = 25_000
LONGEST_TITLE = "\U0001f409" * 200

# No two of these letters make a pair, so the names' order is simply that of their characters.
WORDS = ["c" + "".join(rest) for rest in itertools.product("abeimosuwy", repeat=5)][:MAX_LINES]
SHORT_NAMES = WORDS[:5_000]
LONG_NAMES = [word + " y" + "a" * 92 for word in WORDS[5_000:]]
ALPHABET = {"letters": LETTERS, "exceptions": [f"{word}n|g*" for word in WORDS[:5_000]]}

# The long names that each of the longest articles has, by issue.
LONG_ISSUES = dict(enumerate(batches(batches(LONG_NAMES, 990), 5), start=2))
LAST_LONG_ISSUE = max(LONG_ISSUES)


def add_most_headings(server):
    """Returns the id of the heading that has the last 20 long names."""
    server.call("PUT", "/alphabet", ALPHABET, 204)
    server.call("PUT", "/mutations", {"mutations": [{"name": "soft", "from": "c", "to": "g"}]}, 204)
    for name in SHORT_NAMES:
        server.call("POST", "/headings", {"name": name, "kind": "place"}, 201)
    ids = []
    for name, *others in batches(LONG_NAMES, 20):
        heading = {"name": name, "qualifier": name, "kind": "subject", "see_from": others}
        ids.append(server.call("POST", "/headings", heading, 201)["id"])
    reply = server.call("POST", "/headings", {"name": "Un arall", "kind": "place"}, 409)
    assert reply["error"] == "too_many_headings"
    return ids[-1]


def release_fullest_issue(server):
    """It has 200 articles, with the longest titles. Every word is a mutated heading."""
    server.call("PUT", "/issues/1", {"title": "Llawn"}, 201)
    mutated = itertools.cycle("g" + name[1:] for name in SHORT_NAMES)
    for page in range(1, 201):
        server.write(1, page, " ".join(itertools.islice(mutated, 357)), title=LONGEST_TITLE)
    assert server.write(1, 1, "", 409)["error"] == "issue_full"
    drafts = server.call("GET", "/issues/1")["articles"]
    assert server.call("GET", "/issues/1/questions")["total"] == 0
    named = [{"id": draft["id"], "revision": draft["revision"]} for draft in drafts]
    server.call("POST", "/issues/1/release", {"drafts": named})


def release_longest_articles(server):
    for issue, articles in LONG_ISSUES.items():
        server.call("PUT", f"/issues/{issue}", {"title": "Hir"}, 201)
        for names in articles:
            article = server.write(issue, 1, " ".join(names))["id"]
            proposals = server.call("GET", f"/articles/{article}/proposals")["proposals"]
            assert len(proposals) == len(names)
        server.call("POST", f"/issues/{issue}/release")
    assert [entry["name"] for entry in server.index()] == sorted(SHORT_NAMES + LONG_NAMES)


def try_dropping_most_names(server, heading):
    reply = server.call("PUT", f"/headings/{heading}", {"name": "Arall", "kind": "place"}, 409)
    assert reply["names"] == [
        {"name": name, "issues": [LAST_LONG_ISSUE]} for name in LONG_NAMES[-20:]
    ]


def release_full_issue_of_broken_words(server):
    server.call("PUT", "/issues/99", {"title": "Cul"}, 201)
    broken = itertools.cycle(f"g{name[1:3]}-\n{name[3:]}" for name in SHORT_NAMES)
    for page in range(1, 6):
        server.write(99, page, " ".join(itertools.islice(broken, 11_111)))
    server.call("POST", "/issues/99/release")


def break_a_word_over_most_white_space(server):
    server.call("PUT", "/issues/100", {"title": "Gwag"}, 201)
    texts = [SHORT_NAMES[1][:3] + "-"] + ["\n \f" * 340] * 98 + [SHORT_NAMES[1][3:]]
    pages = [{"number": number, "text": text} for number, text in enumerate(texts, start=1)]
    article = server.call("POST", "/issues/100/articles", {"title": "Bwlch", "pages": pages}, 201)
    [whole] = server.call("GET", f"/articles/{article['id']}/proposals")["proposals"]
    assert whole["status"] == "proposed" and whole["pages"] == [1, 100]


def reverse_the_alphabet(server):
    server.call("PUT", "/alphabet", {**ALPHABET, "letters": LETTERS[::-1]}, 204)


def withdraw_last_long_article(server):
    """Returns the names that it had."""
    article = server.call("GET", f"/issues/{LAST_LONG_ISSUE}")["articles"][-1]
    server.call("POST", f"/articles/{article['id']}/withdraw")
    return LONG_ISSUES[LAST_LONG_ISSUE][-1]


def read_the_reversed_index(server, withdrawn_names):
    remaining = set(SHORT_NAMES + LONG_NAMES) - set(withdrawn_names)
    assert [entry["name"] for entry in server.index()] == sorted(remaining, reverse=True)


def look_up_a_short_name(server):
    [found] = server.call("GET", "/index?q=g" + SHORT_NAMES[0][1:])["entries"]
    assert found["issues"][0]["pages"].startswith("1, 15, 29")
    assert found["issues"][1]["pages"] == "1–5"
    assert server.call("GET", "/index?q=c%C3%A3" + SHORT_NAMES[0][2:])["entries"] == [found]
    shown = server.call("GET", f"/index/{found['id']}")["issues"][0]["articles"]
    assert [article["title"] for article in shown] == [LONGEST_TITLE] * 15
    assert ", ".join(article["pages"] for article in shown) == found["issues"][0]["pages"]


def main():
    with Server() as server:
        server.log_in()
        last_heading = add_most_headings(server)
        release_fullest_issue(server)
        release_longest_articles(server)
        try_dropping_most_names(server, last_heading)
        release_full_issue_of_broken_words(server)
        break_a_word_over_most_white_space(server)
        reverse_the_alphabet(server)
        withdrawn_names = withdraw_last_long_article(server)

    # That was a kill. A reader finds everything as it was.
    with Server() as server:
        read_the_reversed_index(server, withdrawn_names)
        look_up_a_short_name(server)


main()
