#!/usr/bin/env python3
"""Makes as many standing choices as there can be, and the longest, in the built server.

The trials share one data folder, so the longest fit only if the others have given their room back.
"""
import itertools
from typing import NamedTuple

from server import Server, batches

MAX_STANDING = 25_000

# Each wording is one name in other capitals, so both its headings are in every standing choice.
NAME = "abcdefghijklmno"
SPELLINGS = list(map("".join, itertools.product(*zip(NAME, NAME.upper()))))
WORDINGS, ONE_TOO_MANY = SPELLINGS[:MAX_STANDING], SPELLINGS[-1]

# A name of two of these words overlaps itself from an article's beginning to its end, which makes
# all of it one wording.
*LONG_WORDINGS, ONE_TOO_LONG = [first + f" {NAME}" * 6_249 for first in WORDINGS[:150]]


class Rivals(NamedTuple):
    """The ids of two headings of one name, by what each standing choice does with them."""

    accepted: str
    turned_down: str


def add_heading(server, name, kind):
    return server.call("POST", "/headings", {"name": name, "kind": kind}, 201)["id"]


def add_rivals(server, name):
    return Rivals(add_heading(server, name, "place"), add_heading(server, name, "subject"))


def rename(server, heading, name):
    server.call("PUT", f"/headings/{heading}", {"name": name, "kind": "place", "drop_names": True})


def count_questions(server, issue):
    return server.call("GET", f"/issues/{issue}/questions")["total"]


def standing_wordings(server):
    return [choice["words"] for choice in server.list("/standing-choices", "choices")]


def set_up_paper(server):
    server.call("PUT", "/alphabet", {"letters": list(NAME)}, 204)
    server.call("PUT", "/mutations", {"mutations": [{"name": "soft", "from": "c", "to": "g"}]}, 204)
    for issue in [1, 2, 3, 4]:
        server.call("PUT", f"/issues/{issue}", {"title": "Dewis"}, 201)


def ask_about_every_wording(server):
    for page, batch in enumerate(batches(WORDINGS, 1_000), start=1):
        server.write(1, page, " ".join(batch))
    assert server.call("GET", "/issues/1/questions?limit=100")["total"] == MAX_STANDING


def make_the_most(server, rivals):
    for batch in batches(WORDINGS, 10):
        article = server.write(2, 1, " ".join(batch))["id"]
        for question in server.list("/issues/2/questions", "questions"):
            server.make_standing_choice(question, [rivals.accepted])
        server.call("DELETE", f"/articles/{article}", status=204)
    server.write(2, 1, ONE_TOO_MANY)
    [question] = server.list("/issues/2/questions", "questions")
    reply = server.make_standing_choice(question, [rivals.accepted], 409)
    assert reply["error"] == "too_many_standing_choices"
    assert server.list("/issues/2/questions", "questions") == [question]


def release_what_the_most_answer(server, rivals):
    assert standing_wordings(server) == WORDINGS
    assert count_questions(server, 1) == 0
    server.call("POST", "/issues/1/release")
    [entry] = server.index()
    shown = server.call("GET", f"/index/{rivals.accepted}")
    articles = shown["issues"][0].pop("articles")
    assert [article["pages"] for article in articles] == [str(page) for page in range(1, 26)]
    assert shown == entry and entry["issues"][0]["pages"] == "1–25"


def find_the_most_refusals(server, rivals):
    """The heading that each of them turned down gains a first word, and loses its rival."""
    rename(server, rivals.accepted, "arall")
    rename(server, rivals.turned_down, f"y {NAME}")
    for page, batch in enumerate(batches(WORDINGS + [ONE_TOO_MANY], 1_000), start=1):
        server.write(3, page, " ".join(f"y {wording}" for wording in batch))
    assert count_questions(server, 3) == MAX_STANDING
    assert server.call("POST", "/issues/3/release", status=409)["error"] == "open_questions"


def delete_the_most(server, rivals):
    for heading in [rivals.turned_down, rivals.accepted]:
        server.call("DELETE", f"/headings/{heading}", status=204)
    assert standing_wordings(server) == []


def make_the_longest(server, rivals):
    for text in LONG_WORDINGS + [ONE_TOO_LONG]:
        article = server.write(2, 1, text)["id"]
        [question] = server.list("/issues/2/questions", "questions")
        status = 409 if text == ONE_TOO_LONG else 200
        server.make_standing_choice(question, [rivals.accepted], status)
        server.call("DELETE", f"/articles/{article}", status=204)


def release_what_the_longest_answer(server):
    for text in LONG_WORDINGS[-4:]:
        server.write(2, 1, text)
    assert count_questions(server, 2) == 0
    server.call("POST", "/issues/2/release")


def make_the_longest_choice_at_one_place(server, rivals):
    article = server.write(4, 1, ONE_TOO_LONG)["id"]
    [question] = server.list("/issues/4/questions", "questions")
    path = f"/articles/{article}/proposals/{question['id']}"
    server.call("PUT", path, {"headings": [rivals.accepted]})


def split_the_longest_into_words(server, rivals):
    """Each word becomes a proposal, for the heading that was turned down and then for a new one."""
    rename(server, rivals.accepted, "arall")
    rename(server, rivals.turned_down, NAME)
    assert count_questions(server, 2) == 4 * 6_250
    server.call("DELETE", f"/headings/{rivals.turned_down}", status=204)
    assert standing_wordings(server) == LONG_WORDINGS
    add_heading(server, NAME, "place")
    assert count_questions(server, 2) == 0
    assert count_questions(server, 4) == 6_250


def main():
    with Server() as server:
        server.log_in()
        set_up_paper(server)
        one_word = add_rivals(server, NAME)
        ask_about_every_wording(server)
        make_the_most(server, one_word)

    # That was a kill.
    with Server() as server:
        server.log_in()
        release_what_the_most_answer(server, one_word)
        find_the_most_refusals(server, one_word)
        delete_the_most(server, one_word)

        two_words = add_rivals(server, f"{NAME} {NAME}")
        make_the_longest(server, two_words)
        release_what_the_longest_answer(server)
        make_the_longest_choice_at_one_place(server, two_words)
        split_the_longest_into_words(server, two_words)


main()
