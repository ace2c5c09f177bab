#!/usr/bin/env python3
"""Starts the built server on data that an earlier version saved, and asks what that one was asked.

old_data/ has that version's data and its replies. They were made with the sample tables, and the
headings Llan, Glan, Garth and Ysgol y Graig:
- In "Ysgol y Graig", that heading was chosen and renamed Craig. Then Ysgol was added and chosen.
- In "o Lan", Llan was chosen, and then the text became "i Lan".
- In issue 2, the first word of "arth, arth, Llan" got a standing refusal, and that was released.
"""
import json
import pathlib
import shutil

from server import Server

SAVED = pathlib.Path(__file__).parent / "old_data"
REPLIES = json.loads((SAVED / "replies.json").read_text(encoding="utf-8"))


def answers_as_before(server):
    for path, reply in REPLIES.items():
        assert server.call("GET", path) == reply, path


def takes_an_answer_by_its_old_id(server):
    [question] = REPLIES["/issues/1/questions?limit=1"]["questions"]
    assert question["words"] == "Graig"
    path = f"/articles/{question['article']['id']}/proposals/{question['id']}"
    server.call("PUT", path, {"headings": [question["candidates"][0]["heading"]]})
    assert server.call("GET", "/issues/1/questions")["total"] == 1


shutil.copytree(SAVED / "data", "data")
with Server() as server:
    server.log_in()
    answers_as_before(server)
    takes_an_answer_by_its_old_id(server)

# That was a kill.
with Server() as server:
    server.log_in()
    assert server.call("GET", "/issues/1/questions")["total"] == 1
