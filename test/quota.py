#!/usr/bin/env python3
"""Has four candidates use up their attempts at a question, all at the same time."""
from concurrent.futures import ThreadPoolExecutor

from harness import call, join, publish, running_server
from samples import asking, concluded, said


def try_quota(tutor):
    question = asking([said("all", 0, 1)], concluded([said("all", 1, 0)], key="undecided"),
                      groups_have_members=False)
    number = publish(tutor, question)["id"]
    path, body = f"/practice/{number}/attempts", {"answers": [{"verdict": "certain"}]}

    def use_up(candidate):
        for _ in range(100):
            call(candidate, "POST", path, body, 201)
        assert call(candidate, "POST", path, body, 409)["code"] == "over_quota"

    with ThreadPoolExecutor(4) as pool:
        list(pool.map(use_up, [join("candidate") for _ in range(4)]))
    [kind] = call(tutor, "GET", f"/mistakes?question_id={number}")["items"]
    assert (kind["kind"], kind["candidates"], kind["times"]) == ("reversed_all", 4, 400)


with running_server():
    try_quota(join("tutor"))
