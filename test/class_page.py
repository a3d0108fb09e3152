#!/usr/bin/env python3
"""Times a full page of the largest questions, once a class of 200 has tried each of them TRIES times."""
import os

from harness import check_page, join, publish_page, run_sql, running_server, timed
from samples import EVERY_CONCLUSION, EVERY_PAIR, SHAPES, UNRELATED, asking, concluded

TRIES = int(os.environ.get("TRIES", 5))  # slow/most_retries.sh makes it 100.


def try_class(tutor):
    options = [{}] + [{"follow": EVERY_CONCLUSION, "either": EVERY_PAIR[n:]} for n in range(5)]
    question = asking(SHAPES["separate pairs"], concluded(UNRELATED), groups_have_members=False,
                      options=options, key_option=1)
    numbers, path = publish_page(tutor, question)
    candidates = [join("candidate") for _ in range(200)]

    # So many attempts would take too long to send. Each round moves everyone on by one option.
    run_sql(f"""
        insert into attempt (candidate_id, question_id, answers, chosen_option, score, out_of)
        select class.id, question_id, '[]', option, (option = 1)::int, 1
        from generate_series(0, {TRIES - 1}) as round, unnest(array{numbers}) as question_id,
          (select id, row_number() over (order by id desc) - 1 as seat
           from account order by id desc limit 200) as class,
          lateral (select (seat + round) % 6 + 1 as option) as choice
        order by round""")

    results = {"candidates": 200, "full_marks": 34, "chosen": [34, 34, 33, 33, 33, 33]}
    for reader in [tutor, candidates[0]]:
        check_page("a class's page", reader, path, [results] * 100)
        assert timed(reader, "GET", f"/practice/{numbers[0]}")["results"] == results


with running_server():
    try_class(join("tutor"))
