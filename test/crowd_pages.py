#!/usr/bin/env python3
"""Times a page of practice, once crowds of up to 20,000 have tried some of its questions."""
import os, random

from harness import check_page, join, publish_page, run_sql, running_server
from samples import asking, concluded, said

CROWDS = int(os.environ.get("CROWDS", 3))  # How many are drawn. slow/most_retries.sh makes it 30.


def draw_crowd(rng):
    """Spreads up to 80,000 attempts, of which up to 40,000 are first ones, over a page."""
    places = sorted(rng.sample(range(100), rng.choice([1, 2, 3, 10, 50])))
    tries = rng.choice([2, 4, 20, 100])
    order = rng.choice(["random()", "random()", "round", "crowd.id", "question_id"])
    return min(20_000, 80_000 // (len(places) * tries)), places, tries, order


def try_crowds(tutor):
    """A page is quick however the attempts are spread, with the last crowd's statistics or its own.

    Each crowd's attempts replace all the others in the database.
    """
    question = asking([said("all", 0, 1)], concluded([said("some", 1, 0)]),
                      options=[{"follow": [1]}, {}], key_option=1)
    numbers, path = publish_page(tutor, question)
    run_sql("""
        alter table attempt set (autovacuum_enabled = false);
        insert into account (name, role) select 'crowd', 'candidate' from generate_series(1, 20000)""")
    rng = random.Random(1)
    days_questions = (20_000, [0, 1], 2, "random()")
    for size, places, tries, order in [days_questions] + [draw_crowd(rng) for _ in range(CROWDS)]:
        print(f"{size} candidates try {len(places)} questions {tries} times, by {order}", flush=True)
        run_sql(f"""
            truncate attempt, mistake;
            insert into attempt (candidate_id, question_id, answers, chosen_option, score, out_of)
            select crowd.id, question_id, '[]', 1, 1, 1
            from generate_series(1, {tries}) as round,
              unnest(array{[numbers[place] for place in places]}) as question_id,
              (select id from account where name = 'crowd' limit {size}) as crowd
            order by {order}""")
        counts = [size if place in places else 0 for place in range(100)]
        results = [{"candidates": count, "full_marks": count, "chosen": [count, 0]} for count in counts]
        check_page("before analyze", tutor, path, results)
        run_sql("analyze account, question, attempt")
        check_page("after analyze", tutor, path, results)


with running_server():
    try_crowds(join("tutor"))
