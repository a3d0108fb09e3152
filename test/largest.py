#!/usr/bin/env python3
"""Runs the built server on the largest questions and attempts that it allows, and up to a quota."""
import itertools, json, os, random, statistics, subprocess, time, urllib.error, urllib.request
from concurrent.futures import ThreadPoolExecutor

ADMIN = "the admin's token for this script"
URL = os.environ["URL"]
TRIES = int(os.environ.get("TRIES", 5))  # by each of a class. slow/most_retries.sh makes it 100.
CROWDS = int(os.environ.get("CROWDS", 3))  # that are drawn. slow/most_retries.sh makes it 30.
opener = urllib.request.build_opener(urllib.request.ProxyHandler({}))


def call(token, method, path, body=None, expected=200):
    data = None if body is None else json.dumps(body).encode()
    headers = {"authorization": f"Bearer {token}", "content-type": "application/json"}
    request = urllib.request.Request(URL + path, data, headers, method=method)
    try:
        reply = opener.open(request, timeout=60)
    except urllib.error.HTTPError as refusal:
        reply = refusal
    text = reply.read()
    assert reply.status == expected, (method, path, reply.status, text[:300])
    return json.loads(text) if text else None


def timed(token, method, path, body=None, expected=200):
    started = time.monotonic()
    reply = call(token, method, path, body, expected)
    print(f"  {method} {path}: {time.monotonic() - started:.3f} s", flush=True)
    return reply


def join(role):
    account = call(ADMIN, "POST", "/accounts", {"name": role, "role": role}, 201)
    return call(ADMIN, "POST", f"/accounts/{account['id']}/token", None, 201)["token"]


def said(form, subject, predicate):
    """Each group's name has 60 characters of four bytes, and they differ only at the end."""
    name = lambda number: "\U00011013" * 59 + chr(0x20000 + number)
    return {"form": form, "subject": name(subject), "predicate": name(predicate)}


def holds(statement, individuals):
    inside = [statement["predicate"] in one["member_of"]
              for one in individuals if statement["subject"] in one["member_of"]]
    return {"all": all(inside), "no": not any(inside),
            "some": any(inside), "some_not": not all(inside)}[statement["form"]]


# Each has 20 statements, in a shape that makes one part of the work as large as it can be.
SHAPES = {
    "one chain": [said("all", n, n + 1) for n in range(20)],
    "a ring of alls": [said("all", n, (n + 1) % 20) for n in range(20)],
    "separate pairs": [said("no", 2 * n, 2 * n + 1) for n in range(20)],
    "a star of somes": [said("some", 0, n + 1) for n in range(20)],
    "a star of exceptions": [said("some_not", n + 1, 0) for n in range(20)],
    "a ring of exceptions": [said("some_not", n, (n + 1) % 20) for n in range(20)],
    "a chain and a star": [said("all", n, n + 1) for n in range(8)]
    + [said("some", 0, n + 9) for n in range(12)],
}


def try_shape(tutor, candidate, statements):
    conclusions = [said("some", 40 + 2 * n, 41 + 2 * n) for n in range(10)]
    question = {"title": "t" * 200, "groups_have_members": True, "statements": statements,
                "conclusions": [{"statement": each, "key": "undecided"} for each in conclusions]}
    call(tutor, "POST", "/questions", {**question, "statements": statements + statements[:1]}, 400)
    number = timed(tutor, "POST", "/questions", question, 201)["id"]
    timed(tutor, "POST", f"/questions/{number}/publish", None, 204)

    # Nineteen sound steps cite all that they can, and no misreading explains the last.
    def working(conclusion):
        return [{"from": list(range(1, 21 + n)), "statement": statement}
                for n, statement in enumerate(statements[:19] + [conclusion])]

    answers = [{"verdict": "certain", "steps": working(each)} for each in conclusions]
    marked = timed(candidate, "POST", f"/practice/{number}/attempts", {"answers": answers}, 201)
    assert timed(candidate, "GET", f"/attempts/{marked['id']}") == marked
    for conclusion, feedback in zip(conclusions, marked["feedback"], strict=True):
        assert feedback["mistake"]["step"] == 20
        individuals = feedback["explanation"]["counterexample"]
        assert all(holds(each, individuals) for each in statements)
        assert not holds(conclusion, individuals) and len(individuals) <= 20


def try_options(tutor, candidate, statements):
    """Ten conclusions about two groups make 25 pairs, and an option can list all 45."""
    conclusions = [said(form, 40, 41) for form in ["some", "no"] for _ in range(5)]
    every_pair = [list(pair) for pair in itertools.combinations(range(1, 11), 2)]
    pairs = [[one, other] for one, other in every_pair if one <= 5 < other]
    everything = list(range(1, 11))
    options = [{"either": pairs}, {"either": every_pair}, {"follow": everything, "either": every_pair},
               {"either": every_pair[1:]}, {"follow": everything}, {"none_of_these": True}]
    question = {"title": "t" * 200, "groups_have_members": True, "statements": statements,
                "conclusions": [{"statement": each} for each in conclusions],
                "options": options, "key_option": 1}
    for flood in [{"follow": everything * 10_000}, {"either": every_pair * 1_000}]:
        call(tutor, "POST", "/questions", {**question, "options": [{}, flood]}, 400)
    saved = timed(tutor, "POST", "/questions", question, 201)
    assert [pair["conclusions"] for pair in saved["review"]["pairs"]] == pairs
    timed(tutor, "POST", f"/questions/{saved['id']}/publish", None, 204)
    path = f"/practice/{saved['id']}/attempts"
    for option, score, kinds in [(1, 1, [None] * 10), (3, 0, ["unsupported"] * 10),
                                 (2, 0, (["false_either"] * 4 + [None]) * 2)]:
        marked = timed(candidate, "POST", path, {"option": option}, 201)
        assert call(candidate, "GET", f"/attempts/{marked['id']}") == marked
        assert (marked["score"], marked["pairs"]) == (score, saved["review"]["pairs"])
        assert [each.get("mistake", {}).get("kind") for each in marked["feedback"]] == kinds

    possibilities = [{"statement": said("some", 40 + 2 * n, 41 + 2 * n), "is_possibility": True}
                     for n in range(10)]
    question = {**question, "conclusions": possibilities, "key_option": 5}
    number = timed(tutor, "POST", "/questions", question, 201)["id"]
    timed(tutor, "POST", f"/questions/{number}/publish", None, 204)
    marked = timed(candidate, "POST", f"/practice/{number}/attempts", {"option": 2}, 201)
    for possibility, feedback in zip(possibilities, marked["feedback"], strict=True):
        assert feedback["mistake"]["kind"] == "missed_possibility"
        individuals = feedback["explanation"]["example"]
        assert all(holds(each, individuals) for each in statements + [possibility["statement"]])


def try_reversals(tutor, candidate):
    """Only the longest of 210 chains explains the last step, and each step promises somebody."""
    backward = said("all", 20, 0)
    question = {"title": "Chain", "groups_have_members": True, "statements": SHAPES["one chain"],
                "conclusions": [{"statement": backward, "key": "undecided"}] * 10}
    number = call(tutor, "POST", "/questions", question, 201)["id"]
    call(tutor, "POST", f"/questions/{number}/publish", None, 204)
    steps = [{"from": list(range(1, 21 + n)), "statement": statement}
             for n, statement in enumerate(SHAPES["a star of somes"][:19] + [backward])]
    answers = [{"verdict": "certain", "steps": steps}] * 10
    marked = timed(candidate, "POST", f"/practice/{number}/attempts", {"answers": answers}, 201)
    chain = [f"all {each['subject']} are {each['predicate']}" for each in SHAPES["one chain"]]
    for feedback in marked["feedback"]:
        assert (feedback["mistake"]["kind"], feedback["mistake"]["from"]) == ("reversed_all", chain)


def try_names(tutor):
    """Each of 60 long names is in a problem, and the refusal has to quote them all."""
    for code, start in [("negated_name", "not "), ("similar_names", "")]:
        stems = [start + "\U00011013" * (58 - len(start)) + chr(0x20000 + n) for n in range(30)]
        pairs = [{"form": "all", "subject": stem, "predicate": stem + "s"} for stem in stems]
        question = {"title": "Names", "groups_have_members": True, "statements": pairs[:20],
                    "conclusions": [{"statement": each, "key": "undecided"} for each in pairs[20:]]}
        saved = timed(tutor, "POST", "/questions", question, 201)
        assert len(saved["review"]["name_problems"]) == (90 if start else 30)
        refused = timed(tutor, "POST", f"/questions/{saved['id']}/publish", None, 409)
        assert refused["code"] == code
        assert all(f'"{stem}{end}"' in refused["error"] for stem in stems for end in ["", "s"])


def try_marks(tutor, candidate):
    """A name with as many direction marks as a request can hold is the first spelling of 21 others."""
    first = said("some", 0, 1)
    pasted = {**first, "subject": first["subject"] + "\u200e\u200f" * 37_000}
    statements = SHAPES["a star of somes"]
    question = {"title": "Marks", "groups_have_members": True, "statements": [pasted] + statements[1:],
                "conclusions": [{"statement": first, "key": "certain"}] * 2}
    saved = timed(tutor, "POST", "/questions", question, 201)
    assert saved["question"]["statements"] == statements
    call(tutor, "POST", f"/questions/{saved['id']}/publish", None, 204)
    answers = [{"verdict": "certain", "steps": [{"from": [1], "statement": each}]} for each in [pasted, first]]
    marked = timed(candidate, "POST", f"/practice/{saved['id']}/attempts", {"answers": answers}, 201)
    assert marked["feedback"][0] == marked["feedback"][1] and "mistake" not in marked["feedback"][0]


def try_quota(tutor):
    question = {"title": "Small", "groups_have_members": False, "statements": [said("all", 0, 1)],
                "conclusions": [{"statement": said("all", 1, 0), "key": "undecided"}]}
    number = call(tutor, "POST", "/questions", question, 201)["id"]
    call(tutor, "POST", f"/questions/{number}/publish", None, 204)
    path, body = f"/practice/{number}/attempts", {"answers": [{"verdict": "certain"}]}

    def use_up(candidate):
        for _ in range(100):
            call(candidate, "POST", path, body, 201)
        assert call(candidate, "POST", path, body, 409)["code"] == "over_quota"

    with ThreadPoolExecutor(4) as pool:
        list(pool.map(use_up, [join("candidate") for _ in range(4)]))
    [kind] = call(tutor, "GET", f"/mistakes?question_id={number}")["items"]
    assert (kind["kind"], kind["candidates"], kind["times"]) == ("reversed_all", 4, 400)


def run_sql(statements):
    subprocess.run(["psql", os.environ["DATABASE_URL"], "-qc", statements], check=True)


def publish_page(tutor, question):
    """Returns the ids of 100 copies of the question, and the path of the page that has them."""
    after = ""  # Only a question with another after it has a cursor, so the last one's comes later.
    while cursor := call(tutor, "GET", f"/practice?limit=1{after}").get("next"):
        after = f"&after={cursor}"
    numbers = [call(tutor, "POST", "/questions", question, 201)["id"] for _ in range(100)]
    for number in numbers:
        call(tutor, "POST", f"/questions/{number}/publish", None, 204)
    return numbers, "/practice?limit=100&after=" + call(tutor, "GET", f"/practice?limit=1{after}")["next"]


def check_page(label, reader, path, results):
    seconds = []
    for _ in range(9):
        started = time.monotonic()
        page = call(reader, "GET", path)
        seconds.append(time.monotonic() - started)
        assert [each["results"] for each in page["items"]] == results
    print(f"  {label}: {min(seconds):.3f} to {max(seconds):.3f} s", flush=True)
    assert statistics.median(seconds) < 1, seconds


def try_class(tutor):
    """A class of 200 has tried each of a full page of the largest questions, TRIES times."""
    every_pair = [list(pair) for pair in itertools.combinations(range(1, 11), 2)]
    question = {"title": "t" * 200, "groups_have_members": False, "statements": SHAPES["separate pairs"],
                "conclusions": [{"statement": said("some", 40 + 2 * n, 41 + 2 * n)} for n in range(10)],
                "options": [{}] + [{"follow": list(range(1, 11)), "either": every_pair[n:]} for n in range(5)],
                "key_option": 1}
    numbers, path = publish_page(tutor, question)
    candidates = [join("candidate") for _ in range(200)]

    # So many attempts would take too long to send. Each round moves everyone on by one option.
    run_sql(f"""
        insert into attempt (candidate_id, question_id, answers, chosen_option, score, out_of)
        select class.id, question_id, '[]', option, (option = 1)::int, 1
        from generate_series(0, {TRIES - 1}) as round, unnest(array{numbers}) as question_id,
          (select id, row_number() over (order by id desc) - 1 as seat
           from account order by id desc limit 200) as class,
          lateral (select (seat + round) % 6 + 1 as option) as choice
        order by round""")

    results = {"candidates": 200, "full_marks": 34, "chosen": [34, 34, 33, 33, 33, 33]}
    for reader in [tutor, candidates[0]]:
        check_page("a class's page", reader, path, [results] * 100)
        assert timed(reader, "GET", f"/practice/{numbers[0]}")["results"] == results


def draw_crowd(rng):
    """Spreads up to 80,000 attempts, of which up to 40,000 are first ones, over a page."""
    places = sorted(rng.sample(range(100), rng.choice([1, 2, 3, 10, 50])))
    tries = rng.choice([2, 4, 20, 100])
    order = rng.choice(["random()", "random()", "round", "crowd.id", "question_id"])
    return min(20_000, 80_000 // (len(places) * tries)), places, tries, order


def try_crowds(tutor):
    """A page is quick however the attempts are spread, with the last crowd's statistics or its own."""
    question = {"title": "Daily", "groups_have_members": True, "statements": [said("all", 0, 1)],
                "conclusions": [{"statement": said("some", 1, 0)}],
                "options": [{"follow": [1]}, {}], "key_option": 1}
    numbers, path = publish_page(tutor, question)
    run_sql("""
        alter table attempt set (autovacuum_enabled = false);
        insert into account (name, role) select 'crowd', 'candidate' from generate_series(1, 20000)""")
    rng = random.Random(1)
    days_questions = (20_000, [0, 1], 2, "random()")
    for size, places, tries, order in [days_questions] + [draw_crowd(rng) for _ in range(CROWDS)]:
        print(f"{size} candidates try {len(places)} questions {tries} times, by {order}", flush=True)
        run_sql(f"""
            truncate attempt, mistake;
            insert into attempt (candidate_id, question_id, answers, chosen_option, score, out_of)
            select crowd.id, question_id, '[]', 1, 1, 1
            from generate_series(1, {tries}) as round,
              unnest(array{[numbers[place] for place in places]}) as question_id,
              (select id from account where name = 'crowd' limit {size}) as crowd
            order by {order}""")
        counts = [size if place in places else 0 for place in range(100)]
        results = [{"candidates": count, "full_marks": count, "chosen": [count, 0]} for count in counts]
        check_page("before analyze", tutor, path, results)
        run_sql("analyze account, question, attempt")
        check_page("after analyze", tutor, path, results)


def wait_until_up():
    for _ in range(600):
        try:
            return opener.open(URL + "/healthz", timeout=5).close()
        except OSError:
            time.sleep(0.1)
    raise SystemExit("the server didn't start")


server = subprocess.Popen([os.environ["PROGRAM"]], env={**os.environ, "ADMIN_TOKEN": ADMIN})
try:
    wait_until_up()
    tutor, candidate = join("tutor"), join("candidate")
    for shape, statements in SHAPES.items():
        print(shape)
        try_shape(tutor, candidate, statements)
        try_options(tutor, candidate, statements)
    for path in ["/questions", "/practice", "/mistakes", "/mistakes/steps"]:
        assert timed(tutor, "GET", path)["items"]
    try_reversals(tutor, candidate)
    try_names(tutor)
    try_marks(tutor, candidate)
    try_quota(tutor)
    try_class(tutor)
    try_crowds(tutor)
finally:
    server.terminate()
    server.wait()
