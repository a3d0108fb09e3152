#!/usr/bin/env python3
"""Runs the built server on the largest questions and attempts that it allows."""
from harness import call, join, publish, running_server, timed
from samples import EVERY_CONCLUSION, EVERY_PAIR, SHAPES, UNRELATED, asking, concluded, said


def holds(statement, individuals):
    inside = [statement["predicate"] in one["member_of"]
              for one in individuals if statement["subject"] in one["member_of"]]
    return {"all": all(inside), "no": not any(inside),
            "some": any(inside), "some_not": not all(inside)}[statement["form"]]


def try_shape(tutor, candidate, statements):
    question = asking(statements, concluded(UNRELATED, key="undecided"))
    call(tutor, "POST", "/questions", {**question, "statements": statements + statements[:1]}, 400)
    number = publish(tutor, question, send=timed)["id"]

    # Nineteen sound steps cite all that they can, and no misreading explains the last.
    def working(conclusion):
        return [{"from": list(range(1, 21 + n)), "statement": statement}
                for n, statement in enumerate(statements[:19] + [conclusion])]

    answers = [{"verdict": "certain", "steps": working(each)} for each in UNRELATED]
    marked = timed(candidate, "POST", f"/practice/{number}/attempts", {"answers": answers}, 201)
    assert timed(candidate, "GET", f"/attempts/{marked['id']}") == marked
    for conclusion, feedback in zip(UNRELATED, marked["feedback"], strict=True):
        assert feedback["mistake"]["step"] == 20
        individuals = feedback["explanation"]["counterexample"]
        assert all(holds(each, individuals) for each in statements)
        assert not holds(conclusion, individuals) and len(individuals) <= 20


def try_options(tutor, candidate, statements):
    """Ten conclusions about two groups make 25 pairs, and an option can list all 45."""
    conclusions = [said(form, 40, 41) for form in ["some", "no"] for _ in range(5)]
    pairs = [[one, other] for one, other in EVERY_PAIR if one <= 5 < other]
    options = [{"either": pairs}, {"either": EVERY_PAIR}, {"follow": EVERY_CONCLUSION, "either": EVERY_PAIR},
               {"either": EVERY_PAIR[1:]}, {"follow": EVERY_CONCLUSION}, {"none_of_these": True}]
    question = asking(statements, concluded(conclusions), options=options, key_option=1)
    for flood in [{"follow": EVERY_CONCLUSION * 10_000}, {"either": EVERY_PAIR * 1_000}]:
        call(tutor, "POST", "/questions", {**question, "options": [{}, flood]}, 400)
    saved = publish(tutor, question, send=timed)
    assert [pair["conclusions"] for pair in saved["review"]["pairs"]] == pairs
    path = f"/practice/{saved['id']}/attempts"
    for option, score, kinds in [(1, 1, [None] * 10), (3, 0, ["unsupported"] * 10),
                                 (2, 0, (["false_either"] * 4 + [None]) * 2)]:
        marked = timed(candidate, "POST", path, {"option": option}, 201)
        assert call(candidate, "GET", f"/attempts/{marked['id']}") == marked
        assert (marked["score"], marked["pairs"]) == (score, saved["review"]["pairs"])
        assert [each.get("mistake", {}).get("kind") for each in marked["feedback"]] == kinds

    question = asking(statements, concluded(UNRELATED, is_possibility=True), options=options, key_option=5)
    number = publish(tutor, question, send=timed)["id"]
    marked = timed(candidate, "POST", f"/practice/{number}/attempts", {"option": 2}, 201)
    for possibility, feedback in zip(UNRELATED, marked["feedback"], strict=True):
        assert feedback["mistake"]["kind"] == "missed_possibility"
        individuals = feedback["explanation"]["example"]
        assert all(holds(each, individuals) for each in statements + [possibility])


def try_reversals(tutor, candidate):
    """Only the longest of 210 chains explains the last step, and each step promises somebody."""
    backward = said("all", 20, 0)
    number = publish(tutor, asking(SHAPES["one chain"], concluded([backward] * 10, key="undecided")))["id"]
    steps = [{"from": list(range(1, 21 + n)), "statement": statement}
             for n, statement in enumerate(SHAPES["a star of somes"][:19] + [backward])]
    answers = [{"verdict": "certain", "steps": steps}] * 10
    marked = timed(candidate, "POST", f"/practice/{number}/attempts", {"answers": answers}, 201)
    chain = [f"all {each['subject']} are {each['predicate']}" for each in SHAPES["one chain"]]
    for feedback in marked["feedback"]:
        assert (feedback["mistake"]["kind"], feedback["mistake"]["from"]) == ("reversed_all", chain)


def try_names(tutor):
    """Each of 60 long names is in a problem, and the refusal has to quote them all."""
    for code, start in [("negated_name", "not "), ("similar_names", "")]:
        stems = [start + "\U00011013" * (58 - len(start)) + chr(0x20000 + n) for n in range(30)]
        pairs = [{"form": "all", "subject": stem, "predicate": stem + "s"} for stem in stems]
        question = asking(pairs[:20], concluded(pairs[20:], key="undecided"))
        saved = timed(tutor, "POST", "/questions", question, 201)
        assert len(saved["review"]["name_problems"]) == (90 if start else 30)
        refused = timed(tutor, "POST", f"/questions/{saved['id']}/publish", None, 409)
        assert refused["code"] == code
        assert all(f'"{stem}{end}"' in refused["error"] for stem in stems for end in ["", "s"])


def try_marks(tutor, candidate):
    """A name with as many direction marks as a request can hold is the first spelling of 21 others."""
    first = said("some", 0, 1)
    pasted = {**first, "subject": first["subject"] + "\u200e\u200f" * 37_000}
    statements = SHAPES["a star of somes"]
    question = asking([pasted] + statements[1:], concluded([first] * 2, key="certain"))
    saved = publish(tutor, question, send=timed)
    assert saved["question"]["statements"] == statements
    answers = [{"verdict": "certain", "steps": [{"from": [1], "statement": each}]} for each in [pasted, first]]
    marked = timed(candidate, "POST", f"/practice/{saved['id']}/attempts", {"answers": answers}, 201)
    assert marked["feedback"][0] == marked["feedback"][1] and "mistake" not in marked["feedback"][0]


with running_server():
    tutor, candidate = join("tutor"), join("candidate")
    for shape, statements in SHAPES.items():
        print(shape)
        try_shape(tutor, candidate, statements)
        try_options(tutor, candidate, statements)
    for path in ["/questions", "/practice", "/mistakes", "/mistakes/steps"]:
        assert timed(tutor, "GET", path)["items"]
    try_reversals(tutor, candidate)
    try_names(tutor)
    try_marks(tutor, candidate)
