"""Builds the questions that the scripts beside this file send."""
import itertools


def said(form, subject, predicate):
    """Each group's name has 60 characters of four bytes, and they differ only at the end."""
    name = lambda number: "\U00011013" * 59 + chr(0x20000 + number)
    return {"form": form, "subject": name(subject), "predicate": name(predicate)}


def asking(statements, conclusions, **fields):
    """The title is as long as it may be, and groups have members, unless `fields` says otherwise."""
    return {"title": "t" * 200, "groups_have_members": True,
            "statements": statements, "conclusions": conclusions, **fields}


def concluded(statements, **fields):
    """Returns a conclusion for each statement, with `fields` such as its key."""
    return [{"statement": each, **fields} for each in statements]


# Each has 20 statements, in a shape that makes one part of the work as large as it can be.
SHAPES = {
    "one chain": [said("all", n, n + 1) for n in range(20)],
    "a ring of alls": [said("all", n, (n + 1) % 20) for n in range(20)],
    "separate pairs": [said("no", 2 * n, 2 * n + 1) for n in range(20)],
    "a star of somes": [said("some", 0, n + 1) for n in range(20)],
    "a star of exceptions": [said("some_not", n + 1, 0) for n in range(20)],
    "a ring of exceptions": [said("some_not", n, (n + 1) % 20) for n in range(20)],
    "a chain and a star": [said("all", n, n + 1) for n in range(8)]
    + [said("some", 0, n + 9) for n in range(12)],
}

# Statements for ten conclusions, about 20 groups that no shape names.
UNRELATED = [said("some", 40 + 2 * n, 41 + 2 * n) for n in range(10)]

# The most that an option can list.
EVERY_CONCLUSION = list(range(1, 11))
EVERY_PAIR = [list(pair) for pair in itertools.combinations(EVERY_CONCLUSION, 2)]
