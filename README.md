# Syllogism Practice Checker

An HTTP service on Postgres for practicing "all, some and no" reasoning questions. Tutors enter
statements, conclusions and an answer key. The service marks each conclusion `certain`, `impossible`
or `undecided`, and won't publish a question that's wrong. Candidates answer, and get a short proof or
a tiny counterexample, with the step where they went wrong. Tutors see which mistakes recur.

## Running it
Postgres 14 or later has to be installed.

    export ADMIN_TOKEN=$(openssl rand -hex 16)
    stet run        # serves http://127.0.0.1:8080, on a development database

For production, `stet release` writes the program to out/. It needs `ADMIN_TOKEN` and `DATABASE_URL`,
and also reads `HOST`, `PORT` and `HOSTS` (the names that it answers to). `ADMIN_TOKEN` always signs in
account 1, the first admin, even after a token is issued for that account.

In another shell with the same `ADMIN_TOKEN`, on a new database:

```sh
call() { token=$1 route=$2; shift 2; curl -s "127.0.0.1:8080$route" -H "Authorization: Bearer $token" "$@"; }

call "$ADMIN_TOKEN" /accounts --json '{"name": "Tara", "role": "tutor"}'
call "$ADMIN_TOKEN" /accounts --json '{"name": "Chitra", "role": "candidate"}'
TUTOR=$(call "$ADMIN_TOKEN" /accounts/2/token -X POST | cut -d'"' -f4)
CANDIDATE=$(call "$ADMIN_TOKEN" /accounts/3/token -X POST | cut -d'"' -f4)

call "$TUTOR" /questions --json '{
  "title": "Poets", "groups_have_members": true,
  "statements": [{"form": "all", "subject": "poets", "predicate": "teachers"},
                 {"form": "some", "subject": "teachers", "predicate": "singers"}],
  "conclusions": [
    {"statement": {"form": "some", "subject": "teachers", "predicate": "poets"}, "key": "certain"},
    {"statement": {"form": "some", "subject": "poets", "predicate": "singers"}, "key": "undecided"}]}'
call "$TUTOR" /questions/1/publish -X POST

call "$CANDIDATE" /practice/1/attempts --json '{"answers": [
  {"verdict": "certain"},
  {"verdict": "certain", "steps": [
    {"from": [1, 2], "statement": {"form": "some", "subject": "poets", "predicate": "singers"}}]}]}'
call "$TUTOR" /mistakes/steps
```

The first answer is right, and gets a `proof`. The second is told that its step 1 is a `reversed_all`
of "all poets are teachers", and gets this `counterexample`:

    [{"member_of": ["teachers", "singers"], "not_member_of": ["poets"]},
     {"member_of": ["poets", "teachers"], "not_member_of": ["singers"]}]

## Routes
| Who | Route | What it does |
|-|-|-|
| Admin | `POST /accounts` | Adds a `candidate`, a `tutor` or an `admin`. An admin can also act as a tutor |
| | `POST /accounts/:id/token` | Issues a token, which ends the account's last one |
| Tutor | `POST /questions` | Saves a draft. Its `review` has any `name_problems`, and any contradiction or else each conclusion's verdict and whether the key agrees |
| | `GET /questions`, `GET /questions/:id` | Their own questions, or one with its review |
| | `PUT /questions/:id`, `DELETE /questions/:id` | Replaces or deletes a draft |
| | `POST /questions/:id/publish` | Publishes it, or is 409 with the first code that applies: `two_spellings`, `negated_name`, `similar_names`, `contradictory` or `wrong_key` |
| | `POST /questions/:id/withdraw` | Hides it from candidates until it's published again |
| | `GET /mistakes`, `GET /mistakes/steps` | Mistakes on their questions, by kind or by exact step. Both take `?question_id=` and `?kind=` |
| Anyone signed in | `GET /practice`, `GET /practice/:id` | Published questions, without their keys |
| Candidate | `POST /practice/:id/attempts` | Takes one answer for each conclusion, and replies with a score and feedback |
| | `GET /attempts`, `GET /attempts/:id` | Their own attempts, or one with its feedback |
| Anyone | `GET /healthz` | Says whether the server is ready |

- A statement's `form` is `all`, `no`, `some` or `some_not`.
- `name_problems` is a list of `{"code", "names"}`, and any of them stops a question from being published.
  A `negated_name` has "not" as its first word. `similar_names` are a name and the same with "s" or "es"
  added, or with a final "y" turned into "ies". They aren't merged. Nothing else is looked for, so "man"
  and "men", misspellings and look-alike letters go unnoticed, and are marked as different groups.
- `steps` are optional. A step's `from` cites lines by number: the question's statements come first,
  and that answer's own steps follow them.
- Without a faulty step to point at, the mistake behind a wrong verdict is a best guess, and has
  `is_inferred`. A mistake's kind is always a guess at why it was made. src/mistakes.stet lists them.
- `reversed_all` is also reading a chain backward, as in going from "all a are b" and "all b are c" to
  "all c are a". Its `from` then has the shortest chain that explains the mistake, in the chain's order.
- A long list has a `next`, to pass as `?after=`, and takes a `?limit=`. To retry a write safely, send
  an `Idempotency-Key` header.

## What's proved
These hold for every question, whenever the code returns an answer. That it does return one, and
doesn't panic, is only tested. src/meaning.stet and src/wording.stet define their words. The proofs
stop at the routes: the SQL and JSON that carry values to and from the proved code are only tested.
- Each verdict is right, over every possible collection of individuals, with or without the
  assumption that groups have members. Statements are called contradictory just when they are.
- Every conclusion that isn't certain gets a counterexample. It satisfies all the statements, gives
  each group a member if that's assumed, and breaks the conclusion.
- Every proof, from what it supposes to its last line, tells word for word of a valid chain. That
  uses each all statement only from its subject to its predicate. A quoted statement has its true
  number, and a group is only said to have members if the question assumes so.
- Respelling a question keeps its forms, keys and order, and leaves one spelling for each group. It
  merges two names only if they match. Which names match is only tested.
- The routes that publish do so only for a question that spells each group in one way, has no negated
  name or similar pair, and whose statements agree and whose keys are all right. Their check passes every
  such question. For any other way, see the database's rules below.
- `name_problems` is empty just when a question has no negated name or similar pair. Which names count
  as those, what the list then holds and how the refusals rank are only tested.
- An attempt can be graded just when it has one answer for each conclusion, and its steps cite only
  earlier lines and name only the question's groups. A step is judged on just the lines that it cites,
  by the numbers that the candidate was shown. A name that it copies from the question is never taken
  for another group.
- An answer is graded correct just when its verdict is right, and the score counts those. The step
  that's blamed is the first that doesn't follow from the lines it cites, and a right answer with sound
  steps is blamed for nothing. Each answer's feedback has its own conclusion's evidence, and its own
  grade if this build saved it.
- Whichever build saved an attempt, each answer shows just the mistake that's stored for it, with that
  kind's advice, and only ever points at its first unsound step. Storing and fetching the mistakes is
  only tested, as is showing them on an old question that spells a group in two ways (see NOTES.md).
- A mistake's `to` is what the blamed step or the wrong verdict asserts, its `from` has only lines that
  were cited (for a verdict, the question's statements), and `to` doesn't follow from them. For a wrong
  `undecided` it's the other way round: they're a sound inference that settles the conclusion.
- A `reversed_all` quotes one all statement or one chain of them, in order, and the other misreadings
  likewise quote the sort that they're about. The lines that `assumed_members` quotes would prove its `to`
  if a group had members. That the kind is the likeliest, that a chain is the shortest to explain the
  mistake, and that no idle line is quoted as misread, is only tested.
- A question is posed in the same way whatever its keys are, and they don't decide whether an attempt
  can be graded. The routes for practice work out a verdict only to save or show an attempt. That the
  words of a refusal don't depend on a key is only tested.
- Each route in src/accounts.stet is for staff. That staff means admins alone is only tested.

## What's checked at run time
The database keeps these rules, whichever route or program writes to it. Tests try to break each with
plain SQL.
- It won't publish a question with contradictory statements or a wrong key. It marks the question for
  itself, in SQL that's tested and not proved. It takes two spellings for two groups, and doesn't look
  for negated or similar names.
- It won't publish a question with a part that's missing or of the wrong sort, such as a key that isn't
  a verdict. It doesn't check the limits on sizes and names. A program that writes questions has to
  keep to those, since the server can't read a list that has a question which breaks them.
- It refuses any change to the content of a question that has been published.
- It refuses a second mistake for one answer.

## What's only tested
- No reply to a candidate depends on a stored key, and outsiders' replies don't depend on what a draft
  says or on how a candidate answered. Each scene is played twice, with only that secret changed. Gaps
  in ids do show that other drafts and attempts exist.
- Both reports, with their filters, order and pages, equal a count of the feedback that candidates were
  given, on drawn runs of attempts. They still do once the stored mistakes are renamed, as if another
  build had saved them.
- Verdicts, and what the server and the database will publish, are compared with trying every world of
  three groups. Verdicts are also compared with the textbook counts of valid syllogisms, and drawn
  proofs are read back and checked a sentence at a time.
- Other tests cover how short proofs and counterexamples are, who may call each route, races and
  retries, and a search for a request that gets a 500.
- test/largest.py runs the largest questions and attempts through the built server, each in under a
  second. An attempt that's made to be slow has taken 1.2 s to save, and 0.5 s to read again.
