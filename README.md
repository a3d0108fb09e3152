# Syllogism Practice Checker

This is an HTTP service on Postgres where exam candidates practice "all, some and no" reasoning
questions. A tutor enters statements, conclusions and an answer key. The service marks each conclusion
`certain`, `impossible` or `undecided`, and won't publish a question that's wrong. A candidate who answers
gets a short proof or a tiny counterexample, and is shown the step where they went wrong. Tutors see
which mistakes recur.

## Trying it
You need Stet, curl and Postgres 14 or later. This serves http://127.0.0.1:8080, on a development
database that it creates:

```sh
ADMIN_TOKEN=only-for-trying-it-out stet run
```

Once it's listening, run this in another shell. It adds a tutor and a candidate, publishes a question
and answers it. The ids are those of a new database.

```sh
ADMIN_TOKEN=only-for-trying-it-out
call() { token=$1 route=$2; shift 2; curl -s "127.0.0.1:8080$route" -H "Authorization: Bearer $token" "$@"; }

call "$ADMIN_TOKEN" /accounts --json '{"name": "Tara", "role": "tutor"}'
call "$ADMIN_TOKEN" /accounts --json '{"name": "Chitra", "role": "candidate"}'
TUTOR=$(call "$ADMIN_TOKEN" /accounts/2/token -X POST | cut -d'"' -f4)
CANDIDATE=$(call "$ADMIN_TOKEN" /accounts/3/token -X POST | cut -d'"' -f4)

call "$TUTOR" /questions --json '{
  "title": "Poets", "groups_have_members": true,
  "statements": [{"form": "all", "subject": "poets", "predicate": "teachers"},
                 {"form": "some", "subject": "teachers", "predicate": "singers"}],
  "conclusions": [
    {"statement": {"form": "some", "subject": "teachers", "predicate": "poets"}, "key": "certain"},
    {"statement": {"form": "some", "subject": "poets", "predicate": "singers"}, "key": "undecided"}]}'
call "$TUTOR" /questions/1/publish -X POST

call "$CANDIDATE" /practice/1/attempts --json '{"answers": [
  {"verdict": "certain"},
  {"verdict": "certain", "steps": [
    {"from": [1, 2], "statement": {"form": "some", "subject": "poets", "predicate": "singers"}}]}]}'
call "$TUTOR" /mistakes/steps
```

The first answer is right, and gets a `proof`. The second is told that its step 1 is a `reversed_all`
of "all poets are teachers", and gets this `counterexample`:

    [{"member_of": ["teachers", "singers"], "not_member_of": ["poets"]},
     {"member_of": ["poets", "teachers"], "not_member_of": ["singers"]}]

The last call shows the tutor that one candidate has made that mistake.

## What's proved, and what's only tested
The reasoning is proved, for every question:
- Verdicts, pairs and the right option are never wrong, and only a right answer scores.
- Every proof is valid, and never reverses an all statement.
- Every counterexample satisfies all the statements and breaks the conclusion.
- The route for publishing lets no contradiction or wrong key through.
- When an attempt is graded, the step that's blamed is the first that doesn't follow.

What surrounds the reasoning is only tested. That includes the SQL and the JSON, who may see what, which
names count as one group, which kind of mistake is the likeliest, and that the code doesn't panic.
[The checks in detail](#the-checks-in-detail) has the rest.

## Routes
| Who | Route | What it does |
|-|-|-|
| Admin | `POST /accounts` | Adds a `candidate`, a `tutor` or an `admin`. An admin can also act as a tutor |
| | `POST /accounts/:id/token` | Issues a token, which ends the account's last one |
| Tutor | `POST /questions` | Saves a draft. Its `review` has any `name_problems`, and any contradiction or else each conclusion's verdict and whether the key agrees. With options, it also has any `right_option`, and the `pairs` |
| | `GET /questions`, `GET /questions/:id` | Their own questions, or one with its review |
| | `PUT /questions/:id`, `DELETE /questions/:id` | Replaces or deletes a draft |
| | `POST /questions/:id/publish` | Publishes it, or is 409 with the first code that applies: `two_spellings`, `negated_name`, `similar_names`, `contradictory`, `no_right_option` or `wrong_key` |
| | `POST /questions/:id/withdraw` | Hides it from candidates until it's published again |
| | `GET /mistakes`, `GET /mistakes/steps` | Mistakes on their questions, by kind or by exact step. Both take `?question_id=` and `?kind=` |
| Anyone signed in | `GET /practice`, `GET /practice/:id` | Published questions with their `results`, and without their keys |
| Candidate | `POST /practice/:id/attempts` | Takes one answer for each conclusion, or one option, and replies with a score and feedback |
| | `GET /attempts`, `GET /attempts/:id` | Their own attempts, or one with its feedback |
| Anyone | `GET /healthz` | Says whether the server is up |

A long list has a `next`, to pass as `?after=`, and takes a `?limit=`. To retry a write safely, send
an `Idempotency-Key` header.

## Questions and answers
A statement's `form` is `all`, `no`, `some` or `some_not`. NOTES.md has the limits on sizes, and the finer
rules for names, options and mistakes.

A review's `name_problems` is a list of `{"code", "names"}`, and any of them stops a question from being
published. A `negated_name` has "not" as its first word. `similar_names` are a name and the same with "s"
or "es" added, or with a final "y" turned into "ies". They aren't merged into one group.

An answer's `steps` are optional, and may only name the question's groups. A step's `from` cites lines by
number: the question's statements come first, and that answer's earlier steps follow them.

A mistake's `kind` is a guess at why it was made, and src/mistakes.stet lists the kinds. Without a faulty
step to point at, the mistake itself is a guess too, and has `is_inferred`.

## Possibilities, pairs and options
**A possibility** is a conclusion with `"is_possibility": true`, and reads like "some poets not being
judges is a possibility". It's `certain` if its statement can be true, or must be, and its only evidence
is then an `example`. Otherwise it's `impossible`, with its statement's proof and counterexample. It's
never `undecided`. A wrong verdict on a certain one is `missed_possibility`.

**A pair** is what "either I or II follows" is said of. Two conclusions are a pair if both are
undecided, they name the same two groups in either order, and they can't both be false, given the
statements and what's assumed about members. "Some poets are judges" and "no judges are poets" are a
pair, if both are undecided.

**Options.** A question may have two to six `options`, with a `key_option`. Options and conclusions are
numbered from 1. A conclusion's own `key` may then be left out, but has to be right if it's given.

    "options": [{"follow": [1]}, {"follow": [1], "either": [[2, 3]]}, {}, {"none_of_these": true}],
    "key_option": 2

An option is right if `follow` has just the certain conclusions and `either` just the pairs, in any
order. "None of these" is right if no other is. The `review` has any `right_option`, and the `pairs`
with their proofs. Candidates see each option's `number` and `text`, such as "only I and either II or
III follow".

An attempt may send `{"option": 2}` in place of `answers`, and scores 1 or 0. Its reply has the `option`,
the `right_option`, the `pairs`, and each conclusion's `explanation` and any inferred `mistake`.

## How a question has gone
Each question in `GET /practice` and `GET /practice/:id` has `results`:

    {"candidates": 3, "full_marks": 1, "chosen": [0, 0, 1, 2, 0]}

- `candidates` is how many candidates have attempted it.
- `full_marks` is how many of them scored all that they could. An unsound step costs no marks.
- `chosen` is only for a question with options, and counts those who chose each, in the options' order.
  A first attempt that sent `answers` isn't in it, but has full marks if every verdict was right.

Only a candidate's first attempt counts, which is the one with the lowest `id`. A refused attempt counts
for nothing. The counts are always up to date, outlast a withdrawal, and name nobody. The mistake reports
differ, since they count retries too.

**A candidate isn't shown `chosen` until they've attempted the question,** unless it's all zeros. Beside
`full_marks` it would give the answer away: above, only option 3 can be right.

## Running it in production
`stet release` writes the program to out/. It needs `DATABASE_URL` and a secret `ADMIN_TOKEN`, such as
`openssl rand -hex 16` prints. It also reads `HOST`, `PORT` and `HOSTS`, which lists the names that it
answers to. `ADMIN_TOKEN` always signs in account 1, the first admin, even after a token is issued for
that account.

## Known limits
- "Non-teachers", "the teachers" and "teachers." with a full stop are each a different group from
  "teachers", and get no warning. Nor do "man" beside "men", misspellings or look-alike letters.
- While few have answered, the results can tell one candidate how another did. They're up to date at once,
  and don't wait for a few candidates.
- `/healthz` doesn't look at the database, so it's 200 even while that can't be reached.
- Paging a report can miss a row whose count changes between pages.
- An old question with two spellings stays open with no warning, as the next section explains.

## Upgrading an older database
None of this matters to a database that began with this build.

**Old builds.** A build from before possibilities would mark them wrongly, so one won't start on a
database that this build has opened. Stop any that's still serving before tutors enter possibilities or
options.

**Old attempts** count in the results, and keep the mistakes that they were saved with. The proofs about
finding a mistake don't cover those.

**An old name that can't be seen,** since it has only invisible characters and spaces, still works. Its
question can be read, published and answered.

**Two spellings.** An early build could save a question that spells one group in two ways, such as
`king's men` and `king’s men`. It's marked as if they were two groups. If it was published, it stays open,
and its review shows no problem. Publishing it is refused with `two_spellings` until it's saved again, as
a new question if it isn't a draft.

On such a question, a name in a step means the spelling that it's closest to. If several are as close, it
means the one that comes first in the question. From the closest down, a spelling may differ:
1. In nothing.
2. Only in direction marks.
3. Also in case, or in runs of ordinary spaces.
4. Also in whether an accented letter is one character or two.
5. In more than that.

It's proved that a copied name is never taken for another spelling, and that a spelling in the first
three ranks always beats one in the last two. Which names differ only in case or spaces, and the other
choices, are only tested.

**Misread steps.** If an earlier build misread a step on such a question, the attempt now shows what the
same answer gets today. Its score stays, and the reports keep the row that they counted.

It's proved that an attempt at such a question blames a step just when one is unsound. The mistake has
that step's own words, quotes only lines that it cites, and is `wrong_lines` ("That's true, but…") only if
its explanation says `certain`. A stored mistake is checked for that on every reading, and gives way to
today's if it fails. That any other misreading is noticed, and that the rest keep their stored kinds, is
only tested.

## The checks in detail
### Proved
`stet prove --list-claims` prints the exact claims, whose words are defined in src/meaning.stet and
src/wording.stet. They don't cover what the routes do around the proved code, such as finding the right
question and attempt, saving the score and the mistakes, and putting the reply together. These add to the
list near the top.

| Subject | What's proved | What's only tested |
|-|-|-|
| Evidence | Statements are called contradictory just when they are. Every conclusion that isn't certain gets a counterexample, with a member in each group if that's assumed. Every certain possibility gets a true example. A proof quotes statements by their true numbers, and assumes members only if the question does. | Proofs and counterexamples are short, and pairs are in order. |
| Names | Giving each group one spelling merges only names that match, and changes nothing else. `name_problems` is empty just when no name is negated or similar. | The right names count as matching, negated or similar, and are listed. Direction marks are dropped. |
| Publishing | A question passes the check just when each group has one spelling, no name is negated or similar, the statements agree, and every key and any `key_option` is right. | Refusals come in order, and malformed options aren't saved. |
| Scores | An attempt is graded just when it fits its question, and each answer or option scores just when it's right. A right answer with sound steps gets no mistake, and nor does the right option. | An option's text says what the option means. |
| Mistakes | A step is judged on just the lines that it cites, and on what's assumed about members. An answer's mistake quotes the candidate's own unsound inference, or the sound inference or possibility that they missed, with the sort of lines that its kind is about. | A misreading is noticed, the quoted lines explain it, and it's the likeliest, with the shortest chain. |
| Wrong options | They get the mistakes that NOTES.md lists. A `false_either` has a counterexample just when one exists. | The `to` of a pair's mistake is right. |
| Reading an attempt again | If each group has one spelling, each conclusion shows just its stored mistake. No step but the first unsound one is ever pointed at. | The reports count those same mistakes. |
| Results | They're added up rightly from the database's counts. A reader who is yet to answer can't tell from them which options were chosen. | The database counts each first attempt once, and finds who is yet to answer. |
| Keys | They don't affect how a question is shown for practice, or whether an attempt is accepted. | No reply to a candidate depends on a stored key. |
| Access | Only staff can add an account or issue a token. | Only admins are staff, and drafts, attempts and reports reach only their owners. |

### Checked by the database
The database keeps these rules, whichever route or program writes to it. Its SQL is tested and not proved.
- It won't publish a question with contradictory statements or a wrong key, or one whose `key_option`
  isn't its only right option. It takes two spellings for two groups, and doesn't look for negated or
  similar names. It ignores members that the service doesn't read, such as an option's `label`, though
  over HTTP they're 400.
- It won't publish a question with two names that differ only by direction marks (U+200E and U+200F).
- It won't publish a question with a part that's missing or of the wrong sort, such as a key that isn't
  a verdict. It doesn't check the limits on sizes and names, or that options don't repeat themselves or
  each other. A program that writes questions has to keep to those, since the server can't read a list
  that has a question which breaks them.
- It refuses any change to the content of a question that has been published.
- It refuses a second mistake for one conclusion of an attempt.

### Other tests
- Outsiders' replies don't depend on what a draft says, on who made an attempt, on a retry or on which
  wrong verdict was given. Gaps in ids do show that other drafts and attempts exist, and `results` show
  whether a first attempt got full marks and which option it chose.
- Marking and publishing are compared with trying every world of three groups, and the results and
  reports with a plain count. Other tests try races and retries, and search for a request that gets a 500.
- The scripts in test/ time the built server. Their largest questions and attempts each take under a
  second, though an attempt that was made to be slow has taken 1.2 s. A page's time grows with its first
  attempts, and 40,000 take about 0.2 s. So does a class of 200 that has used every retry, which
  slow/most_retries.sh tries.
