# Syllogism Practice Checker

An HTTP service on Postgres for practicing "all, some and no" reasoning questions. Tutors enter
statements, conclusions and an answer key. The service marks each conclusion `certain`, `impossible`
or `undecided`, and won't publish a question that's wrong. Candidates answer, and get a short proof or
a tiny counterexample, with the step where they went wrong. Tutors see which mistakes recur.
A question may be set as a paper sets it, with possibilities and options.

## Running it
Postgres 14 or later has to be installed.

    export ADMIN_TOKEN=$(openssl rand -hex 16)
    stet run        # serves http://127.0.0.1:8080, on a development database

For production, `stet release` writes the program to out/. It needs `ADMIN_TOKEN` and `DATABASE_URL`,
and also reads `HOST`, `PORT` and `HOSTS` (the names that it answers to). `ADMIN_TOKEN` always signs in
account 1, the first admin, even after a token is issued for that account. A build from before
possibilities would mark them wrongly, so one won't start on a database that this build has opened.
Stop any that's still serving before tutors enter possibilities or options.

In another shell with the same `ADMIN_TOKEN`, on a new database:

```sh
call() { token=$1 route=$2; shift 2; curl -s "127.0.0.1:8080$route" -H "Authorization: Bearer $token" "$@"; }

call "$ADMIN_TOKEN" /accounts --json '{"name": "Tara", "role": "tutor"}'
call "$ADMIN_TOKEN" /accounts --json '{"name": "Chitra", "role": "candidate"}'
TUTOR=$(call "$ADMIN_TOKEN" /accounts/2/token -X POST | cut -d'"' -f4)
CANDIDATE=$(call "$ADMIN_TOKEN" /accounts/3/token -X POST | cut -d'"' -f4)

call "$TUTOR" /questions --json '{
  "title": "Poets", "groups_have_members": true,
  "statements": [{"form": "all", "subject": "poets", "predicate": "teachers"},
                 {"form": "some", "subject": "teachers", "predicate": "singers"}],
  "conclusions": [
    {"statement": {"form": "some", "subject": "teachers", "predicate": "poets"}, "key": "certain"},
    {"statement": {"form": "some", "subject": "poets", "predicate": "singers"}, "key": "undecided"}]}'
call "$TUTOR" /questions/1/publish -X POST

call "$CANDIDATE" /practice/1/attempts --json '{"answers": [
  {"verdict": "certain"},
  {"verdict": "certain", "steps": [
    {"from": [1, 2], "statement": {"form": "some", "subject": "poets", "predicate": "singers"}}]}]}'
call "$TUTOR" /mistakes/steps
```

The first answer is right, and gets a `proof`. The second is told that its step 1 is a `reversed_all`
of "all poets are teachers", and gets this `counterexample`:

    [{"member_of": ["teachers", "singers"], "not_member_of": ["poets"]},
     {"member_of": ["poets", "teachers"], "not_member_of": ["singers"]}]

## Possibilities, pairs and options
**A possibility** is a conclusion with `"is_possibility": true`, and reads like "some poets not being
judges is a possibility". It's `certain` if its statement can be true, or must be, and its only evidence
is then an `example`. Otherwise it's `impossible`, with its statement's proof and counterexample. It's
never `undecided`. A wrong verdict on a certain one is `missed_possibility`.

**A pair** is what "either I or II follows" is said of. Two conclusions are a pair if both are
undecided, they name the same two groups in either order, and they can't both be false, given the
statements and what's assumed about members.
- "Some poets are judges" and "no judges are poets" are a pair, if both are undecided.
- "All poets are judges" and "no poets are judges" aren't, if some poets may be judges and others not.
- "Some poets are judges" and "some poets are not judges" are a pair only if there have to be poets.
- Conclusions that name different groups never are, even if they can't both be false.

**Options.** A question may have two to six `options`, with a `key_option`. Options and conclusions are
numbered from 1. A conclusion's own `key` may then be left out, but has to be right if it's given.

    "options": [{"follow": [1]}, {"follow": [1], "either": [[2, 3]]}, {}, {"none_of_these": true}],
    "key_option": 2

An option is right if `follow` has just the certain conclusions and `either` just the pairs, in any
order. "None of these" is right if no other is. The `review` has any `right_option`, and the `pairs`
with their proofs. Candidates see each option's `number` and `text`, such as "only I and either II or
III follow".

An attempt may send `{"option": 2}` in place of `answers`, and scores 1 or 0. Its reply has the `option`,
the `right_option`, the `pairs`, and each conclusion's `explanation` and any inferred `mistake`:
- A conclusion that's wrongly in `follow` gets what answering `certain` would, and one that's wrongly
  left out gets what answering `undecided` would.
- Then, in ascending order, a pair that's left out is `missed_either`, and one that's wrongly listed is
  `false_either`. It goes on the earlier conclusion, if neither has a mistake yet. A `false_either` has a
  `counterexample` that breaks both, if one exists.
- "None of these" gets no mistake.

## How a question has gone
Each question in `GET /practice` and `GET /practice/:id` has `results`:

    {"candidates": 3, "full_marks": 1, "chosen": [0, 0, 1, 2, 0]}

- `candidates` is how many candidates have attempted it.
- `full_marks` is how many of them scored all that they could. An unsound step costs no marks.
- `chosen` is only for a question with options, and counts those who chose each, in the options' order.
  A first attempt that sent `answers` isn't in it, but has full marks if every verdict was right.

Only a candidate's first attempt counts, which is the one with the lowest `id`. A refused attempt counts
for nothing. The counts are always up to date, include attempts that older builds saved, outlast a
withdrawal, and name nobody. The mistake reports differ, since they count retries too.

**A candidate isn't shown `chosen` until they've attempted the question,** unless it's all zeros. Beside
`full_marks` it would give the answer away: above, only option 3 can be right.

## Old questions with two spellings
An early build could publish a question that spells one group in two ways, such as `king's men` and
`king’s men`. It's marked as if they were two groups. A name in a step means the spelling that it's
closest to:
1. One that it copies.
2. Or else one that it differs from only in case or in runs of ordinary spaces.
3. Or else one that it also differs from in whether an accented letter is one character or two.

**Where that doesn't tell which is meant, it's the first.** That is, of the spellings that are as close
as any, it's the one that comes first in the question.

If an earlier build misread a step on such a question, the attempt now shows what the same answer gets
today. Its score stays, and the reports keep the row that they counted.

## Routes
| Who | Route | What it does |
|-|-|-|
| Admin | `POST /accounts` | Adds a `candidate`, a `tutor` or an `admin`. An admin can also act as a tutor |
| | `POST /accounts/:id/token` | Issues a token, which ends the account's last one |
| Tutor | `POST /questions` | Saves a draft. Its `review` has any `name_problems`, and any contradiction or else each conclusion's verdict and whether the key agrees. With options, it also has any `right_option`, and the `pairs` |
| | `GET /questions`, `GET /questions/:id` | Their own questions, or one with its review |
| | `PUT /questions/:id`, `DELETE /questions/:id` | Replaces or deletes a draft |
| | `POST /questions/:id/publish` | Publishes it, or is 409 with the first code that applies: `two_spellings`, `negated_name`, `similar_names`, `contradictory`, `no_right_option` or `wrong_key` |
| | `POST /questions/:id/withdraw` | Hides it from candidates until it's published again |
| | `GET /mistakes`, `GET /mistakes/steps` | Mistakes on their questions, by kind or by exact step. Both take `?question_id=` and `?kind=` |
| Anyone signed in | `GET /practice`, `GET /practice/:id` | Published questions with their `results`, and without their keys |
| Candidate | `POST /practice/:id/attempts` | Takes one answer for each conclusion, or one option, and replies with a score and feedback |
| | `GET /attempts`, `GET /attempts/:id` | Their own attempts, or one with its feedback |
| Anyone | `GET /healthz` | Says whether the server is up |

- A statement's `form` is `all`, `no`, `some` or `some_not`.
- `name_problems` is a list of `{"code", "names"}`, and any of them stops a question from being published.
  A `negated_name` has "not" as its first word. `similar_names` are a name and the same with "s" or "es"
  added, or with a final "y" turned into "ies". They aren't merged. Nothing else is looked for, so "man"
  and "men", misspellings and look-alike letters go unnoticed, and are marked as different groups.
- The direction marks U+200E and U+200F are ignored anywhere in a name, in a question or a step. They
  don't count toward its length, and it's saved without them. Other characters that set the
  direction of text are 400, as are control characters.
- Saving a question is 400 if a name has nothing but invisible characters and spaces. One that an earlier
  build saved with such a name can still be read, published and answered.
- `steps` are optional. A step's `from` cites lines by number: the question's statements come first,
  and that answer's own steps follow them.
- Without a faulty step to point at, the mistake behind a wrong verdict is a best guess, and has
  `is_inferred`. A mistake's kind is always a guess at why it was made. src/mistakes.stet lists them.
- `reversed_all` is also reading a chain backward, as in going from "all a are b" and "all b are c" to
  "all c are a". Its `from` then has the shortest chain that explains the mistake, in the chain's order.
- A long list has a `next`, to pass as `?after=`, and takes a `?limit=`. To retry a write safely, send
  an `Idempotency-Key` header.

## Known limits
- "Non-teachers", "the teachers" and "teachers." with a full stop are each a different group from
  "teachers", and get no warning.
- While few have answered, the results can tell one candidate how another did. They're up to date at once,
  and don't wait for a few candidates.
- `/healthz` doesn't look at the database, so it's 200 even while that can't be reached.
- Paging a report can miss a row whose count changes between pages.
- An old question with two spellings stays open. Its review shows no problem, and only publishing it again
  says so, with `two_spellings`.

## What's proved
These hold for every question. src/meaning.stet and src/wording.stet define their words. All of them
share two gaps, which are only tested:
- That the code returns an answer, and doesn't panic.
- What the routes do around the proved code: finding the right question and attempt, saving the score
  and the mistakes, and putting the reply together, with all of the SQL and JSON.

**Verdicts and evidence**
- Each verdict is right, whether or not groups are assumed to have members. Statements are called
  contradictory just when they are.
- Every conclusion that isn't certain gets a counterexample. It satisfies all the statements, gives
  each group a member if that's assumed, and breaks the conclusion.
- A certain possibility gets an example, which satisfies all the statements and its own. An impossible
  one gets its statement's proof and counterexample.
- Every proof is valid, sentence by sentence, and never reverses an all statement. It quotes statements
  by their true numbers, and says that every group has members only if the question assumes so.
- Two conclusions are listed as a pair just when they are one, so never if both can be false. Each pair
  comes with its proof. The pairs' order is only tested.
- The `right_option` is the one option that's right, and there's none just when no option is. An option's
  text, and which options can be saved, are only tested.

**Saving and publishing**
- Giving each group one spelling changes nothing else in a question, and merges only names that match.
  Dropping its direction marks first is only tested.
- A question passes the check for publishing just when all of these hold, and the route publishes no other:
  - Each group is spelled in one way, and no name is negated or similar to another.
  - The statements agree, and every key is right.
  - If there are options, exactly one is right, and that's the `key_option`.
- `name_problems` is empty just when no name is negated or similar to another.
- Which names count as matching, negated or similar is only tested. So are what `name_problems` lists,
  and which refusal comes first.

**Scores**
- Answers are graded just when there's one for each conclusion, and their steps cite only earlier lines
  and name only the question's groups. An option is graded just when the question has it.
- An answer scores just when its verdict is right, and an option just when it's the right one.
- Each conclusion's feedback has that conclusion's own evidence.

**Mistakes in an attempt that this build graded.** An older attempt keeps the mistakes that it was saved
with, and these rules don't cover those.
- A step is judged on just the lines that it cites, by the numbers that the candidate was shown, and on
  what's assumed about members. A name that it copies from the question is never taken for another group,
  and one that differs from a spelling only in case or ordinary spaces is never taken for a spelling that
  differs in more. Which names differ only so, and the choice among other spellings, are only tested.
- The step that's blamed is the first that doesn't follow. A right answer with sound steps is blamed for
  nothing, and nor is the right option.
- For a faulty step, or a wrong `certain` or `impossible`, `to` is what the candidate asserted, and it
  doesn't follow from `from`. That has only lines which the step cited, or for a verdict, the question's
  statements.
- For a wrong `undecided`, `from` and `to` are a sound inference that settles the conclusion.
- A certain possibility is the exception to those two. A wrong verdict on one, with sound steps, gets
  `missed_possibility`, and nothing else does.
- A mistake quotes the sort of lines that its kind is about. For `reversed_all`, that's one all statement
  or one chain in order. For `assumed_members`, it's lines that would prove `to` if a group had members.
- A wrong option gets the mistakes that "Possibilities, pairs and options" lists. A `false_either` has a
  counterexample to both conclusions just when there is one. The `to` of a pair's mistake is only tested.
- Choosing among the kinds is only tested: that a misreading is noticed at all, that the quoted lines
  explain it, and that it's the likeliest, with the shortest chain.

**Reading an attempt again**
- Whichever build saved it, each conclusion shows just the mistake that's stored for it, with that kind's
  advice, unless its question spells a group in two ways.
- On such a question, a step is blamed just when one is unsound. The mistake has that step's own words,
  quotes only lines that it cites, and is `wrong_lines` ("That's true, but…") only if its explanation says
  `certain`. A stored mistake is checked for that on every reading, and gives way to today's if it fails.
  That any other misreading is noticed, and that the rest keep their stored kinds, is only tested.
- No step but an answer's first unsound one is ever pointed at.

**Results**
- `candidates`, `full_marks` and each option's count in `chosen` are added up rightly from the database's
  counts. Those counts are only tested: that each candidate is in them once, by their first attempt, under
  the right question, and with full marks only if they scored them.
- `chosen` is left out just when there are no options, or when the reader is yet to answer and someone's
  choice has been counted. Such a reader can't tell from the `results` which options were chosen. Finding
  who is yet to answer is only tested.

**Keys and access**
- A question's keys don't affect how it's shown for practice, or whether an attempt is accepted. The
  routes for practice work out the answer only to save or show an attempt. That a refusal's words don't
  depend on a key is only tested.
- Only staff can add an account or issue a token. That only admins are staff is only tested, as is who
  may see which drafts, attempts and reports.

## What's checked at run time
The database keeps these rules, whichever route or program writes to it. Tests try to break each with
plain SQL.
- It won't publish a question with contradictory statements or a wrong key, or one whose `key_option`
  isn't its only right option. It marks the question for itself, in SQL that's tested and not proved. It
  takes two spellings for two groups, and doesn't look for negated or similar names. Members that the
  service doesn't read, such as an option's `label`, make no difference to it. Over HTTP they're 400.
- It won't publish a question with two names that differ only by direction marks (U+200E and U+200F).
- It won't publish a question with a part that's missing or of the wrong sort, such as a key that isn't
  a verdict. It doesn't check the limits on sizes and names, or that options don't repeat themselves or
  each other. A program that writes questions has to keep to those, since the server can't read a list
  that has a question which breaks them.
- It refuses any change to the content of a question that has been published.
- It refuses a second mistake for one conclusion of an attempt.

## What's only tested
- No reply to a candidate depends on a stored key, and outsiders' replies don't depend on what a draft
  says, on which candidate made an attempt, on a retry or on which wrong verdict was given. Each scene is
  played twice, with only that secret changed. Gaps in ids do show that other drafts and attempts exist,
  and `results` show whether a first attempt got full marks and which option it chose.
- After each of a drawn run of attempts, the `results` equal a count of the first ones that were taken.
- Both reports, with their filters, order and pages, equal a count of the feedback that candidates were
  given, on drawn runs of attempts. They still do once the stored mistakes are renamed, as if another
  build had saved them.
- Verdicts, pairs, an option's score and mistakes, and what the server and the database will publish,
  are compared with trying every world of three groups. Verdicts are also compared with the textbook
  counts of valid syllogisms, and drawn proofs are read back and checked a sentence at a time.
- Other tests cover how short proofs and counterexamples are, who may call each route, races and
  retries, and a search for a request that gets a 500.
- test/largest.py runs the largest questions and attempts through the built server, each in under a
  second. An attempt that's made to be slow has taken 1.2 s to save, and 0.5 s to read again.
  It also reads a full page of practice that a class of 200 has tried five times each, which it sets up
  with `psql`. slow/most_retries.sh makes that 100 times each, and the page then takes about 0.2 s.
  Crowds of up to 20,000 who have tried some of a page's questions are timed too, before and after the
  database analyzes its tables. A page's time grows with its first attempts, and 40,000 take about 0.2 s.
