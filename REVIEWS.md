# Reviews

## 2027-01-08, at b76a43f
One small bug, which no HTTP caller can reach. No wrong verdict, lost attempt or leak was found.

### What was tried
All of it was on the built server and Postgres 15.
- 4,000 drawn questions of up to five groups, with possibilities and options, and 17,628 attempts at them.
  Verdicts, pairs, scores, blamed steps, examples, counterexamples, `results` and both reports all agreed
  with a separate model.
- Strangers, other tutors and other candidates on what isn't theirs. Odd names, titles, numbers and cursors.
- Repeated keys, 200 candidates at once, and races across two servers: for the last retry, with one key,
  and between publishing and editing. A `kill -9` amid 1,800 retried attempts lost and doubled none.
- A full page that a class of 200 had attempted took about 0.1 s, even with stale statistics. The slowest
  of 72 attempts of 200 steps took 1.1 s, and the reports took 1.2 s on a million mistakes.

### Bug: the database publishes a wrong `key_option` if the right option has an extra member
**Input.** With a tutor as account 2, another program, such as an importer that keeps a paper's labels, runs:

```sql
insert into question (tutor_id, content) values (2, '{
  "title": "T", "groups_have_members": true,
  "statements": [{"form": "all", "subject": "poets", "predicate": "teachers"}],
  "conclusions": [{"statement": {"form": "some", "subject": "teachers", "predicate": "poets"}}],
  "options": [{"follow": [1], "label": "a"}, {"none_of_these": true}], "key_option": 2}') returning id;
update question set status = 'published' where id = …;
```

**Right answer.** The update is refused, as it is without `label`. Conclusion I follows, so the key is wrong.
SPEC.md and rules 4 and 11 of NOTES.md forbid publishing it. README.md says that the database won't,
"whichever route or program writes to it", and extra members aren't among its exceptions.

**What it did.** It published the question, and `GET /practice/:id` offers "I follows" and "none of these".
The tutor reads `published`, `key_option` 2 and `right_option` 1. Choosing the key scores 0, so candidates
are still marked rightly. With the right key, 1, the same update is refused.

### For the owner to decide
These aren't counted as bugs, but each was seen, and could hurt a user.
1. **Should "non-teachers" be refused, as "not teachers" is?** "All poets are teachers" beside "some poets
   are non-teachers" is published with no `name_problems`, though it reads as a contradiction. So is "some
   poets are not teachers." with a pasted full stop, "the teachers", "man" beside "men", and a look-alike
   letter. README.md says that nothing else is looked for. A name that's only a zero-width space is
   published too.
2. **Should the database check the limits on sizes?** README.md says that it doesn't. Once another program
   had published a title of 201 characters, `GET /practice` was 500, as were its tutor's list and withdrawing
   it. Withdrawing it in SQL mends practice. But the tutor's list stays 500, and the database refuses to
   change or delete the row.
3. **Should `results` wait for a few candidates?** NOTES.md asks this too. When only A and B have answered,
   A reads `"chosen": [0, 0, 1, 1, 0]` and `"full_marks": 1`, and so knows B's option and score.
4. **Is 3 to 4 s too slow for a page of mostly new questions?** Of 100 published questions, 20,000
   candidates each tried the first two twice, in random order. `GET /practice` then took that long on every
   read, before and after Postgres's next analyze. So did 2,000 candidates with 20 tries each, set up in SQL.
   Most other mixes of that size or larger took a second or less. The ticket's bound is only for a class of 200.
5. **May a page of `GET /mistakes/steps` miss a row?** With two rows and `?limit=1`, a second candidate made
   the second row's mistake between the pages. It moved to the top, so neither page had it.

## 2027-01-08, a second look, at 846f076
Two small bugs. Both need a question that an early build published with one group spelled in two ways, so a
database that began with this build has neither. The bug above wasn't tried again, and the code is the same.

### What was tried
All of it was on the built server and Postgres 15, where the review above didn't look.
- **Real upgrades.** Five earlier builds (dc37460, 8c8d798, ba46cf0, a624d6c and 82c8190) and then this one
  wrote 246 published questions and 2,913 attempts to one database. This build read every attempt as it was first
  given, but for 15 answers on questions with two spellings. Repeated keys, `results` and `GET /mistakes/steps`
  were all right. The four builds from before possibilities then refused to start, as README.md says.
- **A failing database.** 900 attempts were retried with their keys through 843 failures, while connections were
  cut at random. None was lost or doubled. An outage, a `pg_dump` and restore, and a kill in the middle of the
  last migration did no harm.
- **What's only tested.** The kinds and quoted lines of 20,705 mistakes were compared with a separate model. They
  differed on 24, which got `unsupported` or `unproved_as_false` where the model had `assumed_members`, for a group
  that only the conclusion names. Of 10,274 counterexamples, 98% were the smallest possible, and none had over
  two individuals to spare. All 1,098 options of up to four conclusions read back rightly from their text.
- Misspelled and repeated JSON fields, names with SQL's array syntax or in Indian scripts, and keys reused across
  callers, questions, a deletion and a withdrawal. A class of 200 sat 30 questions, and 50 connections imported
  one tutor's questions at once, with no failure.

### Bug 1: a sound step is blamed if it capitalizes a group's second spelling
**Input.** On build 8c8d798, publish this question, which assumes members. Only the first apostrophe is plain.
- Statements: all `king's men` are poets; all `king’s men` are judges.
- Conclusion: some judges are `king’s men` (certain).

A candidate answers `certain`, with one step from line 2 to "some judges are `King’s men`", with the curly
apostrophe and a capital K. That build finds no mistake. Upgrade to this build and read the attempt again. Then have
another candidate send the same answer.

**Right answer.** No mistake, either time. Case doesn't matter in a name, and the step follows from line 2 whether
the two spellings are one group or two. Rule 5 says that a sound step is never blamed. Rule 7 says that an
attempt's mistakes don't change, and its exception doesn't apply, since the earlier build read this step rightly.

**What it did.** Both attempts blame step 1 as `unsupported`, from "all king’s men are judges" to "some judges
are king's men", with a counterexample. So the old attempt has gained a mistake that isn't in the reports, and the
new one is counted there. With a small k there's no mistake. The scores are right.

### Bug 2: an old attempt says "That's true" of a step, beside a counterexample to it
**Input.** Here `~` is a no-break space. On build dc37460, publish this question, which assumes members.
- Statements: all `art teachers` are poets; all `art~teachers` are judges.
- Conclusion: some judges are `art~teachers` (certain).

On build 8c8d798, a candidate answers `certain`, with one step from line 2 to "all `art~teachers` are poets". That
build misreads the name as the first spelling, and says `wrong_lines`. Upgrade to this build and read the attempt.

**Right answer.** `unsupported`, which is what the same answer gets today. Rule 7 says that where an earlier build
misread a step, the attempt shows "that answer's true mistake or none".

**What it did.** It shows `wrong_lines`, with "That's true, but it needs a line that the step doesn't cite". The
same mistake's `explanation` calls the step `undecided`, and gives a counterexample.

### For the owner to decide
These aren't counted as bugs, but each was seen, and could hurt a user. The numbers go on from those above.

6. **Should tutors be told of published questions with two spellings?** "All king's men are poets" beside "no
   king’s men are poets", published by 8c8d798, is still open for practice. Its review has no `name_problems` and
   no contradiction. Only asking to publish it again says `two_spellings`.
7. **Should one candidate be able to slow everyone?** NOTES.md says that no rate is limited. While one candidate
   sent the largest attempts, 30 at a time, another's read of a question took up to 4.6 s, and an ordinary attempt
   up to 6.3 s. On a question of an exam's size, the same flood slowed a read only to 0.06 s.
8. **Should `/healthz` look at the database?** README.md says that it tells whether the server is ready. It was
   200 `ok` all through a minute in which the database couldn't be reached and `GET /practice` was 503.
9. **Is a warning enough for an old build that's still serving?** README.md says to stop it. Left running, a624d6c
   posed a new possibility as a plain statement, and scored the right answer 0. This build then shows that attempt
   with `score` 0, `is_correct` true and a `reversed_all`, and counts it in `results` as short of full marks.
10. **Should a direction mark in a name be ignored?** NOTES.md says that invisible characters are. But "poets" with
    a pasted U+200E or U+200F is 400, "must have 1 to 60 printable characters, with no space at either end", and
    the tutor can't see what's wrong with it.
