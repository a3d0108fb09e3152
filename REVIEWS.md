# Reviews

## 2027-01-08, at b76a43f
One small bug, which no HTTP caller can reach. No wrong verdict, lost attempt or leak was found.

### What was tried
All of it was on the built server and Postgres 15.
- 4,000 drawn questions of up to five groups, with possibilities and options, and 17,628 attempts at them.
  Verdicts, pairs, scores, blamed steps, examples, counterexamples, `results` and both reports all agreed
  with a separate model.
- Strangers, other tutors and other candidates on what isn't theirs. Odd names, titles, numbers and cursors.
- Repeated keys, 200 candidates at once, and races across two servers: for the last retry, with one key,
  and between publishing and editing. A `kill -9` amid 1,800 retried attempts lost and doubled none.
- A full page that a class of 200 had attempted took about 0.1 s, even with stale statistics. The slowest
  of 72 attempts of 200 steps took 1.1 s, and the reports took 1.2 s on a million mistakes.

### Bug: the database publishes a wrong `key_option` if the right option has an extra member
**Input.** With a tutor as account 2, another program, such as an importer that keeps a paper's labels, runs:

```sql
insert into question (tutor_id, content) values (2, '{
  "title": "T", "groups_have_members": true,
  "statements": [{"form": "all", "subject": "poets", "predicate": "teachers"}],
  "conclusions": [{"statement": {"form": "some", "subject": "teachers", "predicate": "poets"}}],
  "options": [{"follow": [1], "label": "a"}, {"none_of_these": true}], "key_option": 2}') returning id;
update question set status = 'published' where id = …;
```

**Right answer.** The update is refused, as it is without `label`. Conclusion I follows, so the key is wrong.
SPEC.md and rules 4 and 11 of NOTES.md forbid publishing it. README.md says that the database won't,
"whichever route or program writes to it", and extra members aren't among its exceptions.

**What it did.** It published the question, and `GET /practice/:id` offers "I follows" and "none of these".
The tutor reads `published`, `key_option` 2 and `right_option` 1. Choosing the key scores 0, so candidates
are still marked rightly. With the right key, 1, the same update is refused.

### For the owner to decide
These aren't counted as bugs, but each was seen, and could hurt a user.
1. **Should "non-teachers" be refused, as "not teachers" is?** "All poets are teachers" beside "some poets
   are non-teachers" is published with no `name_problems`, though it reads as a contradiction. So is "some
   poets are not teachers." with a pasted full stop, "the teachers", "man" beside "men", and a look-alike
   letter. README.md says that nothing else is looked for. A name that's only a zero-width space is
   published too.
2. **Should the database check the limits on sizes?** README.md says that it doesn't. Once another program
   had published a title of 201 characters, `GET /practice` was 500, as were its tutor's list and withdrawing
   it. Withdrawing it in SQL mends practice. But the tutor's list stays 500, and the database refuses to
   change or delete the row.
3. **Should `results` wait for a few candidates?** NOTES.md asks this too. When only A and B have answered,
   A reads `"chosen": [0, 0, 1, 1, 0]` and `"full_marks": 1`, and so knows B's option and score.
4. **Is 3 to 4 s too slow for a page of mostly new questions?** Of 100 published questions, 20,000
   candidates each tried the first two twice, in random order. `GET /practice` then took that long on every
   read, before and after Postgres's next analyze. So did 2,000 candidates with 20 tries each, set up in SQL.
   Most other mixes of that size or larger took a second or less. The ticket's bound is only for a class of 200.
5. **May a page of `GET /mistakes/steps` miss a row?** With two rows and `?limit=1`, a second candidate made
   the second row's mistake between the pages. It moved to the top, so neither page had it.
