# Notes

## Open questions about the spec
None.

## Rules that must always hold
1. A verdict is never wrong. A certain conclusion is true whenever the statements are, an impossible
   one is then always false, and an undecided one can go either way. A possibility is certain if its
   statement can be true, and otherwise impossible.
2. Every counterexample satisfies all the statements and breaks the conclusion.
3. A proof never reverses an all statement.
4. A question with contradictory statements or a wrong answer key is never published, and a question
   never changes once it has been published.
5. A candidate is never blamed for a sound step, and is shown the first step that isn't sound.
6. Nobody sees another tutor's drafts or another candidate's attempts, and a candidate sees no key
   before answering.
7. A tutor's report counts each mistake once, as the candidate was told of it. An attempt shows the same
   mistakes whenever it's read, whichever build saved it, and the report counts just those. The one
   exception is where an earlier build misread a step, on a question that spells a group in two ways.
   The attempt then shows that answer's true mistake or none. Its score stays, and the reports keep
   every row.
8. Only an admin adds an account or issues a token.
9. No route publishes a question with a group whose first word is "not", or with one whose name is
   another's with "s" or "es" added, or with a final "y" turned into "ies".
10. What `reversed_all` quotes is one all statement or one chain, from the lines that were cited.
11. A published question with options has exactly one right option, and that's its key.
12. Two conclusions that can both be false are never called a pair, and a possibility's example
    satisfies all the statements and its own.
13. A candidate is shown neither the right option nor the pairs before answering. So once anyone's choice
    of an option has been counted, a candidate's `results` have no `chosen` until they've attempted that
    question.
14. A candidate counts once in a question's results, by their first attempt, however often they try it.
15. The results never name a candidate.
16. A mistake's advice never calls a step true that its explanation breaks.
17. A pasted direction mark never makes one group into two.

## Other rules
- A question has a title of up to 200 characters, 1 to 20 statements and 1 to 10 conclusions. A group's
  name has up to 60 characters, and an answer up to 20 steps.
- A tutor may keep 10,000 questions, and a candidate may try each question 100 times.
- "Some" means at least one, and perhaps all.
- A conclusion may be in several pairs. A possibility is never in one, since it's never undecided.
  "Some poets are poets" and "no poets are poets" count as naming the same two groups.
- An option is "none of these" or has lists, and saving one that's both is 400. So is `[2, 2]` as a pair,
  or `[2, 3]` beside `[3, 2]`. A false `none_of_these` or `is_possibility` is the same as leaving it out,
  as is an empty list, and a tutor's question is shown without them.
- A conclusion without a `key` has no `key` or `is_key_right` in the review.
- An option's text has its conclusions in ascending order, and then its pairs. Of three or more
  conclusions it may say "all follow" or "none follows", and of a single one "I follows" or "I does not
  follow".
- Sending `answers` to a question with options gets no `right_option` or `pairs`.
- A certain possibility can't be false, so a `false_either` that names one has no counterexample.
- `groups_have_members` has no default. It covers a group that only a conclusion names.
- Without that assumption, "all poets are teachers" and "no poets are teachers" don't contradict each
  other, since there may be no poets. A counterexample may then be an empty list, with nobody in it.
- Names that differ only in case or spacing are one group, spelled as it first appears. Any run of
  spaces counts as one, even a no-break space. Invisible characters are ignored, and a curly apostrophe
  or a no-break hyphen matches a plain one. "Poet" and "poets" are two, and so are "a head" and "ahead".
- A question that an earlier build saved may spell one group in two ways. It can't be published
  (`two_spellings`) until it's saved again, as a new question if it isn't a draft.
- A name that's just "not" is negated too. `name_problems` gives each name as it was first spelled, and
  puts similar pairs in the order of their earlier names. A refusal quotes all the names for its code.
- A question that's already published stays open whatever its names are. Asking to publish it again is
  refused if they mislead, which doesn't withdraw it.
- A name can't begin or end with a space, even behind a direction mark, and a step can only name the
  question's groups.
- A draft may have misleading names, be contradictory or have a wrong key, so that its tutor can read
  the review and mend it.
- A step is sound if it follows from the lines that it cites, however long the leap. Steps needn't
  reach the conclusion.
- The score for `answers` counts right verdicts. A right verdict with an unsound step scores, but the mistake is
  still shown and counted.
- An attempt adds at most one mistake for each conclusion to the reports, and every attempt counts.
  Reports lead with what the most candidates got wrong, and don't name them.
- One misreading is looked for behind a mistake. Assuming members ranks first, then reversing one all
  statement, then reversing the shortest chain that explains it, and then the others.
- A mistake keeps the `kind`, `from` and `to` that it was saved with, apart from rule 7's exception. Its
  advice is today's for that kind.
- Sending `answers` to a question with options is enough to be shown its `chosen`, and a refused attempt
  isn't. Every tutor and admin is shown it, whoever wrote the question.
- Withdrawing a question keeps its attempts, its mistakes and its results.
- Every candidate sees every published question. No rate of requests is limited.
