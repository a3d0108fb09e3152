# Notes

## Rules that must always hold
1. A verdict is never wrong. A certain conclusion is true whenever the statements are, an impossible
   one is then always false, and an undecided one can go either way. A possibility is certain if its
   statement can be true, and otherwise impossible.
2. Every counterexample satisfies all the statements and breaks the conclusion. A possibility's example
   satisfies all the statements and its own.
3. A proof never reverses an all statement.
4. Two conclusions that can both be false are never called a pair.
5. A question with contradictory statements or a wrong answer key is never published. So a published
   question with options has exactly one right option, and that's its key.
6. A question never changes once it has been published.
7. No route publishes a question with a group whose first word is "not", or with one whose name is
   another's with "s" or "es" added, or with a final "y" turned into "ies".
8. A pasted direction mark never makes one group into two.
9. A candidate is never blamed for a sound step, and is shown the first step that isn't sound.
10. A mistake's advice never calls a step true that its explanation breaks.
11. What `reversed_all` quotes is one all statement or one chain, from the lines that were cited.
12. A tutor's report counts each mistake once, as the candidate was told of it. An attempt shows just
    those mistakes whenever it's read, whichever build saved it. Each has the `kind`, `from` and `to` that
    it was saved with, and today's advice for that kind. The one exception is where an earlier build
    misread a step, on a question that spells a group in two ways. The attempt then shows that answer's
    true mistake or none. Its score stays, and the reports keep every row.
13. A candidate counts once in a question's results, by their first attempt, however often they try it.
    The results never name a candidate.
14. Before answering, a candidate is shown no key, no right option and no pairs. So once anyone's choice of
    an option has been counted, a candidate's `results` have no `chosen` until they've attempted that
    question.
15. Nobody sees another tutor's drafts or another candidate's attempts.
16. Only an admin adds an account or issues a token.

## Other rules
**Limits**
- A question has a title of up to 200 characters that isn't blank, 1 to 20 statements and 1 to 10
  conclusions. A group's name has up to 60 characters, and an answer up to 20 steps.
- A tutor may keep 10,000 questions, and a candidate may try each question 100 times. No rate of requests
  is limited.

**Marking**
- "Some" means at least one, and perhaps all.
- `groups_have_members` has no default. It covers a group that only a conclusion names.
- Without that assumption, "all poets are teachers" and "no poets are teachers" don't contradict each
  other, since there may be no poets. A counterexample may then be an empty list, with nobody in it.
- "All poets are judges" and "no poets are judges" aren't a pair, if some poets may be judges and others
  not. "Some poets are judges" and "some poets are not judges" are one only if there have to be poets.
- A conclusion may be in several pairs, but a possibility is never in one. "Some poets are poets" and
  "no poets are poets" count as naming the same two groups.

**Names**
- Names that differ only in case or spacing are one group, spelled as it first appears. Any run of
  spaces counts as one, even a no-break space. Invisible characters are ignored, and a curly apostrophe
  or a no-break hyphen matches a plain one. "A head" and "ahead" are two groups.
- The direction marks U+200E and U+200F are ignored anywhere in a name, in a question or a step. They
  don't count toward its length, and it's saved without them. Other characters that set the direction of
  text are 400, as are control characters.
- A name can't begin or end with a space, even behind a direction mark. Saving a question is also 400 if
  a name has nothing but invisible characters and spaces.
- A name that's just "not" is negated too. `name_problems` gives each name as it was first spelled, and
  puts similar pairs in the order of their earlier names. A refusal quotes all the names for its code.

**Drafts and publishing**
- A draft may have misleading names, be contradictory or have a wrong key, so that its tutor can read
  the review and mend it.
- A conclusion without a `key` has no `key` or `is_key_right` in the review.
- A question that's already published stays open whatever its names are. Asking to publish it again is
  refused if they mislead, which doesn't withdraw it.
- Withdrawing a question keeps its attempts and its mistakes.

**Options**
- An option is "none of these" or has lists, and saving one that's both is 400. So is `[2, 2]` as a pair,
  or `[2, 3]` beside `[3, 2]`. A false `none_of_these` or `is_possibility` is the same as leaving it out,
  as is an empty list, and a tutor's question is shown without them.
- An option's text has its conclusions in ascending order, and then its pairs. Of three or more
  conclusions it may say "all follow" or "none follows", and of a single one "I follows" or "I does not
  follow".
- Sending `answers` to a question with options gets no `right_option` or `pairs`, but is enough to be
  shown its `chosen`. Every tutor and admin is shown `chosen`, whoever wrote the question.

**The mistakes behind a wrong option**
- A conclusion that's wrongly in `follow` gets what answering `certain` would, and one that's wrongly
  left out gets what answering `undecided` would.
- Then, in ascending order, a pair that's left out is `missed_either`, and one that's wrongly listed is
  `false_either`. It goes on the earlier conclusion, if neither has a mistake yet. A `false_either` has a
  `counterexample` that breaks both, if one exists. A certain possibility can't be false, so a pair that
  names one has none.
- "None of these" gets no mistake.

**Answers and mistakes**
- A step is sound if it follows from the lines that it cites, however long the leap. Steps needn't
  reach the conclusion.
- The score for `answers` counts right verdicts. A right verdict with an unsound step scores, but the
  mistake is still shown and counted.
- `reversed_all` includes reading a chain backward, as in going from "all a are b" and "all b are c" to
  "all c are a". Its `from` then has that chain, in order.
- One misreading is looked for behind a mistake. Assuming members ranks first, then reversing one all
  statement, then reversing the shortest chain that explains it, and then the others.
- An attempt adds at most one mistake for each conclusion to the reports. They lead with what the most
  candidates got wrong, and don't name them.
