# Notes

## Open questions about the spec
- **What does a candidate's answer hold?** The spec promises to show "exactly where their inference
  failed", but doesn't say that candidates show their working. Here an answer is a verdict, with
  steps if the candidate wants. A faulty step is pointed out exactly. From a bare verdict the mistake
  can only be inferred, and both the feedback and the tutor's report say when it was.
- **Does "some" leave room for "all"?** Here it does, as in the exams: it means "at least one".
- **Are "either I or II follows" and "is a possibility" wanted?** The spec has three verdicts for each
  conclusion by itself, so neither is here. A possibility is a conclusion that isn't impossible.
- **Who makes accounts, and who sees what?** The spec doesn't say. An admin makes them, every
  candidate sees every published question, and a tutor sees the mistakes on their own questions.

## Rules that must always hold
1. A verdict is never wrong. A certain conclusion is true whenever the statements are, an impossible
   one is then always false, and an undecided one can go either way.
2. Every counterexample satisfies all the statements and breaks the conclusion.
3. A proof never reverses an all statement.
4. A question with contradictory statements or a wrong answer key is never published, and a question
   never changes once it has been published.
5. A candidate is never blamed for a sound step, and is shown the first step that isn't sound.
6. Nobody sees another tutor's drafts or another candidate's attempts, and a candidate sees no key
   before answering.
7. A tutor's report counts each mistake once.
