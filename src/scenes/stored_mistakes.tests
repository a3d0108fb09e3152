// An attempt shows the mistakes that were stored with it, whichever build named them. The one
// exception is in two_spellings.tests.
import json
import /src/feedback { Feedback }
import /src/helpers { asking, asking_with_members, said }
import /src/main { with_server }
import /src/mistakes { Mistake }
import /src/questions { Conclusion }
import ./support/clients { attempt, join, published }
import ./support/direct_sql { is_accepted }
import ./support/samples { certain }
import ./support/sittings { Place, Sittings }
import ./support/told { Told, check_reports, mistakes_told, save_old_attempt, was_told }

with main

test "an old attempt quotes the lines that were counted for it" {
  with_server(() => {
    (tara, first) = (join("tara", :tutor), join("first", :candidate))
    _ = published(tara, asking("no judges poets, all poets teachers", "some poets teachers"))
    told = was_told("assumed_members", ["no judges are poets"], "some poets are teachers")
    save_old_attempt(`{"verdict":"certain","steps":[]}`, told)
    expect mistakes_told(first.get("/attempts/1"), :first) == [told]
    check_reports(tara, "", [told])
  })
}

test "a reversed chain that was counted as unsupported stays so" {
  with_server(() => {
    (tara, first) = (join("tara", :tutor), join("first", :candidate))
    id = published(
      tara,
      asking_with_members("all teachers readers, all poets teachers", "all readers poets"),
    )
    lines: List<Text> = ["all teachers are readers", "all poets are teachers"]
    earlier = was_told("unsupported", lines, "all readers are poets")
    save_old_attempt(`{"verdict":"certain","steps":[]}`, earlier)
    later = was_told("reversed_all", lines.reversed(), "all readers are poets")
    expect mistakes_told(attempt(first, id, [certain]), :first) == [later]

    again = first.get("/attempts/1")
    expect mistakes_told(again, :first) == [earlier]
    expect again.text_at("feedback.0.mistake.advice") == Mistake.unsupported.advice
    check_reports(tara, "", [earlier, later])
  })
}

test "an answer is shown a mistake just if one was counted for it" {
  with_server(() => {
    (tara, first) = (join("tara", :tutor), join("first", :candidate))
    var question = asking("all a b", "all b a")
    question.conclusions.push(Conclusion { statement: said("all a b"), key: :certain })
    _ = attempt(first, published(tara, question), [certain, certain])
    expect is_accepted("update mistake set conclusion = 2")

    again = json.decode<List<Feedback>>(first.get("/attempts/1").json_at("feedback"))
    expect again.map(given => given.mistake?.kind) == [none, :reversed_all]
  })
}

// Every kind that a build has ever stored. Add to these, and never remove or rename one.
const stored_kinds: List<Text> = [
  "assumed_members", "reversed_all", "joined_two_somes", "joined_two_negatives",
  "reversed_some_not", "some_as_only_some", "some_as_all", "unproved_as_false", "unsupported",
  "opposite", "wrong_lines", "missed_chain", "overlooked_members", "missed_possibility",
  "missed_either", "false_either",
]

// Changes the record of an answer to what a build that named its mistake in another way would have
// left, and its feedback to what that build would have said.
fn rename_mistake(attempt_id: Int, conclusion: Int, edit given: Feedback, kind: Str) {
  edit shown = given.mistake else return
  shown.kind = Mistake.from_name(kind) else panic("a kind that was stored can't be read")
  shown.advice = shown.kind.advice
  shown.from = ["all z are y"] + shown.from.reversed()
  shown.to = "it follows that {shown.to}"
  expect is_accepted("""
    update mistake set kind = {kind}, from_lines = {shown.from}::text[], to_line = {shown.to}
    where attempt_id = {attempt_id} and conclusion = {conclusion}
    """)
}

test "an attempt shows what the reports count, however the build that saved it named mistakes" (
  sittings: Sittings,
) {
  set_time_limit(2m)
  expect Mistake.all.all(kind => stored_kinds.has(kind.name))
  with_server(() => {
    tara = join("tara", :tutor)
    candidates = Place.all.map(place => join(place.name, :candidate))
    var question = asking("all a b, all b c", "all a c", :certain)
    question.conclusions.push(Conclusion { statement: said("all b a"), key: :undecided })
    id = published(tara, question)

    var told = List<Told>()
    for sitting in sittings {
      if sitting.choices.any(choice => choice.working == :unreadable) { continue }
      candidate = candidates[Int(sitting.candidate)]
      marked = attempt(candidate, id, sitting.choices.map(choice => choice.answer()))
      var expected = json.decode<List<Feedback>>(marked.json_at("feedback"))
      for at in 0..2 {
        kind = stored_kinds[(told.size + at) % stored_kinds.size]
        rename_mistake(marked.int_at("id"), at + 1, edit expected[at], kind)
      }

      again = candidate.get("/attempts/{marked.int_at("id")}")
      expect again.json_at("feedback") == json.encode(expected)
      told.append(mistakes_told(again, sitting.candidate))
    }

    check_reports(tara, "", told)
  })
}
