// The rules that the database keeps by itself, whichever program writes to it.
import json
import server/db { Db }
import server/test_db
import /src/helpers {
  Close, Small, Smalls, Tweak, asking, asking_about, asking_close, asking_with_members, concluded,
  offering, options_near, right_by_trying, said, verdict_by_trying,
}
import /src/main { with_server }
import /src/options { Option }
import /src/questions { Question }
import /src/statements { Verdict }
import ./support/clients { attempt, choose, draft, join, outcome_of, published }
import ./support/direct_sql {
  is_accepted, is_published_by_sql, is_published_once_edited, try_publishing,
}
import ./support/samples { certain, with_possibility }

with main

test "the database itself refuses to change a published question" {
  with_server(() => {
    tara = join("tara", :tutor)
    _ = published(tara, asking("all a b", "all b a"))
    _ = draft(tara, asking("all a b", "all b a"))
    with db.Pool = db.new_pool(), Db = test_db.of_scene() {
      expect not is_accepted("update question set content = '[]' where id = 1")
      expect not is_accepted("update question set status = 'draft' where id = 1")
      expect not is_accepted("delete from question where id = 1")
      expect not is_accepted(
        "update question set content = '[]', status = 'published' where id = 2"
      )
      expect not is_accepted(
        "insert into question (tutor_id, content, status) values (2, '[]', 'published')"
      )

      // Being fit to publish doesn't make other content acceptable.
      fit = json.AsText(asking("all a b", "all a b", :certain))
      expect not is_accepted("update question set content = {fit} where id = 1")
      expect not is_accepted(
        "update question set content = {fit}, status = 'published' where id = 2"
      )
      expect is_accepted("update question set content = '[]' where id = 2")
      expect not is_published_by_sql(2)
    }
  })
}

test "the database itself refuses a second mistake for one answer" {
  with_server(() => {
    id = published(join("tara", :tutor), asking("all a b", "all b a"))
    _ = attempt(join("chitra", :candidate), id, [certain])
    for conclusion in 1..=2 {
      expect (conclusion == 2) == is_accepted("""
        insert into mistake
          (candidate_id, question_id, attempt_id, conclusion, kind, is_inferred, from_lines, to_line)
        select candidate_id, question_id, attempt_id, {conclusion}, 'opposite', false, from_lines, to_line
        from mistake
        """)
    }
  })
}

// ## Keys

test "the database itself refuses to publish a question that isn't fit" {
  with_server(() => {
    tara = join("tara", :tutor)
    chain = "all d e, all b c, all a b, all c d, no e f"
    cases: List<(Str, Str, Bool, Verdict?)> = [
      (chain, "all a e", false, :certain),
      (chain, "all e a", false, :undecided),
      (chain, "no f a", false, :certain),
      (chain, "no a e", false, :undecided),
      (chain, "no a e", true, :impossible),
      (chain, "some e a", true, :certain),
      (chain, "some e a", false, :undecided),
      (chain, "some f a", false, :impossible),
      (chain, "some_not a e", false, :impossible),
      (chain, "some_not a f", false, :undecided),
      (chain, "some_not a f", true, :certain),
      (chain, "some z z", true, :certain),
      ("some a b, some b c", "some a c", true, :undecided),
      ("some_not a b", "all a b", false, :impossible),
      ("all a b, no a b", "no a c", false, :certain),
      ("all a b, no a b", "no a c", true, none),
      ("all a b, all b a, some_not a b", "all x y", false, none),
      (chain, "maybe all a e", false, :certain),
      (chain, "maybe all e a", false, :certain),
      (chain, "maybe no a e", false, :certain),
      (chain, "maybe no a e", true, :impossible),
      ("all a b, no a b", "maybe no a c", true, none),
    ]
    for (given, conclusion, groups_have_members, right) in cases {
      for key in Verdict.all {
        question = asking(given, conclusion, key, groups_have_members)
        expect try_publishing(tara, question)
          == if right == key { (true, 204) } else { (false, 409) }
      }
    }
  })
}

data Drawn {
  given: Smalls,
  first: Small,
  second: Small,
  is_second_a_possibility: Bool,
  groups_have_members: Bool,
}

type Batch = List<Drawn> where 4 <= it.size <= 8

// The keys are right, unless the statements are contradictory.
fn Drawn.question(self) -> Question {
  var question = asking_about(@given, [@first, @second], @groups_have_members)
  question.conclusions[1].is_possibility = @is_second_a_possibility
  for at in 0..2 {
    question.conclusions[at].key =
      verdict_by_trying(question, question.conclusions[at]) else :undecided
  }

  question
}

test "the database and the server publish just the questions that trying every world finds fit" (
  batch: Batch,
) {
  set_time_limit(2m)
  with_server(() => {
    tara = join("tara", :tutor)
    for at, drawn in batch {
      fit = drawn.question()
      is_consistent = verdict_by_trying(fit, fit.conclusions[0]) is not none
      for key in Verdict.all {
        var question = copy fit
        question.conclusions[at % 2].key = key
        is_fit = is_consistent and question == fit
        expect try_publishing(tara, question) == if is_fit { (true, 204) } else { (false, 409) }
      }
    }
  })
}

test "the database and the server publish just the key option that trying every world finds right" (
  smalls: Smalls,
  conclusions: [Close; 4],
  groups_have_members: Bool,
  tweaks: [Tweak; 3],
) {
  set_time_limit(2m)
  question = asking_close(smalls, conclusions, groups_have_members)
  offered = options_near(question, tweaks)
  is_consistent = verdict_by_trying(question, question.conclusions[0]) is not none
  right = right_by_trying(offered, question)
  with_server(() => {
    tara = join("tara", :tutor)
    for key in 1..=offered.size {
      expect try_publishing(tara, offering(question, offered, key))
        == if is_consistent and right == [key] { (true, 204) } else { (false, 409) }
    }
  })
}

// ## Parts that are missing or of the wrong sort

// It's fit to publish, and has two statements and two conclusions.
fn two_of_each() -> Question {
  var question = asking("all a b, some c d", "all b a")
  question.conclusions.push(concluded("all a b", :certain))
  question
}

test "the database itself refuses to publish a key that isn't a verdict" {
  with_server(() => {
    tara = join("tara", :tutor)
    expect is_published_once_edited(tara, two_of_each(), "content")
    for key in [`"Certain"`, "null"] {
      expect not is_published_once_edited(
        tara,
        two_of_each(),
        "jsonb_set(content, array['conclusions', '0', 'key'], {key}::text::jsonb)",
      )
    }
  })
}

test "the database itself refuses to publish a question with any part missing or of the wrong sort" {
  set_time_limit(2m)
  var parts: List<Text> = [
    "title", "groups_have_members", "statements", "conclusions", "conclusions.0",
    "conclusions.0.key",
  ]
  for statement in ["statements.1", "conclusions.0.statement"] {
    parts.append(["", ".form", ".subject", ".predicate"].map(field => "{statement}{field}"))
  }

  with_server(() => {
    tara = join("tara", :tutor)
    for part in parts {
      path = "\{{part.replace(".", ",")}}"
      for value in ["null", "7", `""`, "[]", "\{}"] {
        expect not is_published_once_edited(
          tara,
          two_of_each(),
          "jsonb_set(content, {path}::text::text[], {value}::text::jsonb)",
        )
      }

      // A list can spare one of its items.
      is_item = part.ends_with(".0") or part.ends_with(".1")
      expect is_published_once_edited(tara, two_of_each(), "content #- {path}::text::text[]")
        == is_item
    }

    expect join("chitra", :candidate).get("/practice").int_at("items.size") == 2
  })
}

test "the database itself refuses to publish an is_possibility that isn't true or false" {
  with_server(() => {
    tara = join("tara", :tutor)
    for value in ["true", "false", `"true"`, "1", "null"] {
      expect (value is "true" | "false") == is_published_once_edited(
        tara,
        two_of_each(),
        "jsonb_set(content, array['conclusions', '1', 'is_possibility'], {value}::text::jsonb)",
      )
    }
  })
}

test "the database itself refuses to publish options of the wrong sort, or two right ones" {
  set_time_limit(2m)
  with_server(() => {
    (tara, question) = (join("tara", :tutor), with_possibility())
    expect is_published_once_edited(tara, question, "content")
    for (part, values) in [
      ("options", `null 7 {} []`),
      ("key_option", `null "3" 3.0 [3] 0 5`),
      ("conclusions", `[]`),
      ("conclusions,0,key", `null "Certain"`),
      ("options,0", `null 7 [] {"follow":[1],"either":[[3,2]]}`),
      ("options,0,follow", `null 1 ["1"] [0] [4] [1.0] [null]`),
      ("options,0,none_of_these", `null 0 true`),
      ("options,1,either", `null [2,3] [[2]] [[2,2]] [[1,2,3]] [[2,4]] [null]`),
    ] {
      path = "\{{part}}"
      for value in values.words() {
        expect not is_published_once_edited(
          tara,
          question,
          "jsonb_set(content, {path}::text::text[], {value}::text::jsonb)",
        )
      }
    }

    expect not is_published_once_edited(tara, question, "content - 'options'")
    expect not is_published_once_edited(tara, question, "content - 'key_option'")
    expect not is_published_once_edited(
      tara,
      two_of_each(),
      "content || jsonb_build_object('key_option', 1)",
    )
  })
}

// ## Members that the service doesn't read

test "the database publishes just the right key option, though the options have labels" {
  declining = each(`{"none_of_these":true}`, `{"none_of_these":true,"label":"b"}`)
  with_server(() => {
    (tara, chitra) = (join("tara", :tutor), join("chitra", :candidate))
    asked = asking_with_members("all poets teachers", "some teachers poets")
    labeled = `[{"follow":[1],"label":"a"},` + declining + "]"
    for key in [2, 1] {
      question = offering(asked, [Option { follow: [1] }, Option { none_of_these: true }], key)
      expect (key == 1) == is_published_once_edited(
        tara,
        question,
        "jsonb_set(content, array['options'], {labeled}::text::jsonb)",
      )

      body = json.encode(question).replace(`"follow":[1]`, `"follow":[1],"label":"a"`)
      expect tara.post("/questions", body).status() == 400
    }

    expect outcome_of(choose(chitra, 2, 1)) == "1 of 1"
  })
}

// A member that another program adds. Most of these names mean something elsewhere in a question.
type StrayName = label | subject | predicate | form | key | is_possibility | follow | none_of_these
type StrayValue = null | yes | text | numbers | statement
data Stray { name: StrayName, value: StrayValue }

// Adds it to the object at `path`, unless that name is read there.
fn Stray.add_to(self, id: Int, path: Str) {
  is_read = match @name {
    :label => false
    :subject | :predicate | :form => path.contains("statement")
    :key | :is_possibility => path.starts_with("conclusions") and not path.contains("statement")
    :follow | :none_of_these => path.starts_with("options")
  }

  if is_read { return }
  member = "\{{path}{@name.name}}"
  value: Text = match @value {
    :null => "null"
    :yes => "true"
    :text => `"a"`
    :numbers => "[1,2]"
    :statement => json.encode(said("no a a"))
  }

  expect is_accepted("""
    update question set content = jsonb_set(content, {member}::text::text[], {value}::text::jsonb)
    where id = {id}
    """)
}

test "members that the service doesn't read make no difference to what the database publishes" (
  smalls: Smalls,
  conclusions: [Close; 4],
  groups_have_members: Bool,
  tweaks: [Tweak; 3],
  strays: [Stray; 7],
) {
  set_time_limit(2m)
  question = asking_close(smalls, conclusions, groups_have_members)
  offered = options_near(question, tweaks)
  is_consistent = verdict_by_trying(question, question.conclusions[0]) is not none
  right = right_by_trying(offered, question)
  paths: [Str; 7] = [
    "", "statements,0,", "conclusions,0,", "conclusions,1,statement,", "options,0,", "options,1,",
    "options,2,",
  ]
  with_server(() => {
    (tara, chitra) = (join("tara", :tutor), join("chitra", :candidate))
    for key in 1..=offered.size {
      id = draft(tara, offering(question, offered, key))
      for at, stray in strays { stray.add_to(id, paths[at]) }
      is_fit = is_consistent and right == [key]
      expect is_published_by_sql(id) == is_fit

      if is_fit { expect choose(chitra, id, key).int_at("score") == 1 }
    }
  })
}

// ## Direction marks

test "no program gets a group published as two by a direction mark, wherever it's pasted" {
  pasted: Str = each("b\u{200e}", "\u{200f}b")
  (fit, wrong) =
    (asking("all a b, all b c", "all b b", :certain), asking("all a b, all b c", "all b b"))
  with_server(() => {
    tara = join("tara", :tutor)
    for part in [
      "statements,0,predicate", "statements,1,subject", "conclusions,0,statement,subject",
      "conclusions,0,statement,predicate",
    ] {
      path = "\{{part}}"
      for keyed in [fit, wrong] {
        expect not is_published_once_edited(
          tara,
          keyed,
          "jsonb_set(content, {path}::text::text[], to_jsonb({pasted}::text))",
        )
      }
    }

    everywhere = json.encode(fit).replace(`"b"`, json.quote(pasted))
    expect is_published_once_edited(tara, fit, "{everywhere}::text::jsonb")
    expect join("chitra", :candidate).get("/practice").int_at("items.size") == 1
  })
}
