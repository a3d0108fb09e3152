// A tutor's reports of the mistakes that recur.
import /src/answers { Answer, Step }
import /src/helpers { asking, asking_with_members, offering, said }
import /src/main { with_server }
import /src/options { Option }
import /src/questions { Conclusion, Question }
import ./support/clients { attempt, choose, join, published, results_of }
import ./support/samples { certain, undecided }
import ./support/sittings { Place, Sittings }
import ./support/told { Told, check_reports, mistakes_told, tally_at }

with main

test "a tutor sees which mistakes recur, led by those that the most candidates make" {
  with_server(() => {
    (tara, chitra, chand) =
      (join("tara", :tutor), join("chitra", :candidate), join("chand", :candidate))
    reversal = published(tara, asking("all a b", "all b a"))
    chain = published(tara, asking("all a b, all b c", "all a c", :certain))
    backward = Answer { verdict: :certain, steps: [Step { from: [1], statement: said("all B A") }] }
    _ = attempt(chitra, reversal, [certain])
    _ = attempt(chand, reversal, [backward])
    _ = attempt(chand, reversal, [undecided])
    _ = attempt(chand, chain, [backward])
    for _ in 0..4 { _ = attempt(chitra, chain, [undecided]) }

    kinds = tara.get("/mistakes")
    expect kinds.int_at("items.size") == 2
    expect tally_at(kinds, 0) == ("reversed_all", 2, 3, 1)
    expect tally_at(kinds, 1) == ("missed_chain", 1, 4, 4)
    expect tally_at(tara.get("/mistakes?question_id={chain}"), 1) == ("reversed_all", 1, 1, 0)

    first = tara.get("/mistakes/steps?limit=1")
    expect first.json_at("items")
      == `[{"question_id":1,"kind":"reversed_all","from":["all a are b"],"to":"all b are a","candidates":2,"times":2,"times_inferred":1}]`
    rest = tara.get("/mistakes/steps?after={first.text_at("next")}")
    expect rest.int_at("items.size") == 2 and tally_at(rest, 0) == ("missed_chain", 1, 4, 4)
    expect tara.get("/mistakes/steps?kind=missed_chain").int_at("items.size") == 1

    tariq = join("tariq", :tutor)
    for path in ["/mistakes", "/mistakes/steps", "/mistakes/steps?question_id={chain}"] {
      expect tariq.get(path).int_at("items.size") == 0 and chitra.get(path).status() == 403
    }
  })
}

// Its second option is wrong, since it reverses the statement.
fn tempting_a_reversal() -> Question {
  asked = asking_with_members("all poets teachers", "some teachers poets, all teachers poets")
  offering(asked, [Option { follow: [1] }, Option { follow: [1, 2] }], 1)
}

test "one mistake has one row, whether it was made by an option or in a step" {
  with_server(() => {
    (tara, chitra) = (join("tara", :tutor), join("chitra", :candidate))
    id = published(tara, tempting_a_reversal())
    backward = Step { from: [1], statement: said("all teachers poets") }
    _ = choose(chitra, id, 2)
    _ = attempt(chitra, id, [certain, Answer { ..certain, steps: [backward] }])

    listed = chitra.get("/attempts")
    expect (listed.int_at("items.0.score"), listed.int_at("items.0.out_of")) == (1, 2)
    expect (listed.int_at("items.1.score"), listed.int_at("items.1.out_of")) == (0, 1)
    expect tara.get("/mistakes/steps").json_at("items")
      == `[{"question_id":1,"kind":"reversed_all","from":["all poets are teachers"],`
        + `"to":"all teachers are poets","candidates":1,"times":2,"times_inferred":1}]`
    expect results_of(tara, id) == `{"candidates":1,"full_marks":0,"chosen":[0,1]}`
  })
}

test "an admin can't read a tutor's question or its mistakes, or attempt it" {
  with_server(() => {
    id = published(join("tara", :tutor), tempting_a_reversal())
    expect choose(join("chitra", :candidate), id, 2).status() == 201
    adil = join("adil", :admin)
    expect adil.get("/questions/{id}").status() == 404
    expect adil.get("/mistakes").int_at("items.size") == 0
    expect choose(adil, id, 1).status() == 403
  })
}

test "a report can't be asked for a kind of mistake that doesn't exist" {
  with_server(() => {
    refused = join("tara", :tutor).get("/mistakes?kind=careless")
    expect refused.status() == 400 and refused.text_at("field") == "kind"
  })
}

test "the reports count just the mistakes that candidates were told of" (sittings: Sittings) {
  set_time_limit(2m)
  with_server(() => {
    (tara, tariq) = (join("tara", :tutor), join("tariq", :tutor))
    candidates = Place.all.map(place => join(place.name, :candidate))
    var question = asking("all a b, all b c", "all a c", :certain)
    question.conclusions.push(Conclusion { statement: said("all b a"), key: :undecided })
    ids = [tara, tara, tariq].map(tutor => published(tutor, question))

    var told = List<Told>()
    for at, sitting in sittings {
      candidate = candidates[Int(sitting.candidate)].with_header("idempotency-key", "{at}")
      (id, sent) = (ids[Int(sitting.question)], sitting.choices.map(choice => choice.answer()))
      marked = attempt(candidate, id, sent)
      if sitting.is_sent_twice {
        expect attempt(candidate, id, sent).status() == marked.status()
      }

      if sitting.choices.any(choice => choice.working == :unreadable) {
        expect marked.status() == 400
        continue
      }

      expect marked.int_at("score")
        == [0, 1].count(n => sent[n].verdict == question.conclusions[n].key)
      told.append(mistakes_told(marked, sitting.candidate))
    }

    expect tara.post("/questions/{ids[0]}/withdraw", "").status() == 204
    taras = told.filter(one => one.question_id != ids[2])
    check_reports(tara, "", taras)
    check_reports(tariq, "", told.filter(one => one.question_id == ids[2]))
    check_reports(tara, "kind=reversed_all", taras.filter(one => one.kind == "reversed_all"))
    for id in ids {
      check_reports(tara, "question_id={id}", taras.filter(one => one.question_id == id))
    }
  })
}
