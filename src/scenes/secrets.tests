// Each of these is played twice with only a secret changed, and outsiders have to get the same
// replies.
import json
import sql
import server/scenarios { anonymous }
import server/two_worlds
import /src/answers { Answer, Step }
import /src/helpers { asking, said }
import /src/main { with_server, with_server_after }
import /src/statements { Verdict }
import ./support/clients { attempt, choose, draft, join, published }
import ./support/direct_sql { is_published_by_sql }
import ./support/samples { certain, either_or, poets, undecided }

with main

// ## Keys

// A question has only one right key, so two that differ in nothing else can't both be published
// while the database checks them.
fn with_any_key_allowed(scene: fn()) {
  setup: [Sql; 1] = ["alter table question drop constraint only_fit_questions_are_published"]
  with_server_after(setup, scene)
}

test "no reply to a candidate depends on a published question's key" {
  set_time_limit(5m)
  other_key = each(Verdict.certain, :impossible)
  two_worlds.run(with_any_key_allowed, worlds => {
    (tara, chitra) = (join("tara", :tutor), join("chitra", :candidate))
    save = "/questions/{draft(tara, asking("all a b", "all a b"))}"
    _ = worlds.secretly_either(
      owner: tara,
      outsiders: [chitra, anonymous()],
      () => tara.put(save, json.encode(asking("all a b", "all b a", :undecided))),
      () => tara.put(save, json.encode(asking("all a b", "all b a", other_key))),
    )

    expect is_published_by_sql(1)

    for verdict in Verdict.all {
      answer = Answer { verdict }
      expect attempt(chitra, 1, [answer, answer]).status() == 400
      for step in [
        Step { from: [2], statement: said("all b a") },
        Step { from: [1], statement: said("all z a") },
      ] {
        expect attempt(chitra, 1, [Answer { verdict, steps: [step] }]).status() == 400
      }
    }

    worlds.also_get(["/practice?limit=1"])
  })
}

test "no reply to a candidate depends on a published question's key option" {
  set_time_limit(5m)
  two_worlds.run(with_any_key_allowed, worlds => {
    (tara, chitra) = (join("tara", :tutor), join("chitra", :candidate))
    save = "/questions/{draft(tara, either_or())}"
    _ = worlds.secretly_either(
      owner: tara,
      outsiders: [chitra, anonymous()],
      () => tara.put(save, json.encode(either_or(key_option: 3))),
      () => tara.put(save, json.encode(either_or(key_option: 4))),
    )

    expect is_published_by_sql(1)

    expect choose(chitra, 1, 6).status() == 400 and choose(chitra, 1, 4).int_at("score") == 0
    for outsider in [chitra, anonymous()] { _ = outsider.put(save, poets) }
    worlds.also_get(["/practice?limit=1"])
  })
}

// ## Drafts

test "no reply to anyone else depends on what a draft says" {
  set_time_limit(5m)
  two_worlds.run(with_server, worlds => {
    (tara, tariq, chitra) =
      (join("tara", :tutor), join("tariq", :tutor), join("chitra", :candidate))
    _ = attempt(chitra, published(tariq, asking("all a b", "all b a")), [certain])
    saved = worlds.secretly_either(
      owner: tara,
      outsiders: [tariq, chitra, anonymous()],
      () => tara.post("/questions", poets),
      () => tara.post(
        "/questions",
        json.encode(asking("all a b, some_not a b", "no a b", :certain)),
      ),
    )

    for outsider in [tariq, chitra, anonymous()] {
      _ = outsider.put("/questions/{saved.int_at("id")}", poets)
    }
  })
}

// ## Attempts

// The results do say whether a first attempt got full marks.
test "no reply to another candidate or tutor depends on a candidate's retry, or how they went wrong" {
  set_time_limit(5m)
  is_retry = each(false, true)
  two_worlds.run(with_server, worlds => {
    (tara, tariq) = (join("tara", :tutor), join("tariq", :tutor))
    (chitra, chand) = (join("chitra", :candidate), join("chand", :candidate))
    id = published(tara, asking("all a b", "all b a"))
    if is_retry { expect attempt(chitra, id, [certain]).status() == 201 }
    other = if is_retry { undecided } else { Answer { verdict: :impossible } }
    _ = worlds.secretly_either(
      owner: chitra,
      outsiders: [chand, tariq, anonymous()],
      () => attempt(chitra, id, [certain]),
      () => attempt(chitra, id, [other]),
    )

    expect attempt(chand, id, [certain]).status() == 201
    _ = attempt(chand, published(tariq, asking("all a b", "all b a")), [certain])
    for outsider in [chand, tariq, anonymous()] { _ = outsider.put("/questions/{id}", poets) }
    worlds.also_get(["/mistakes?question_id={id}", "/mistakes/steps?question_id={id}"])
  })
}

// If they could tell which options are wrong, they could tell which is right.
test "no reply to a candidate who hasn't answered depends on which wrong option was chosen" {
  set_time_limit(5m)
  two_worlds.run(with_server, except: ["POST /practice/:id/attempts"], worlds => {
    (tara, chitra, chand) =
      (join("tara", :tutor), join("chitra", :candidate), join("chand", :candidate))
    id = published(tara, either_or())
    _ = worlds.secretly_either(
      owner: chitra,
      outsiders: [chand, anonymous()],
      () => choose(chitra, id, 1),
      () => choose(chitra, id, 4),
    )

    expect choose(chand, id, 6).status() == 400
    for outsider in [chand, anonymous()] { _ = outsider.put("/questions/{id}", poets) }
    worlds.also_get(["/practice?limit=1"])
  })
}

test "no reply to anyone else depends on which candidate made an attempt" {
  set_time_limit(5m)
  two_worlds.run(with_server, worlds => {
    (tara, chitra) = (join("tara", :tutor), join("chitra", :candidate))
    (chand, charu) = (join("chand", :candidate), join("charu", :candidate))
    id = published(tara, either_or())
    expect choose(charu, id, 3).status() == 201
    _ = worlds.secretly_either(
      owner: chitra,
      outsiders: [tara, charu, anonymous()],
      () => choose(chitra, id, 4),
      () => choose(chand, id, 4),
    )

    for outsider in [tara, charu, anonymous()] { _ = outsider.put("/questions/{id}", poets) }
    worlds.also_get(["/practice?limit=1"])
  })
}
