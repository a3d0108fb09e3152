// What a candidate is shown of a question before answering it.
import /src/helpers { asking }
import /src/main { with_server }
import ./support/clients { attempt, draft, join, published }
import ./support/samples { either_or, undecided, with_possibility }

with main

test "candidates see published questions only, and without their keys" {
  with_server(() => {
    (tara, chitra) = (join("tara", :tutor), join("chitra", :candidate))
    hidden = draft(tara, asking("all a b", "all b a"))
    id = published(tara, asking("all poets teachers", "all teachers poets"))
    expect chitra.get("/practice").int_at("items.size") == 1
    expect chitra.get("/practice/{id}").text_at("conclusions.0.text") == "all teachers are poets"
    for path in ["/practice", "/practice/{id}"] {
      expect not chitra.get(path).contains("undecided")
    }

    expect chitra.get("/questions/{id}").status() == 403
    expect chitra.get("/practice/{hidden}").status() == 404
    expect attempt(chitra, hidden, [undecided]).status() == 404
    expect attempt(tara, id, [undecided]).status() == 403
  })
}

test "a candidate is sent the question's words and results, and nothing more" {
  with_server(() => {
    id = published(join("tara", :tutor), asking("all a b", "some_not a b", :impossible))
    chitra = join("chitra", :candidate)
    posed = `{"id":1,"title":"Practice","groups_have_members":false,`
      + `"statements":[{"number":1,"text":"all a are b","statement":{"form":"all","subject":"a","predicate":"b"}}],`
      + `"conclusions":[{"number":1,"text":"some a are not b","statement":{"form":"some_not","subject":"a","predicate":"b"}}],`
      + `"results":{"candidates":0,"full_marks":0}}`
    expect chitra.get("/practice/{id}").body == posed
    expect chitra.get("/practice").json_at("items") == "[{posed}]"
  })
}

test "a candidate is shown the options in the tutor's order, and nothing of which is right" {
  with_server(() => {
    (tara, chitra) = (join("tara", :tutor), join("chitra", :candidate))
    posed = chitra.get("/practice/{published(tara, either_or())}")
    expect posed.body.ends_with(
      `}}],"options":[{"number":1,"text":"only I follows"},{"number":2,"text":"only II follows"},`
        + `{"number":3,"text":"either I or II follows"},{"number":4,"text":"neither I nor II follows"},`
        + `{"number":5,"text":"both I and II follow"}],`
        + `"results":{"candidates":0,"full_marks":0,"chosen":[0,0,0,0,0]}}`
    )
    expect not ["key", "right", "pairs"].any(word => posed.body.contains("\"{word}"))
    expect chitra.get("/practice").json_at("items") == "[{posed.body}]"
    expect chitra.get("/practice/{published(tara, with_possibility())}").text_at("options.2.text")
      == "only I and either II or III follow"
  })
}
