// Adding accounts, and signing in.
import json
import server/scenarios { anonymous }
import server/test_db
import /src/access { Role }
import /src/main { admin_token, with_server }
import ./support/clients { admin, join, with_token }
import ./support/samples { poets }

with main

test "only an admin adds an account, whatever its role" {
  with_server(() => {
    (tara, chitra, adil) = (join("tara", :tutor), join("chitra", :candidate), join("adil", :admin))
    for role in Role.all {
      body = json.object().text("name", "new").text("role", role.name).finish()
      expect tara.post("/accounts", body).status() == 403
      expect chitra.post("/accounts", body).status() == 403
      expect anonymous().post("/accounts", body).status() == 401
      expect with_token("guesser", "{admin_token}!").post("/accounts", body).status() == 401
      expect adil.post("/accounts", body).status() == 201
    }

    added = test_db.rows("select role from account where name = 'new' order by id")
    expect added.map(row => row[0] else "null") == ["candidate", "tutor", "admin"]
  })
}

test "only an admin hands out tokens, and a new token ends the last one" {
  with_server(() => {
    (tara, chitra) = (join("tara", :tutor), join("chitra", :candidate))
    for id in 1..=3 {
      expect tara.post("/accounts/{id}/token", "").status() == 403
      expect chitra.post("/accounts/{id}/token", "").status() == 403
    }

    expect admin().post("/accounts/2/token", "").status() == 201
    expect tara.post("/questions", poets).status() == 401
  })
}

test "ADMIN_TOKEN signs in account 1, even after that account is given a token" {
  with_server(() => {
    issued = with_token("issued", admin().post("/accounts/1/token", "").text_at("token"))
    expect admin().post("/questions", poets).status() == 201
    expect issued.get("/questions/1").status() == 200
  })
}
