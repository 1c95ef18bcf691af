import keys
import server/scenarios { anonymous }
import ./office { add_person, admin, with_server, with_token }

with scenarios
with Keys, keys.KeyChecks = office.test_keys()

test "the first administrator signs in by the token in the settings" {
  with_server(() => {
    expect admin().get("/me").body == `{"id":1,"name":"Administrator","role":"administrator"}`
    expect anonymous().get("/me").status() == 401
    expect with_token("stranger", "a token that was never issued").get("/me").status() == 401
  })
}

test "only an administrator adds accounts and hands out tokens" {
  with_server(() => {
    (ann, rex) = (add_person("ann"), add_person("rex", "reviewer"))
    for client in [ann.client, rex.client] {
      expect client.post("/accounts", `{"name":"eve","role":"administrator"}`).status() == 403
      expect client.post("/accounts/{ann.id}/token", "").status() == 403
      expect client.delete("/accounts/{ann.id}/token").status() == 403
    }

    expect ann.client.get("/accounts").status() == 403
    expect rex.client.get("/accounts").int_at("items.size") == 3
    expect add_person("ada", "administrator").client.post("/accounts/{ann.id}/token", "").status()
      == 201
  })
}

test "a token stops working once it's replaced or revoked" {
  with_server(() => {
    (ann, bo) = (add_person("ann"), add_person("bo"))
    expect ann.client.get("/me").text_at("name") == "ann"
    expect admin().post("/accounts/{ann.id}/token", "").status() == 201
    expect admin().delete("/accounts/{bo.id}/token").status() == 204
    expect ann.client.get("/me").status() == 401 and bo.client.get("/me").status() == 401
    expect admin().post("/accounts/1/token", "").text_at("code") == "token_is_a_setting"
    expect admin().post("/accounts/99/token", "").status() == 404
  })
}

test "under one idempotency key, an account is added once, but each request for its token is new" {
  with_server(() => {
    (adding, body) =
      (admin().with_header("idempotency-key", "a"), `{"name":"eve","role":"reviewer"}`)
    (added, repeated) = (adding.post("/accounts", body), adding.post("/accounts", body))
    expect added.status() == 201 and repeated.status() == 201 and repeated.body == added.body
    expect admin().get("/accounts").int_at("items.size") == 2

    (asking, path) =
      (admin().with_header("idempotency-key", "b"), "/accounts/{added.int_at("id")}/token")
    first = asking.post(path, "").text_at("token")
    second = asking.post(path, "").text_at("token")
    expect with_token("eve", first).get("/me").status() == 401
    expect with_token("eve", second).get("/me").status() == 200
  })
}

test "an account needs a name and a known role" {
  with_server(() => {
    for body in [
      `{"name":" ","role":"reviewer"}`,
      `{"name":"a\u0000","role":"reviewer"}`,
      `{"name":"eve","role":"owner"}`,
      `{"name":"eve"}`,
    ] {
      expect admin().post("/accounts", body).status() == 400
    }
  })
}
