import keys
import server/scenarios { anonymous }
import ./office { admin, with_server, with_token }

with scenarios
with Keys, keys.KeyChecks = office.test_keys()

test "the first administrator signs in by the token in the settings" {
  with_server(() => {
    expect admin().get("/me").body == `{"id":1,"name":"Administrator","role":"administrator"}`
    expect anonymous().get("/me").status() == 401
    expect with_token("stranger", "a token that was never issued").get("/me").status() == 401
  })
}
