import keys { KeyChecks, Keys }
import server/scenarios { anonymous }
import ./scene { join, operator, test_keys, with_server }

with scenarios
with Keys, KeyChecks = test_keys()

test "the operator adds an account, with an allowance that's in range" {
  with_server(() => {
    ann = `{"name":"ann","allowance_bytes":10}`
    expect anonymous().post("/accounts", ann).status() == 401
    expect operator().post("/accounts", ann).int_at("id") == 1
    for bad in ["-1", "1000000000000001", "1.5", "null"] {
      expect operator().post("/accounts", ann.replace("10", bad)).status() == 400
    }
  })
}

test "only the operator hands out tokens, and a new token ends the last one" {
  with_server(() => {
    ann = join("ann")
    expect ann.client.get("/me").text_at("name") == "ann"
    expect ann.client.post("/accounts/{ann.id}/token", "").status() == 403
    expect operator().post("/accounts/{ann.id}/token", "").status() == 201
    expect ann.client.get("/me").status() == 401
    expect operator().post("/accounts/99/token", "").status() == 404
  })
}

test "only the operator lists accounts and sets allowances, and has no account" {
  with_server(() => {
    ann = join("ann", 10)
    expect ann.client.get("/accounts").status() == 403
    expect ann.client.put("/accounts/{ann.id}/allowance", `{"allowance_bytes":99}`).status() == 403
    expect ann.set_allowance(20).int_at("allowance_bytes") == 20
    expect operator().get("/accounts").int_at("items.0.allowance_bytes") == 20
    expect operator().get("/me").status() == 403
  })
}
