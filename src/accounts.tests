import keys { KeyChecks, Keys }
import server/scenarios { anonymous }
import ./scene { operator, test_keys, with_server }

with scenarios
with Keys, KeyChecks = test_keys()

test "the operator adds an account, with an allowance that's in range" {
  with_server(() => {
    ann = `{"name":"ann","allowance_bytes":10}`
    expect anonymous().post("/accounts", ann).status() == 401
    expect operator().post("/accounts", ann).int_at("id") == 1
    for bad in ["-1", "1000000000000001", "1.5", "null"] {
      expect operator().post("/accounts", ann.replace("10", bad)).status() == 400
    }
  })
}
