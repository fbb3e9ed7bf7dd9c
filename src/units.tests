import json
import keys { KeyChecks, Keys }
import server/scenarios
import ./scene { join, operator, test_keys, with_server }

with scenarios
with Keys, KeyChecks = test_keys()

test "a name or a title has 1 to 200 characters, however many bytes they take" {
  with_server(() => {
    ann = join("ann")
    for count in [0, 201, 200] {
      text = "📷".repeat(count)
      account = json.object().put("name", text).put("allowance_bytes", 100).finish()
      photo = json.object().put("title", text).put("bytes", 1).finish()
      album = json.object().put("title", text).finish()
      for (field, reply) in [
        ("name", operator().post("/accounts", account)),
        ("title", ann.client.post("/photos", photo)),
        ("title", ann.client.post("/albums", album)),
      ] {
        if count == 200 {
          expect reply.status() == 201 and reply.text_at(field) == text
        } else {
          expect reply.status() == 400 and reply.text_at("field") == field
        }
      }

      expect ann.used() == if count == 200 { 1 } else { 0 }
    }
  })
}
