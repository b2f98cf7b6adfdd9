// A write that's repeated under its idempotency key gets its first reply, and its handler isn't
// run. Once an upload has been withdrawn, that reply would say that it's stored.
import json { Json }
import server/http { Order, UsualOrder }
import ./access { UploadId }
import ./references
import ./runs
import ./withdrawal

// Answers as usual, except that the repeat of a withdrawn upload gets 409.
pub data RefuseWithdrawn {}

pub RefuseWithdrawn is Order<Text> {
  fn answer(self, edit arrived: http.Arrived<Text>, steps: http.OrderSteps<Text>) -> http.Response {
    response = UsualOrder {}.answer(edit arrived, steps)
    if not response.is_repeat or response.status != 201 { return response }

    route = arrived.require_route()
    upload: UploadId = match "{route.method} {arrived.pattern(route)}" {
      references.upload_route => :reference(id_in(response))
      runs.upload_route => :run(id_in(response))
      else => return response
    }

    withdrawal.refuse_if_withdrawn(access.state_of(upload), :repeated_upload)
    response
  }
}

data Stored is Json { id: Int }

fn id_in(response: http.Response) -> Int {
  body = response.bytes() else panic("an upload's reply has no token to hide")
  stored = json.decode<Stored>(body) catch _ { panic("an upload's reply has its id") }
  stored.id
}
