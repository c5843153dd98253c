// Sends the queue to the server, in a way that can be cut off at any point and taken up again.
import uuid
import ./api { NoAnswer, Server }
import ./outbox { Outbox }
import ./plan
import ./report
import ./storage { Storage }
import ./task { Attempt, Call }

type Session { server: Server, storage: Storage, box: Outbox }

fn Session.open() -> Session {
  server = api.configured_server()
  held = storage.open()
  box = held.load()
  Session { server, storage: held, box }
}

// Returns the outbox as the sync leaves it.
pub fn run() -> Outbox {
  var session = Session.open()
  session.repeat_unanswered()
  session.box.discard_needless_edits()
  for call in plan.make(session.box).calls { session.send(call) }

  session.storage.save(session.box)
  session.box
}

// A call that got no answer may have landed. The server knows it by its key, so it's safe to ask
// again, and nothing else can be planned until the answer is known.
fn Session.repeat_unanswered(edit self) {
  attempt = @box.unanswered else return
  @carry_out(attempt)
  @storage.save(@box)
}

fn Session.send(edit self, call: Call) {
  attempt = Attempt { call: @box.with_real_ids(call), key: "{uuid.v4(Random.bytes(16))}" }
  @carry_out(attempt) catch NoAnswer(missing) {
    // If the server never acted on it, the change can still be folded away.
    if not missing.may_have_landed {
      @box.unanswered = none
      @storage.save(@box)
    }

    fail missing
  }
}

// The save also records the answer to the call before this one.
fn Session.carry_out(edit self, attempt: Attempt) {
  @box.unanswered = attempt
  @storage.save(@box)

  call = attempt.call
  match @server.send(attempt) {
    :accepted(id) => {
      if call is :create(_, _) and @box.known.has(id) {
        fail NoAnswer { why: "it gave a new task the id of task {id}", may_have_landed: true }
      }

      @box.land(call)
      if call is :create(temporary, _) { @box.swap_id(temporary, id) }
      Console.print(report.sent(call, id))
    }
    :missing(missing) => fail missing
  }

  @box.unanswered = none
}
