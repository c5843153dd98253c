// Sends the queue to the server, in a way that can be cut off at any point and taken up again.
import uuid
import ./api { NoAnswer, Server }
import ./outbox { Outbox }
import ./plan
import ./report
import ./storage { Storage }
import ./task { Attempt, Call }

type Session { server: Server, storage: Storage }

fn Session.open() -> Session {
  Session { server: api.configured_server(), storage: storage.open() }
}

// Returns the outbox as the sync leaves it. The plan is made from the server's list as it is now,
// since a change can only be left out if the server has no need of it.
pub fn run() -> Outbox {
  session = Session.open()
  var box = session.storage.load()
  if box.is_empty() { return box }

  session.catch_up(edit box)
  plan.drain(edit box, (edit current, call) => session.send(edit current, call))
  session.storage.save(box)
  box
}

// Returns the outbox on top of the server's latest list.
pub fn pull() -> Outbox {
  session = Session.open()
  var box = session.storage.load()
  session.catch_up(edit box)
  session.storage.save(box)
  box
}

fn Session.catch_up(self, edit box: Outbox) {
  // A delete isn't repeated, since the task may hold others by now. The list shows whether it
  // landed, and if it didn't, it's planned again.
  if box.unanswered?.call is some(:delete(_)) { box.unanswered = none }
  @repeat_unanswered(edit box)
  box.refresh(@server.fetch())
}

// A call that got no answer may have landed. The server knows it by its key, so it's safe to ask
// again, and nothing else can be planned until the answer is known.
fn Session.repeat_unanswered(self, edit box: Outbox) {
  attempt = box.unanswered else return

  // An acceptance names the task, but a refusal may be from a proxy or a sign-in page. So that's
  // only saved after the fetch that follows, which shows that it was the server that answered.
  if @carry_out(edit box, attempt) { @storage.save(box) }
}

fn Session.send(self, edit box: Outbox, call: Call) -> Bool {
  attempt = Attempt { call, key: "{uuid.v4(Random.bytes(16))}" }
  @carry_out(edit box, attempt) catch NoAnswer(missing) {
    // If the server never acted on it, the change can still be folded away.
    if not missing.may_have_landed {
      box.unanswered = none
      @storage.save(box)
    }

    fail missing
  }
}

// Returns whether the call was accepted. The save also records the answer to the call before it.
fn Session.carry_out(self, edit box: Outbox, attempt: Attempt) -> Bool {
  box.unanswered = attempt
  @storage.save(box)

  call = attempt.call
  answer = @server.send(attempt)
  match answer {
    :accepted(id) => {
      if call is :create(_, _) and box.known.has(id) {
        fail NoAnswer { why: "it gave a new task the id of task {id}", may_have_landed: true }
      }

      box.land(call)
      if call is :create(temporary, _) { box.swap_id(temporary, id) }
      Console.print(report.sent(call, id))
    }
    :rejected(reason) => box.reject(call, reason)
    :missing(missing) => fail missing
  }

  box.unanswered = none
  answer is :accepted(_)
}
