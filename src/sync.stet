// Sends the queue to the server, in a way that can be cut off at any point and taken up again.
import uuid
import ./api { Answer, NoAnswer, Server }
import ./outbox { Outbox }
import ./plan
import ./report
import ./storage { Storage }
import ./task { Attempt, Call, Id }

type Session { server: Server, storage: Storage }

fn Session.open() -> Session {
  Session { server: api.configured_server(), storage: storage.open() }
}

// Returns the outbox as the sync leaves it. The plan is made from the server's list as it is now,
// since a change can only be left out if the server has no need of it.
pub fn run() -> Outbox {
  session = Session.open()
  var box = session.storage.load()
  if box.is_empty() { return box }

  repeated = copy box.unanswered
  session.catch_up(edit box)
  plan.drain(edit box, (edit current, call) => session.send(edit current, call, repeated))
  session.storage.save(box)
  box
}

// Returns the outbox on top of the server's latest list.
pub fn pull() -> Outbox {
  session = Session.open()
  var box = session.storage.load()
  session.catch_up(edit box)
  session.storage.save(box)
  box
}

fn Session.catch_up(self, edit box: Outbox) {
  // A delete isn't repeated, since the task may hold others by now. The list shows whether it
  // landed, and if it didn't, it's planned again.
  if box.unanswered?.call is some(:delete(_)) { box.unanswered = none }
  @repeat_unanswered(edit box)
  box.refresh(@server.fetch())
}

// A call that got no answer may have landed. The server knows it by its key, so it's safe to ask
// again, and nothing else can be planned until the answer is known.
fn Session.repeat_unanswered(self, edit box: Outbox) {
  attempt = box.unanswered else return
  for earlier in box.attempts_ahead_of(attempt) {
    @storage.save(box)
    if @server.send(earlier) is :accepted(id) {
      @accept(edit box, earlier, id)
      @storage.save(box)
      return
    }
  }

  match @ask(edit box, attempt) {
    :accepted(id) => {
      @accept(edit box, attempt, id)
      @storage.save(box)
    }

    // An acceptance names the task, but a refusal may be from a proxy or a sign-in page. So that's
    // only saved after the fetch that follows, which shows that the server can be reached.
    :rejected(reason) => box.reject_unanswered(reason)
    :failed(why) => fail NoAnswer { why }
  }
}

// Returns whether the call went as planned. `repeated` is a call that this run has repeated
// already.
fn Session.send(self, edit box: Outbox, call: Call, repeated: Attempt?) -> Bool {
  // A task only gets a new key once the server has been asked under each of its old ones.
  for earlier in box.doubted_attempts(call.task()) {
    if earlier != repeated and @ask_anew(edit box, earlier) is :accepted(id) {
      @accept(edit box, earlier, id)
      return false
    }
  }

  attempt = Attempt { call, key: "{uuid.v4(Random.bytes(16))}" }
  answer = @ask_anew(edit box, attempt)
  match answer {
    :accepted(id) => @accept(edit box, attempt, id)
    :rejected(reason) => {
      box.reject(call, reason)
      box.unanswered = none
    }
    :failed(why) => fail NoAnswer { why }
  }

  answer is :accepted(_)
}

// Asks about a call that wasn't already unanswered.
fn Session.ask_anew(self, edit box: Outbox, attempt: Attempt) -> Answer {
  @ask(edit box, attempt) catch NoAnswer(missing) {
    // If the server never acted on it, the change can still be folded away.
    if not missing.may_have_landed {
      box.unanswered = none
      @storage.save(box)
    }

    fail missing
  }
}

// The save also records the answer to the call before it.
fn Session.ask(self, edit box: Outbox, attempt: Attempt) -> Answer {
  box.unanswered = attempt
  @storage.save(box)
  @server.send(attempt)
}

fn Session.accept(self, edit box: Outbox, attempt: Attempt, id: Id) {
  call = attempt.call
  if call is :create(_, _) and not box.may_have_made(attempt, id) {
    fail NoAnswer { why: "it gave a new task the id of task {id}" }
  }

  box.unanswered = none
  if box.is_doubted(attempt) {
    box.adopt(attempt, id, @server.fetch())
  } else {
    box.land(call)
    if call is :create(temporary, _) { box.swap_id(temporary, id) }
  }

  Console.print(report.sent(call, id))
}
