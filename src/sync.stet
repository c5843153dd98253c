// Sends the queue to the server, in a way that can be cut off at any point and taken up again.
import uuid
import ./api { Answer, NoAnswer, Server }
import ./draining
import ./outbox { Outbox }
import ./report
import ./storage { Storage }
import ./task { Attempt, Call, Edit, Id }
import ./tree { Tree }

type Session { server: Server, storage: Storage }

fn Session.open() -> Session {
  Session { server: api.configured_server(), storage: storage.open() }
}

// Returns the outbox as the sync leaves it. The plan is made from the server's list as it is now,
// since a change can only be left out if the server has no need of it.
pub fn run() -> Outbox {
  session = Session.open()
  var box = session.storage.load()
  if box.is_empty() { return box }

  repeated = copy box.unanswered
  session.catch_up(edit box)
  draining.drain(edit box, (edit current, call) => session.send(edit current, call, repeated))
  session.storage.save(box)
  box
}

// Returns the outbox on top of the server's latest list.
pub fn pull() -> Outbox {
  session = Session.open()
  var box = session.storage.load()
  session.catch_up(edit box)
  session.storage.save(box)
  box
}

fn Session.catch_up(self, edit box: Outbox) {
  // A delete isn't repeated, since the task may hold others by now. The list shows whether it
  // landed, and if it didn't, it's planned again.
  if box.unanswered?.call is some(:delete(_)) { box.requeue_unanswered() }
  unanswered = copy box.unanswered
  if unanswered is some(attempt) and attempt.call is :update(id, sent) {
    @repeat_edit(edit box, attempt, id, sent)
  } else if unanswered is some(attempt) and @repeat_addition(edit box, attempt) is some(reason) {
    @settle_by_list(edit box, attempt.call, reason)
  } else {
    box.refresh(@server.fetch())
  }
}

// If an unanswered edit didn't land, its repeat will, so the list has to show no clash first. That
// list can't tell an edit that never landed from one that someone has undone, but the next can.
fn Session.repeat_edit(self, edit box: Outbox, attempt: Attempt, id: Id, sent: Edit) {
  call = attempt.call
  fetched = @server.fetch() catch missing { fail NoAnswer { ..missing, about: id } }
  if box.would_overwrite(id, sent, fetched) {
    box.requeue_unanswered()
    box.refresh(fetched, given_up: call)
    return
  }

  @storage.save(box)
  match @server.send(attempt) {
    :accepted(_, title) => {
      box.land_repeated(id, sent, title, @fetch_after(call, "it was accepted"))
      @storage.save(box)
      Console.print(report.sent(call, id))
    }
    :rejected(reason) | :failed(reason) | :not_found(reason) =>
      @settle_by_list(edit box, call, reason)
  }
}

// A call that got no answer may have landed. The server knows it by its key, so it's safe to ask
// again, and nothing else can be planned until the answer is known. Returns the reason if it's
// refused or gets a 500.
fn Session.repeat_addition(self, edit box: Outbox, unanswered: Attempt) -> Text? {
  var refusal: Text? = none
  for attempt in box.attempts_ahead_of(unanswered) + [unanswered] {
    @storage.save(box)
    match @server.send(attempt) {
      :accepted(id, title) => {
        @accept(edit box, attempt, id, title)
        @storage.save(box)
        return none
      }
      :rejected(reason) | :failed(reason) | :not_found(reason) => refusal = reason
    }
  }

  refusal
}

// The unanswered call has had a reply that may be from a proxy or a sign-in page, or from a server
// that's down altogether. So it's only parked if the list can now be fetched.
fn Session.settle_by_list(self, edit box: Outbox, call: Call, reason: Str) {
  fetched = @fetch_after(call, reason)
  box.reject_unanswered(reason)
  box.refresh(fetched, given_up: call)  // This forgets a delete whose task has gone.
  if call is :delete(id) and not box.known.has(id) { Console.print(report.sent(call, id)) }
}

fn Session.fetch_after(self, call: Call, reply: Str) -> Tree {
  @server.fetch() catch missing {
    fail NoAnswer { why: "{reply}, and then no list: {missing.why}", about: call.task() }
  }
}

// Returns whether the call went as planned. `repeated` is a call that this run has repeated
// already.
fn Session.send(self, edit box: Outbox, call: Call, repeated: Attempt?) -> Bool {
  // A task only gets a new key once the server has been asked under each of its old ones.
  for earlier in box.doubted_attempts(call.task()) {
    if earlier != repeated and @ask(edit box, earlier) is :accepted(id, title) {
      @accept(edit box, earlier, id, title)
      return false
    }
  }

  attempt = Attempt { call, key: "{uuid.v4(Random.bytes(16))}" }
  answer = @ask(edit box, attempt)
  match answer {
    :accepted(id, title) => @accept(edit box, attempt, id, title)
    :rejected(reason) => {
      box.reject(call, reason)
      box.clear_unanswered()
    }
    :failed(why) if not box.is_overdue(call) => fail NoAnswer { why, about: call.task() }
    :failed(reason) | :not_found(reason) => @settle_by_list(edit box, call, reason)
  }

  answer is :accepted(_, _)
}

// Saves a call as unanswered, and sends it. The save also records the answer to the call before it.
fn Session.ask(self, edit box: Outbox, attempt: Attempt) -> Answer {
  box.set_unanswered(attempt)
  @storage.save(box)
  @server.send(attempt) catch NoAnswer(missing) {
    // If the server never acted on it, the change can still be folded away.
    if not missing.may_have_landed {
      box.clear_unanswered()
      @storage.save(box)
    }

    fail missing
  }
}

fn Session.accept(self, edit box: Outbox, attempt: Attempt, id: Id, title: Text?) {
  call = attempt.call
  if call is :create(_, _) and not box.may_have_made(attempt, id) {
    fail NoAnswer { why: "it gave a new task the id of task {id}", about: call.task() }
  }

  if box.is_doubted(attempt) {
    box.adopt(attempt, id, title, @fetch_after(call, "it was accepted"))
  } else {
    stored = box.take_title(call, title)
    box.land_sent(stored)
    if call is :create(temporary, _) { box.swap_id(temporary, id) }
  }

  Console.print(report.sent(call, id))
}
