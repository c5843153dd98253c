// The task server's HTTP API, which README.md describes.
import json { Json }
import settings
import system
import web
import ./task { Attempt, Call, Id, Number, Place, Task }
import ./tree { Tree }

pub type Server { client: web.Client }

// The last response is kept so that a call which ends in a 500 counts as one, whatever came first.
const retry = web.Retry { max_attempts: 3, retry_truncated: true, keep_last_response: true }

pub fn configured_server() -> Server {
  url = settings.url("OUTBOX_URL") else fail settings.invalid("OUTBOX_URL", "it isn't set")
  auth = if settings.has("OUTBOX_TOKEN") { web.bearer_from_env("OUTBOX_TOKEN", url) } else { none }
  Server { client: web.Client { site: web.site(url), auth, retry } }
}

pub type Answer =
  | accepted(id: Id, title: Text?)  // the task's real id, and its title if the reply gives one
  | rejected(reason: Text)
  | failed(reason: Text)     // a 500, after which the call may or may not have been carried out
  | not_found(reason: Text)  // a 404 or 410 to a delete, which any web page can give

// The server couldn't be reached, or didn't say yes or no. `about` is the task of the write that
// this leaves unsettled.
pub data NoAnswer { why: Text, about: Id?, may_have_landed: Bool = false }

pub NoAnswer is Shown {
  fn text(self) -> LogLine {
    why = system.unquoted_line(@why)
    if @about is some(id) {
      "no answer from the server about task {id}, so the rest stays queued: {why}"
    } else {
      "no answer from the server, so the rest stays queued: {why}"
    }
  }
}

data Listed is Json { id: Number, title: Text, parent: Number? = none, done: Bool }
data Listing is Json { tasks: List<Listed> }

// This is room for millions of tasks. With no limit, a damaged Content-Length could use up memory.
const max_listing_bytes = 256 << 20

pub fn Server.fetch(self) -> Tree {
  request = web.Request { max_body: max_listing_bytes }
  outcome =
    web.with_retries(request, retry, () => @receive_listing(request) catch failed { failed })
  if outcome is :response(response) and response.ok() and tasks_in(response) is some(tasks) {
    return tasks
  }

  fail NoAnswer { why: why_unanswered(outcome), about: none }
}

// Makes one try. It reads the body in pieces, so that the time limit is on each wait and not on the
// whole list, which may take minutes on a slow connection.
fn Server.receive_listing(self, request: web.Request) -> web.SendResult {
  var call = web.Client { ..@client, retry: none }.open("/tasks", request)
  var body = List<u8>(), piece = List<u8>()
  while call.next(edit piece) { body.extend(piece) }
  :response(web.Response { ..call.response, body })
}

fn tasks_in(response: web.Response) -> Tree? {
  listing = try json.try_decode<Listing>(try response.body.utf8())
  tasks = Map.of(listing.tasks, listed => {
    place: Place = if listed.parent is some(parent) { :under(:real(parent)) } else { :top }
    (Id.real(listed.id), Task { title: listed.title, place, is_done: listed.done })
  })

  if tasks.size == listing.tasks.size and tree.is_sound(tasks) { tasks } else { none }
}

// The body of a POST or a PATCH. A parent of null means the top level.
data Fields is Json { title: Text? = none, parent: Number?? = none, done: Bool? = none }
data Complaint is Json { error: Text }
data Receipt is Json { id: Number }
data Titled is Json { title: Text }  // This is read apart, so a receipt doesn't depend on it.

fn number_of(id: Id) -> Number {
  :real(number) = id else panic("temporary ids are swapped before a call is sent")
  number
}

fn parent_at(place: Place) -> Number? {
  if place is :under(id) { number_of(id) } else { none }
}

pub fn Server.send(self, attempt: Attempt) -> Answer {
  request = web.Request { headers: [("idempotency-key", attempt.key)], truncate_body: true }
  outcome = match attempt.call {
    :create(_, new) => {
      fields = Fields { title: new.title, parent: some(parent_at(new.place)), done: new.is_done }
      body = json.encode(fields)
      @client.send("/tasks", web.Request { ..request, method: "POST", body: :json(body) })
    }
    :update(id, change) => {
      parent = change.place.map(place => parent_at(place))
      body = json.encode(Fields { title: change.title, parent, done: change.is_done })
      patch = web.Request { ..request, method: "PATCH", body: :json(body) }
      @client.send("/tasks/{number_of(id)}", patch)
    }
    :delete(id) =>
      @client.send("/tasks/{number_of(id)}", web.Request { ..request, method: "DELETE" })
  }

  if outcome is :response(response) and answer_in(response, attempt.call) is some(answer) {
    return answer
  }

  fail NoAnswer {
    why: why_unanswered(outcome),
    about: attempt.call.task(),
    may_have_landed: not outcome.shows_not_done(),
  }
}

// A 200 isn't enough by itself, since the sign-in page of a train's Wi-Fi has one too.
fn answer_in(response: web.Response, call: Call) -> Answer? {
  if call is :delete(id) and response.status == 204 { return :accepted(id, none) }
  if response.header("retry-after") is not none and not response.ok() { return none }
  if call is :delete(_) and response.status is 404 | 410 { return :not_found(reason_in(response)) }
  if response.status == 500 { return :failed(reason_in(response)) }
  if is_rejection(response) { return :rejected(reason_in(response)) }
  if not response.ok() { return none }

  body = try response.body.utf8()
  id = Id.real((try json.try_decode<Receipt>(body)).id)
  if call is not :create(_, _) and call.task() != id { return none }
  :accepted(id, json.try_decode<Titled>(body)?.title)
}

// The statuses that are left out are about the connection or the moment, and not the change.
fn is_rejection(response: web.Response) -> Bool {
  400 <= response.status <= 499
    and response.status is not 401 | 407 | 408 | 425 | 429
    and response.shows_not_done()
}

fn reason_in(response: web.Response) -> Text {
  complaint = json.try_decode<Complaint>(response.lossy_text())
  "status {response.status}{complaint.map(said => ": {said.error}") else ""}"
}

fn why_unanswered(outcome: web.SendResult) -> Text {
  :response(response) = outcome else return outcome.describe()
  if response.ok() { "its reply can't be understood" } else { "status {response.status}" }
}
