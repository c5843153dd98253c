// A task server that follows the API in README.md.
import json { Json }
import server/scenarios { FakeResponse, PeerRequest, Peers }
import ./model { Model }
import ./task { Call, Edit, Id, Number, Place, Task }

pub shared type FakeServer {
  pub list: Model = Model {},
  pub writes: List<Text> = [],  // each write that it has acted on, as its method, path and body
  pub answers: Map<Text, FakeResponse> = Map(),  // by idempotency key
  pub keys: List<Text> = [],  // of each write that has reached it, including repeats
  pub is_strict: Bool = true,  // whether it rejects the calls that the model objects to
  pub objection: Int = 422,  // the status that those calls get
  pub trims_titles: Bool = false,
  pub loses_replies: Bool = false,
  pub loses_receipts: Bool = false,  // whether it loses just the replies that give a new task's id
  pub spoiled_status: Int? = none,  // what each write gets in place of its reply
  pub lists_left: Int? = none,  // how many more fetches will work, if not all
  pub before_write: List<model.Change?> = [],  // what someone else does just ahead of each write
  pub interception: FakeResponse? = none,  // what writes get instead of being carried out
}

data Listed is Json { id: Number, title: Text, parent: Number?, done: Bool }
data Listing is Json { tasks: List<Listed> }
data Body is Json { title: Text? = none, parent: Number?? = none, done: Bool? = none }

pub FakeServer is Peers {
  fn respond(edit self, request: PeerRequest) -> FakeResponse {
    if request.route == ["GET", "tasks"] {
      if @lists_left == 0 { return FakeResponse { status: 404 } }
      @lists_left = @lists_left.map(count => count - 1)
      return FakeResponse { body: json.encode(Listing { tasks: @list.items.map(listed) }) }
    }

    if not @before_write.is_empty() and @before_write.remove(0) is some(change) { @meddle(change) }
    if @interception is some(response) { return response }

    key = request.header("idempotency-key") else panic("a write has no key")
    @keys.push(key)
    if not @answers.has(key) {
      @writes.push("{request.route.join(" ")} {request.body}".trim())
      @answers[key] = @write(call_in(request))
    }

    if @spoiled_status is some(status) { return FakeResponse { status } }

    is_lost = @loses_replies or (@loses_receipts and @answers[key].status == 201)
    if is_lost { FakeResponse { status: 0 } } else { @answers[key] }
  }
}

fn listed(item: model.Item) -> Listed {
  Listed { id: item.id, title: item.title, parent: item.parent, done: item.is_done }
}

fn call_in(request: PeerRequest) -> Call {
  id = Id.real(request.route.get(2).map(path => Number(path.to_int() else panic("bad id"))) else 0)
  if request.route[0] == "DELETE" { return :delete(id) }

  body = json.decode_strict<Body>(request.body) catch e { panic("bad body: {e}") }
  place =
    body.parent.map(parent => if parent is some(n) { Place.under(:real(n)) } else { Place.top })
  change = Edit { title: body.title, place, is_done: body.done }
  if request.route[0] == "PATCH" {
    :update(id, change)
  } else {
    :create(id, Task { title: "" }.edited(change))
  }
}

fn FakeServer.write(edit self, call: Call) -> FakeResponse {
  if @is_strict and @list.objects_to(call) {
    return FakeResponse { status: @objection, body: `{"error":"not allowed"}` }
  }

  if not @list.serve(call) { return FakeResponse { status: 404 } }
  if call is :delete(_) { return FakeResponse { status: 204 } }

  id = if call is :update(edited, _) { edited } else { Id.real(@list.last_id) }
  edit item = @list.items.first_where(other => Id.real(other.id) == id) else panic("it was served")
  if @trims_titles { item.title = "{item.title.trim()}" }
  FakeResponse {
    status: if call is :create(_, _) { 201 } else { 200 },
    body: json.encode(listed(item)),
  }
}

pub fn FakeServer.set_strict(edit self, is_strict: Bool) { @is_strict = is_strict }
pub fn FakeServer.object_with(edit self, status: Int) { @objection = status }
pub fn FakeServer.limit_lists(edit self, count: Int?) { @lists_left = count }
pub fn FakeServer.trim_titles(edit self) { @trims_titles = true }
pub fn FakeServer.lose_replies(edit self, loses: Bool) { @loses_replies = loses }
pub fn FakeServer.lose_receipts(edit self, loses: Bool) { @loses_receipts = loses }
pub fn FakeServer.spoil_replies(edit self, status: Int) { @spoiled_status = status }
pub fn FakeServer.take_writes(edit self) -> List<Text> { replace(edit @writes, []) }
pub fn FakeServer.take_keys(edit self) -> List<Text> { replace(edit @keys, []) }
pub fn FakeServer.pin(edit self, names: [Text]) { @list.pinned = names }
pub fn FakeServer.lock(edit self, names: [Text]) { @list.locked = names }
pub fn FakeServer.intercept(edit self, response: FakeResponse?) { @interception = response }

// Makes a change as another user of the server.
pub fn FakeServer.meddle(edit self, change: model.Change) { expect @list.apply(change) }
pub fn FakeServer.meddle_later(edit self, changes: [model.Change?]) { @before_write = changes }
