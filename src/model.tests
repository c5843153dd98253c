// A slow and obvious task list, which takes each change as it was made. The tests compare the
// outbox with it, and use it as the server.
//
// Ids differ from one list to another, so a task is recognized by its name, which is the part of
// its title before the colon.
import ./draining
import ./outbox { Outbox }
import ./plan
import ./task { Call, Edit, Id, Place }
import ./tree { Tree }

pub data Item { id: task.Number, title: Text, parent: task.Number? = none, is_done: Bool = false }

pub data Model {
  items: List<Item> = [],
  last_id: task.Number = 0,
  pinned: List<Text> = [],  // the names of the tasks that it won't move, mark or delete
  locked: List<Text> = [],  // the names of those that it only won't delete
}

pub fn Model.has(self, id: Int) -> Bool { @items.any(item => item.id == id) }

// Returns the task and all that's under it.
pub fn Model.family(self, id: Int) -> List<Int> {
  [id] + @items.filter(item => item.parent == id).flat_map(child => @family(child.id))
}

pub fn Model.create(edit self, title: Str, parent: task.Number?, is_done: Bool = false) -> Bool {
  if parent is some(id) and not @has(id) { return false }
  @last_id += 1
  @items.push(Item { id: @last_id, title, parent, is_done })
  true
}

pub fn Model.move(edit self, id: Int, parent: task.Number?) -> Bool {
  if parent is some(target) and (not @has(target) or @family(id).has(target)) { return false }
  @update(id, (edit item) => item.parent = parent)
}

pub fn Model.update(edit self, id: Int, change: fn(edit Item)) -> Bool {
  edit item = @items.first_where(other => other.id == id) else return false
  change(edit item)
  true
}

pub fn Model.delete(edit self, id: Int) -> Bool {
  existed = @has(id)
  family = @family(id)
  @items.retain(item => not family.has(item.id))
  existed
}

pub fn Model.lines(self, parent: Int? = none, indent: Str = "") -> List<Text> {
  @items.filter(item => item.parent == parent).flat_map(item => {
    ["{indent}{item.title} {item.is_done}"] + @lines(item.id, "{indent}>")
  })
}

// Returns the same lines for one of the program's lists.
pub fn lines(tasks: Tree) -> List<Text> {
  tree.outline(tasks).map(row => {
    "{">".repeat(row.depth)}{tasks[row.id].title} {tasks[row.id].is_done}"
  })
}

// Describes a list apart from the order of siblings. A task that was rejected is created late, so
// it ends up after siblings that were added later.
pub fn facts(tasks: Tree) -> List<Text> {
  tasks
    .map((_, item) => {
      "{item.title} {item.is_done} {if item.place is :under(id) { tasks[id].title } else { "" }}"
    })
    .sorted()
}

// ## Generated changes

pub type Pick = Int where 0 <= it <= 7
pub type Word = a | b | bad

pub type Step =
  | add(Word, parent: Pick?)
  | rename(Pick, Word)
  | move(Pick, parent: Pick?)
  | mark(Pick, Bool)
  | delete(Pick)

pub type Change =
  | add(title: Text, parent: Text?)
  | rename(name: Text, title: Text)
  | move(name: Text, parent: Text?)
  | mark(name: Text, is_done: Bool)
  | delete(name: Text)

pub fn name_in(title: Str) -> Text { title.cut(':').0 }

fn Model.name_at(self, pick: Pick?) -> Text? {
  if @items.is_empty() { return none }
  name_in(@items[(try pick) % @items.size].title)
}

// Aims a step at tasks in this list. The names of new tasks begin with `author`.
pub fn Model.aim(self, step: Step, author: Str = "n") -> Change? {
  match step {
    :add(word, parent) => :add("{author}{@last_id + 1}:{word}", @name_at(parent))
    :rename(pick, word) => :rename(try @name_at(pick), "{try @name_at(pick)}:{word}")
    :move(pick, parent) => :move(try @name_at(pick), @name_at(parent))
    :mark(pick, is_done) => :mark(try @name_at(pick), is_done)
    :delete(pick) => :delete(try @name_at(pick))
  }
}

// No task has the id 0, so a change to one that's missing is refused.
pub fn Model.id_of(self, name: Str) -> task.Number {
  @items.first_where(item => name_in(item.title) == name)?.id else 0
}

pub fn Model.item_named(self, name: Str) -> Item? {
  @items.first_where(item => name_in(item.title) == name)
}

// Returns false if the change is refused.
pub fn Model.apply(edit self, change: Change) -> Bool {
  match change {
    :add(title, parent) => @create(title, parent.map(name => @id_of(name)))
    :rename(name, title) => @update(@id_of(name), (edit item) => item.title = title)
    :move(name, parent) => @move(@id_of(name), parent.map(other => @id_of(other)))
    :mark(name, is_done) => @update(@id_of(name), (edit item) => item.is_done = is_done)
    :delete(name) => @delete(@id_of(name))
  }
}

pub fn id_in(tasks: Tree, name: Str) -> Id {
  tasks.keys().first_where(id => name_in(tasks[id].title) == name) else :real(0)
}

fn place_in(tasks: Tree, parent: Text?) -> Place {
  if parent is some(name) { :under(id_in(tasks, name)) } else { :top }
}

// Makes the same change in an outbox. Returns false if it's refused.
pub fn queue(edit box: Outbox, change: Change) -> Bool {
  shown = box.shown()
  match change {
    :add(title, parent) => _ = box.add(title, place_in(shown, parent))
    :rename(name, title) => box.change(id_in(shown, name), Edit { title })
    :move(name, parent) => box.change(id_in(shown, name), Edit { place: place_in(shown, parent) })
    :mark(name, is_done) => box.change(id_in(shown, name), Edit { is_done })
    :delete(name) => box.delete(id_in(shown, name))
  } catch _ {
    return false
  }

  true
}

// Makes each change in both, and checks that they go on agreeing. Returns the changes.
pub fn take_steps(edit box: Outbox, edit list: Model, steps: [Step]) -> List<Change> {
  var changes = List<Change>()
  for step in steps {
    change = list.aim(step) else continue
    is_taken = list.apply(change)
    expect queue(edit box, change) == is_taken
    expect lines(box.shown()) == list.lines()
    if is_taken { changes.push(change) }
  }

  changes
}

// ## The model as a server

fn number_of(id: Id) -> task.Number {
  :real(number) = id else panic("a temporary id was sent")
  number
}

fn parent_at(place: Place) -> task.Number? {
  if place is :under(id) { number_of(id) } else { none }
}

// Carries out a call. Returns false, and changes nothing, if the call doesn't fit the list.
pub fn Model.serve(edit self, call: Call) -> Bool {
  match call {
    :create(_, new) => @create(new.title, parent_at(new.place), new.is_done)
    :update(id, change) => {
      if change.place is some(place) and not @move(number_of(id), parent_at(place)) { return false }
      @update(number_of(id), (edit item) => {
        if change.title is some(title) { item.title = title }
        if change.is_done is some(is_done) { item.is_done = is_done }
      })
    }
    :delete(id) => @delete(number_of(id))
  }
}

pub fn Model.is_pinned(self, id: Int) -> Bool { @pinned.any(name => @id_of(name) == id) }
fn Model.is_locked(self, id: Int) -> Bool { @locked.any(name => @id_of(name) == id) }
pub fn is_bad(title: Str) -> Bool { title.ends_with(":bad") }

// Whether a strict server rejects a call.
pub fn Model.objects_to(self, call: Call) -> Bool {
  match call {
    :create(_, new) => is_bad(new.title)
    :update(id, change) => {
      is_bad(change.title else "")
        or (@is_pinned(number_of(id)) and (change.place is not none or change.is_done is not none))
    }
    :delete(id) => @family(number_of(id)).any(member => @is_pinned(member) or @is_locked(member))
  }
}

// Makes a call as a sync does, and expects the server to accept it.
pub fn deliver(edit box: Outbox, edit server: Model, planned: Call) {
  call = box.with_real_ids(planned)
  expect server.serve(call)
  box.land_sent(call)
  if call is :create(id, _) { box.swap_id(id, :real(server.last_id)) }
}

// No plan can do without a call for each task that's new or different, or for each that's gone
// from a place that remains.
pub fn fewest_calls(before: Model, after: Model) -> Int {
  after.items.count(item => not before.items.has(item)) + before.items.count(item => {
    not after.has(item.id) and (item.parent.map(parent => after.has(parent)) else true)
  })
}

// Returns an outbox with nothing queued, and a server that has the same tasks.
pub fn synced(steps: [Step]) -> (Outbox, Model) {
  var box = Outbox(), list = Model {}, server = Model {}
  _ = take_steps(edit box, edit list, steps)
  for call in plan.make(box).calls { deliver(edit box, edit server, call) }

  server.last_id = list.last_id  // This keeps a name from being used again.
  (box, server)
}

// Five tasks, as 1 > 2 > 3 and 4 > 5.
pub const five_tasks: List<Step> = [
  :add(:a, none),
  :add(:a, 0),
  :add(:a, 1),
  :add(:a, none),
  :add(:a, 3),
]

// Every step that changes the shape of a list with this many tasks.
pub fn reshaping_steps(size: Int) -> List<Step> {
  var steps: List<Step> = [:add(:a, none)]
  picks = List.filled_by(size, at => Pick(at))
  for pick in picks {
    steps += [:add(:a, pick), :delete(pick), :move(pick, none)]
    for parent in picks {
      if parent != pick { steps.push(:move(pick, parent)) }
    }
  }

  steps
}

// Sends all that can be sent. A strict server rejects those it objects to.
pub fn drain(edit box: Outbox, edit server: Model, is_strict: Bool = true) {
  drain_watched(edit box, edit server, is_strict, (_, _, _) => {})
}

// Does the same, and shows `watch` each call before it's answered. No call may change what the user
// is shown.
pub fn drain_watched(
  edit box: Outbox,
  edit server: Model,
  is_strict: Bool,
  watch: fn(Outbox, Model, Call),
) {
  shown = facts(box.shown())
  draining.drain(edit box, (edit current, call) => {
    watch(current, server, call)
    is_rejected = is_strict and server.objects_to(call)
    if is_rejected { current.reject(call, "no") } else { deliver(edit current, edit server, call) }
    expect current.is_sound() and facts(current.shown()) == shown
    not is_rejected
  })
}

// Returns the list as a fetch would.
pub fn Model.fetch(self) -> Tree {
  Map.of(@items, item => {
    place: Place = if item.parent is some(parent) { :under(:real(parent)) } else { :top }
    (Id.real(item.id), task.Task { title: item.title, place, is_done: item.is_done })
  })
}
