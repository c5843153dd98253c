// Whole sessions, with other people's changes and with calls that go wrong.
import server/scenarios { Peers, checkpoint, run_command }
import /src/fake_server { FakeServer }
import /src/main { Trouble, ok, pull_tasks, sync_through, with_tool }
import /src/model { Change, Step }

with scenarios
with Peers = FakeServer {}

type Event =
  | mine(Step)
  | theirs(Step)
  | both(mine: Step, theirs: Step)
  | pull
  | sync(Trouble?)
  | retry(model.Pick)
  | drop(model.Pick)
  | restore(model.Pick)

// What the user has agreed to lose, going only by their commands and by what was fetched and
// printed. A value is written as the command that would set it.
data Consent {
  fetched: model.Model,
  replaceable: Map<(Int, Field), Text> = Map(),
  deletable: Map<Int, model.Item> = Map(),
  asked: Set<Text> = Set(),       // the values that the user has asked for
  unanswered: Set<Text> = Set(),  // those of them that may have landed unanswered
}

type Field = title | parent | status

fn value_of(item: model.Item, field: Field) -> Text {
  match field {
    :title => "rename {item.id} {item.title}"
    :parent => "move {item.id}{item.parent.map(id => " --under {id}") else ""}"
    :status => "{if item.is_done { "done" } else { "reopen" }} {item.id}"
  }
}

fn item_in(list: model.Model, id: Int) -> model.Item? {
  list.items.first_where(item => item.id == id)
}

fn Consent.replace(edit self, id: Int, field: Field) {
  if item_in(@fetched, id) is some(item) { @replaceable[(id, field)] = value_of(item, field) }
}

fn Consent.lose(edit self, id: Int) {
  if item_in(@fetched, id) is some(item) { @deletable[id] = item }
}

fn listed_ids() -> List<Int> {
  ok("list").lines().filter_map(line => (try line.cut(']').1).words().first()?.to_int())
}

// Makes an edit or a delete. The program may refuse a move.
fn Consent.make(edit self, step: Step) {
  ids = listed_ids()
  if ids.is_empty() { return }

  (pick, field, command) = match step {
    :add(_, _) => return
    :rename(pick, word) =>
      (pick, Field.title, "rename {ids[pick % ids.size]} n{ids[pick % ids.size]}:{word}")
    :mark(pick, is_done) =>
      (pick, Field.status, "{if is_done { "done" } else { "reopen" }} {ids[pick % ids.size]}")
    :move(pick, parent) => {
      place = parent.map(other => " --under {ids[other % ids.size]}") else ""
      (pick, Field.parent, "move {ids[pick % ids.size]}{place}")
    }
    :delete(pick) => {
      _ = ok("delete {ids[pick % ids.size]}")
      left = listed_ids()
      for id in ids.filter(shown => not left.has(shown)) { @lose(id) }
      return
    }
  }

  if run_command(command).exit_code != 0 { return }
  @replace(ids[pick % ids.size], field)
  @asked.add(command)
}

// A retry only agrees to lose the tasks that `queue` names.
fn Consent.retry(edit self, id: Int) {
  named =
    ok("queue").lines().filter_map(line => (try line.strip_prefix("    ")).cut(' ').0.to_int())
  if run_command("retry {id}").exit_code != 0 { return }
  for field in Field.all { @replace(id, field) }
  for other in named { @lose(other) }
  @asked.add("move {id}")  // A move that made a loop has become this one.
}

// What comes back may no longer be deleted, and nothing leaves the list.
fn Consent.restore(edit self, id: Int) {
  before = listed_ids()
  expect run_command("restore {id}").exit_code <= 1
  after = listed_ids()
  expect before.all(other => after.has(other))
  @deletable.retain((other, _) => before.has(other) or not after.has(other))
}

// Runs a sync or a pull, and expects it to harm nothing that others have done.
fn Consent.connect(edit self, connect: fn()) {
  before = copy Peers.list
  since = checkpoint()
  connect()
  if not since.outgoing_calls("").is_empty() { @fetched = Peers.list }

  for was in before.items {
    now = item_in(Peers.list, was.id) else {
      agreed = @deletable.get(was.id) else panic("task {was.id} was never deleted")
      expect was.title == agreed.title or @asked.has(value_of(was, :title))
      expect was.is_done or not agreed.is_done or @asked.has(value_of(was, :status))
      continue
    }

    for field in Field.all {
      value = value_of(was, field)
      if value == value_of(now, field) { continue }
      expect @replaceable.get((was.id, field)) == value or @unanswered.has(value)
    }
  }

  if ok("queue").contains("Sent with no answer") { @unanswered.add_all(@asked) }
}

// Each of their titles is new, so it can't be taken for one that the user has fetched.
fn meddle_with(step: Step, at: Int) {
  change: Change = match Peers.list.aim(step, author: "other") else return {
    :rename(name, _) => :rename(name, "{name}:{at}")
    other => other
  }

  var list = copy Peers.list
  if list.apply(change) { Peers.meddle(change) }
}

// Pulls 1, with 2 completed under it, and 3 and 4.
fn pull_four_tasks() -> Consent {
  pull_tasks([("n1:a", ""), ("n2:a", "n1"), ("n3:a", ""), ("n4:a", "")])
  _ = ok("done 2; sync")
  Consent { fetched: Peers.list }
}

fn Consent.play(edit self, events: [Event]) {
  for at, event in events + [Event.sync(none)] {
    if event is :mine(step) | :both(step, _) { @make(step) }
    if event is :theirs(step) | :both(_, step) { meddle_with(step, at) }
    match event {
      :mine(_) | :theirs(_) | :both(_, _) => {}
      :pull => @connect(() => _ = ok("pull"))
      :sync(trouble) => @connect(() => sync_through(trouble))
      :retry(pick) => @retry(pick % 4 + 1)
      :drop(pick) => expect run_command("drop {pick % 4 + 1}").exit_code <= 1
      :restore(pick) => @restore(pick % 4 + 1)
    }
  }
}

test "no sync overwrites or deletes other people's work that I hadn't agreed to lose" (
  events: [Event; 14],
) {
  set_time_limit(120s)
  with_tool(() => {
    var consent = pull_four_tasks()
    consent.play(events)
  })
}

// Generated steps seldom meet on one field, so these are all aimed at task 2.
const my_steps: List<Step> = [:rename(1, :b), :move(1, 2), :mark(1, true), :delete(0)]

test "no sync harms their work if we both change one task, around a trouble and a retry" {
  set_time_limit(120s)
  mine = each(my_steps)
  trouble = each<Trouble?>(none, :replies_lost, :busy)
  theirs = each(Step.rename(1, :b), :move(1, 3), :mark(1, false))
  retried: model.Pick = if mine is :delete(_) { 0 } else { 1 }
  next = each<List<Event>>(
    [],
    [:pull],
    [:sync(:failing)],
    [:pull, :retry(retried)],
    [:pull, :retry(retried), :theirs(each(Step.rename(1, :b), :move(1, none)))],
  )
  first: Event = if trouble is none { :pull } else { :sync(trouble) }
  with_tool(() => {
    var consent = pull_four_tasks()
    consent.play([Event.mine(mine), first, :theirs(theirs)] + next)
  })
}

// ## With nobody else

// Runs a sync while nobody else is changing the list, and so expects no conflict.
fn sync_alone(trouble: Trouble?) {
  sync_through(trouble)
  expect not ok("queue").contains("conflict")
}

test "nothing clashes if nobody else changes the list, whatever happens to the calls" (
  rounds: [(Step, Step, Trouble?, Bool); 5],
) {
  set_time_limit(120s)
  with_tool(() => {
    var consent = pull_four_tasks()
    for (first, second, trouble, has_pull) in rounds {
      consent.make(first)
      consent.make(second)
      sync_alone(trouble)
      if has_pull { expect not ok("pull; queue").contains("conflict") }
    }
  })
}

test "nothing clashes if I change one task again after each lost reply" {
  set_time_limit(120s)
  first = each(Step.rename(1, :b), :move(1, none), :mark(1, false))
  second = each(Step.rename(1, :a), :move(1, 2), :mark(1, true), :delete(0))
  trouble = each(Trouble.all)
  with_tool(() => {
    var consent = pull_four_tasks()
    consent.make(first)
    sync_alone(:replies_lost)
    consent.make(second)
    sync_alone(trouble)
    consent.make(first)
    sync_alone(none)
  })
}

test "nothing clashes if the server tidies my titles, by whichever call its reply comes" {
  set_time_limit(120s)
  is_new = each(true, false)
  first = each<Trouble?>(none, each(Trouble.all))
  second = each<Trouble?>(none, :refusing, :failing)
  (next, left) =
    each(("rename t1 ' Cream'", "Cream false"), ("done t1", "Tea true"), ("delete t1", ""))
  is_next_early = each(true, false)

  // The next fetch shows this rename before its reply can be asked for. And a task that's deleted
  // while it's parked leaves its copy.
  if not is_new and first == Trouble.replies_lost { return }
  if is_new and is_next_early and second is not none and left.is_empty() { return }

  var troubles: List<Trouble?> = [first]
  if second is not none { troubles.push(second) }
  if not is_next_early { troubles.push(none) }
  with_tool(() => {
    Peers.trim_titles()
    _ = ok(if is_new { "add 'Tea '" } else { "add Milk; sync; rename t1 'Tea '" })
    for trouble in troubles {
      sync_alone(trouble)
      _ = run_command("retry t1")  // This is refused unless the server rejected the change.
    }

    expect ok("{next}; sync; list") == ok("pull") and Peers.list.lines().join("") == left
  })
}
