// What the tests in commands/ share. They run the real main on a simulated machine, against a fake
// server, and each file there has one subject.
import server/scenarios {
  CommandResult, FakeResponse, Peers, check_all_or_nothing, check_concurrent, checkpoint,
  peer_address, read_file, run_command, write_file,
}
import ./fake_server { FakeServer }
import ./model { Change, Step }
import ./commands/disputes { disputed_trip }

with scenarios
with Peers = FakeServer {}

pub fn with_tool(scene: fn()) {
  variables: [Str] = ["OUTBOX_DIR=data", "OUTBOX_URL={peer_address("server")}"]
  scenarios.run(main, autostart: false, settings: variables, scene)
}

// Runs commands that have to succeed, and returns what the last one printed.
pub fn ok(commands: Str) -> Text {
  var printed = ""
  for command in commands.split(';') {
    outcome = run_command(command.trim())
    expect outcome.exit_code == 0 and outcome.stderr == ""
    printed = outcome.stdout
  }

  printed
}

pub fn refusal(message: Str) -> CommandResult {
  CommandResult { exit_code: 1, stderr: "outbox: {message}\n" }
}

// Gives the server these tasks, each with its parent's title or "", and pulls them.
pub fn pull_tasks(items: [(Str, Str)]) {
  for (title, parent) in items {
    Peers.meddle(:add(title, if parent.is_empty() { none } else { parent }))
  }

  _ = ok("pull")
}

// ## Syncs that go wrong

// The server acts on the sync's first write, and every reply is lost.
pub fn sync_without_reply() {
  Peers.lose_replies(true)
  expect run_command("sync").exit_code == 3
  Peers.lose_replies(false)
}

// Every write gets this status and isn't carried out, but the list can be fetched.
pub fn sync_against(status: u16) -> CommandResult {
  Peers.intercept(FakeResponse { status })
  outcome = run_command("sync")
  Peers.intercept(none)
  outcome
}

// The sync fetches the list, but each try of its first write is cut off before the server acts.
pub fn sync_without_arriving() { expect sync_against(0).exit_code == 3 }

pub type Trouble = replies_lost | receipts_lost | refusing | failing | busy | signed_out

// Runs a sync through a trouble. With none, it expects the sync to finish.
pub fn sync_through(trouble: Trouble?) {
  kind = trouble else {
    expect run_command("sync").exit_code is 0 | 4
    return
  }

  Peers.lose_replies(kind is :replies_lost)
  Peers.lose_receipts(kind is :receipts_lost)
  outcome = match kind {
    :replies_lost | :receipts_lost => run_command("sync")
    :refusing => sync_against(403)
    :failing => sync_against(500)
    :busy => sync_against(503)
    :signed_out => sync_against(401)
  }

  expect outcome.exit_code is 0 | 3 | 4
  Peers.lose_replies(false)
  Peers.lose_receipts(false)
}

// ## What's left in the queue

// Expects a sync to make no write, and it and `queue` to print these lines as parked.
pub fn expect_parked(lines: [Str]) {
  _ = Peers.take_keys()
  parked = "Parked:\n{lines.map(line => "  {line}\n").join("")}"
  expect run_command("sync") == CommandResult { exit_code: 4, stdout: parked }
  expect Peers.take_keys().is_empty() and ok("queue") == parked
}

// Expects a sync to have nothing to send, and not even to fetch the list.
pub fn expect_no_call() {
  since = checkpoint()
  expect ok("sync") == "Nothing is left to send.\n" and since.outgoing_calls("").is_empty()
}

// ## Offline

test "a damaged file is reported and left alone" {
  damaged = each(
    "\{",
    `{"added":{"t1":{"title":"Loop","place":{"under":"t1"}}}}`,
    `{"added":{"t1":{"title":"Loop","place":{"under":"t1"}}},"last_temporary":1}`,
    `{"added":{"t1":{"title":"The next new task would replace this one"}},"last_temporary":0}`,
    `{"added":{"t1":{"title":"This id finds another"}},"last_temporary":1,"real_ids":{"t1":"1"}}`,
    `{"unanswered":{"call":{"update":["7",{"is_done":true}]},"key":"no task has this id"}}`,
  )
  with_tool(() => {
    _ = ok("add Pack")
    write_file("data/outbox.json", damaged)
    outcome = run_command("add Trip")
    expect outcome.exit_code == 1 and outcome.stderr.contains("outbox.json is damaged")
    expect read_file("data/outbox.json") == damaged
  })
}

test "a file is damaged if its counter is behind a temporary id that it has anywhere" {
  commands = each("add A; add B; sync", "add A; sync; add B; move 1 --under t2; delete t2")
  counter = each(0, 1)
  with_tool(() => {
    _ = ok("pull; {commands}")
    saved = read_file("data/outbox.json") else panic("it was just saved")
    damaged = saved.replace(`"last_temporary":2`, "\"last_temporary\":{counter}")
    write_file("data/outbox.json", damaged)
    expect run_command("add C") == refusal("outbox.json is damaged: its tasks don't fit together")
    expect read_file("data/outbox.json") == damaged
  })
}

test "a file with any one id changed is either usable or reported as damaged" {
  set_time_limit(120s)
  unanswered = each("add Hat --under 2", "move 1 --under 3", "delete 3")
  wrong_id = each("2", "9", "t4", "t9")
  with_tool(() => {
    _ = ok("add Trip; add Socks --under t1; add Milk; sync; add Junk:bad --under 1")
    sync_without_reply()
    _ = ok("rename 2 Socks:bad")
    expect run_command("sync").exit_code == 4
    _ = ok(unanswered)
    Peers.intercept(FakeResponse { status: 503 })
    expect run_command("sync").exit_code == 3

    saved = read_file("data/outbox.json") else panic("it was just saved")
    pieces = saved.split('"').map(piece => "{piece}")
    for at, piece in pieces {
      if piece.trim_prefix("t").to_int() is none { continue }

      var damaged = copy pieces
      damaged[at] = wrong_id
      write_file("data/outbox.json", damaged.join("\""))
      is_usable = not run_command("list").stderr.contains("outbox.json is damaged")
      expect run_command("queue").exit_code == if is_usable { 0 } else { 1 }
      expect run_command("sync").exit_code == if is_usable { 3 } else { 1 }
    }
  })
}

test "a file from before doubts and overdue changes were saved still syncs" {
  saved: [Str] = [
    `{"known":{"1":{"title":"Trip","place":"top","is_done":false},`,
    `"2":{"title":"Old","place":"top","is_done":false}},`,
    `"added":{"t3":{"title":"Milk","place":"top","is_done":false}},`,
    `"edits":{"1":{"is_done":true}},"deleted":["2"],`,
    `"rejections":[[["t3","addition"],{"by_server":"status 403"}]],`,
    `"unanswered":{"call":{"update":["1",{"is_done":true}]},"key":"first"},`,
    `"last_temporary":3,"real_ids":{"t1":"1","t2":"2"}}`,
  ]
  with_tool(() => {
    _ = ok("add Trip; add Old; sync")
    write_file("data/outbox.json", saved.join(""))
    expect ok("retry t3; sync; pull") == "[x] 1 Trip\n[ ] 3 Milk\n"
  })
}

test "two commands at once act as if one ran after the other" {
  first = each("add Socks --under t1", "delete t1")
  second = each("add Hat", "done t1", "list")
  with_tool(() => {
    _ = ok("add Trip")
    check_concurrent(first, second, reads: ["list"])
  })
}

test "whatever fails, a change is saved whole or not at all" {
  with_tool(() => {
    _ = ok("add Trip; add Pack --under t1")
    check_all_or_nothing("delete t1", reads: ["list"])
  })
}

// ## Settings

test "the data is in OUTBOX_DIR, or else under XDG_DATA_HOME, or else under HOME" {
  scenarios.run(main, autostart: false, settings: ["HOME=/home/me"], () => {
    expect ok("XDG_DATA_HOME=/xdg add A") == "t1\n"
    expect read_file("/xdg/outbox/outbox.json") is not none
    expect ok("add B") == "t1\n"
    expect read_file("/home/me/.local/share/outbox/outbox.json") is not none
    expect ok("OUTBOX_DIR=data XDG_DATA_HOME=/xdg list") == "No tasks.\n"
  })
}

test "only a sync and a pull need OUTBOX_URL" {
  scenarios.run(main, autostart: false, settings: ["OUTBOX_DIR=data"], () => {
    expect ok("add A") == "t1\n"
    for command in ["sync", "pull"] {
      expect run_command(command)
        == CommandResult { exit_code: 2, stderr: "outbox: OUTBOX_URL: it isn't set\n" }
    }

    expect ok("queue") == "1 call to send:\n  t1: add \"A\"\n"
  })
}

// ## Deletes of what someone else has changed

test "a file from before clashes has its changes start from its list" {
  saved: [Str] = [
    `{"known":{"1":{"title":"Trip","place":"top","is_done":false},`,
    `"2":{"title":"Passport","place":{"under":"1"},"is_done":false},`,
    `"3":{"title":"Hotel","place":"top","is_done":false}},"added":{},`,
    `"edits":{"3":{"title":"Rome","is_done":true}},"deleted":["1"],`,
    `"rejections":[[["1","deletion"],"holds_kept_task"]],`,
    `"overdue":[],"doubts":[],"last_temporary":0,"real_ids":{}}`,
  ]
  hidden = "Parked:\n  {disputed_trip}\n    1 \"Trip\"\n    2 \"Passport\"\n"
  with_tool(() => {
    pull_tasks([("Trip", ""), ("Passport", "Trip"), ("Hotel", "")])
    write_file("data/outbox.json", saved.join(""))
    expect ok("queue").ends_with(hidden)

    Peers.meddle(:rename("Hotel", "Booked"))
    clash = `3: rename to "Rome"  (conflict: someone has renamed it to "Booked")`
    expect run_command("sync").stdout == "Sent 3: complete\n{hidden}  {clash}\n"
  })
}

// ## Restoring

test "a delete that an earlier version queued can be restored" {
  saved: [Str] = [
    `{"known":{"1":{"title":"Trip","place":"top","is_done":false},`,
    `"2":{"title":"Bags","place":{"under":"1"},"is_done":false},`,
    `"3":{"title":"Junk","place":{"under":"1"},"is_done":false}},"added":{},"edits":{},`,
    `"deleted":["3","1"],"rejections":[],"starts":{},"news":{},`,
    `"overdue":[],"doubts":[],"last_temporary":0,"real_ids":{}}`,
  ]
  with_tool(() => {
    pull_tasks([("Trip", ""), ("Bags", "Trip"), ("Junk", "Trip")])
    write_file("data/outbox.json", saved.join(""))
    expect ok("restore 1; sync; pull") == "[ ] 1 Trip\n  [ ] 2 Bags\n"
  })
}

// ## Whole sessions with other people

type Event =
  | mine(Step)
  | theirs(Step)
  | both(mine: Step, theirs: Step)
  | pull
  | sync(Trouble?)
  | retry(model.Pick)
  | drop(model.Pick)
  | restore(model.Pick)

// What the user has agreed to lose, going only by their commands and by what was fetched and
// printed. A value is written as the command that would set it.
data Consent {
  fetched: model.Model,
  replaceable: Map<(Int, Field), Text> = Map(),
  deletable: Map<Int, model.Item> = Map(),
  asked: Set<Text> = Set(),       // the values that the user has asked for
  unanswered: Set<Text> = Set(),  // those of them that may have landed unanswered
}

type Field = title | parent | status

fn value_of(item: model.Item, field: Field) -> Text {
  match field {
    :title => "rename {item.id} {item.title}"
    :parent => "move {item.id}{item.parent.map(id => " --under {id}") else ""}"
    :status => "{if item.is_done { "done" } else { "reopen" }} {item.id}"
  }
}

fn item_in(list: model.Model, id: Int) -> model.Item? {
  list.items.first_where(item => item.id == id)
}

fn Consent.replace(edit self, id: Int, field: Field) {
  if item_in(@fetched, id) is some(item) { @replaceable[(id, field)] = value_of(item, field) }
}

fn Consent.lose(edit self, id: Int) {
  if item_in(@fetched, id) is some(item) { @deletable[id] = item }
}

fn listed_ids() -> List<Int> {
  ok("list").lines().filter_map(line => (try line.cut(']').1).words().first()?.to_int())
}

// Makes an edit or a delete. The program may refuse a move.
fn Consent.make(edit self, step: Step) {
  ids = listed_ids()
  if ids.is_empty() { return }

  (pick, field, command) = match step {
    :add(_, _) => return
    :rename(pick, word) =>
      (pick, Field.title, "rename {ids[pick % ids.size]} n{ids[pick % ids.size]}:{word}")
    :mark(pick, is_done) =>
      (pick, Field.status, "{if is_done { "done" } else { "reopen" }} {ids[pick % ids.size]}")
    :move(pick, parent) => {
      place = parent.map(other => " --under {ids[other % ids.size]}") else ""
      (pick, Field.parent, "move {ids[pick % ids.size]}{place}")
    }
    :delete(pick) => {
      _ = ok("delete {ids[pick % ids.size]}")
      left = listed_ids()
      for id in ids.filter(shown => not left.has(shown)) { @lose(id) }
      return
    }
  }

  if run_command(command).exit_code != 0 { return }
  @replace(ids[pick % ids.size], field)
  @asked.add(command)
}

// A retry only agrees to lose the tasks that `queue` names.
fn Consent.retry(edit self, id: Int) {
  named =
    ok("queue").lines().filter_map(line => (try line.strip_prefix("    ")).cut(' ').0.to_int())
  if run_command("retry {id}").exit_code != 0 { return }
  for field in Field.all { @replace(id, field) }
  for other in named { @lose(other) }
  @asked.add("move {id}")  // A move that made a loop has become this one.
}

// What comes back may no longer be deleted, and nothing leaves the list.
fn Consent.restore(edit self, id: Int) {
  before = listed_ids()
  expect run_command("restore {id}").exit_code <= 1
  after = listed_ids()
  expect before.all(other => after.has(other))
  @deletable.retain((other, _) => before.has(other) or not after.has(other))
}

// Runs a sync or a pull, and expects it to harm nothing that others have done.
fn Consent.connect(edit self, connect: fn()) {
  before = copy Peers.list
  since = checkpoint()
  connect()
  if not since.outgoing_calls("").is_empty() { @fetched = Peers.list }

  for was in before.items {
    now = item_in(Peers.list, was.id) else {
      agreed = @deletable.get(was.id) else panic("task {was.id} was never deleted")
      expect was.title == agreed.title or @asked.has(value_of(was, :title))
      expect was.is_done or not agreed.is_done or @asked.has(value_of(was, :status))
      continue
    }

    for field in Field.all {
      value = value_of(was, field)
      if value == value_of(now, field) { continue }
      expect @replaceable.get((was.id, field)) == value or @unanswered.has(value)
    }
  }

  if ok("queue").contains("Sent with no answer") { @unanswered.add_all(@asked) }
}

// Each of their titles is new, so it can't be taken for one that the user has fetched.
fn meddle_with(step: Step, at: Int) {
  change: Change = match Peers.list.aim(step, author: "other") else return {
    :rename(name, _) => :rename(name, "{name}:{at}")
    other => other
  }

  var list = copy Peers.list
  if list.apply(change) { Peers.meddle(change) }
}

// Pulls 1, with 2 completed under it, and 3 and 4.
fn pull_four_tasks() -> Consent {
  pull_tasks([("n1:a", ""), ("n2:a", "n1"), ("n3:a", ""), ("n4:a", "")])
  _ = ok("done 2; sync")
  Consent { fetched: Peers.list }
}

fn Consent.play(edit self, events: [Event]) {
  for at, event in events + [Event.sync(none)] {
    if event is :mine(step) | :both(step, _) { @make(step) }
    if event is :theirs(step) | :both(_, step) { meddle_with(step, at) }
    match event {
      :mine(_) | :theirs(_) | :both(_, _) => {}
      :pull => @connect(() => _ = ok("pull"))
      :sync(trouble) => @connect(() => sync_through(trouble))
      :retry(pick) => @retry(pick % 4 + 1)
      :drop(pick) => expect run_command("drop {pick % 4 + 1}").exit_code <= 1
      :restore(pick) => @restore(pick % 4 + 1)
    }
  }
}

test "no sync overwrites or deletes other people's work that I hadn't agreed to lose" (
  events: [Event; 14],
) {
  set_time_limit(120s)
  with_tool(() => {
    var consent = pull_four_tasks()
    consent.play(events)
  })
}

// Generated steps seldom meet on one field, so these are all aimed at task 2.
const my_steps: List<Step> = [:rename(1, :b), :move(1, 2), :mark(1, true), :delete(0)]

test "no sync harms their work if we both change one task, around a trouble and a retry" {
  set_time_limit(120s)
  mine = each(my_steps)
  trouble = each<Trouble?>(none, :replies_lost, :busy)
  theirs = each(Step.rename(1, :b), :move(1, 3), :mark(1, false))
  retried: model.Pick = if mine is :delete(_) { 0 } else { 1 }
  next = each<List<Event>>(
    [],
    [:pull],
    [:sync(:failing)],
    [:pull, :retry(retried)],
    [:pull, :retry(retried), :theirs(each(Step.rename(1, :b), :move(1, none)))],
  )
  first: Event = if trouble is none { :pull } else { :sync(trouble) }
  with_tool(() => {
    var consent = pull_four_tasks()
    consent.play([Event.mine(mine), first, :theirs(theirs)] + next)
  })
}

// Runs a sync while nobody else is changing the list, and so expects no conflict.
fn sync_alone(trouble: Trouble?) {
  sync_through(trouble)
  expect not ok("queue").contains("conflict")
}

test "nothing clashes if nobody else changes the list, whatever happens to the calls" (
  rounds: [(Step, Step, Trouble?, Bool); 5],
) {
  set_time_limit(120s)
  with_tool(() => {
    var consent = pull_four_tasks()
    for (first, second, trouble, has_pull) in rounds {
      consent.make(first)
      consent.make(second)
      sync_alone(trouble)
      if has_pull { expect not ok("pull; queue").contains("conflict") }
    }
  })
}

test "nothing clashes if I change one task again after each lost reply" {
  set_time_limit(120s)
  first = each(Step.rename(1, :b), :move(1, none), :mark(1, false))
  second = each(Step.rename(1, :a), :move(1, 2), :mark(1, true), :delete(0))
  trouble = each(Trouble.all)
  with_tool(() => {
    var consent = pull_four_tasks()
    consent.make(first)
    sync_alone(:replies_lost)
    consent.make(second)
    sync_alone(trouble)
    consent.make(first)
    sync_alone(none)
  })
}

test "nothing clashes if the server tidies my titles, by whichever call its reply comes" {
  set_time_limit(120s)
  is_new = each(true, false)
  first = each<Trouble?>(none, each(Trouble.all))
  second = each<Trouble?>(none, :refusing, :failing)
  (next, left) =
    each(("rename t1 ' Cream'", "Cream false"), ("done t1", "Tea true"), ("delete t1", ""))
  is_next_early = each(true, false)

  // The next fetch shows this rename before its reply can be asked for. And a task that's deleted
  // while it's parked leaves its copy.
  if not is_new and first == Trouble.replies_lost { return }
  if is_new and is_next_early and second is not none and left.is_empty() { return }

  var troubles: List<Trouble?> = [first]
  if second is not none { troubles.push(second) }
  if not is_next_early { troubles.push(none) }
  with_tool(() => {
    Peers.trim_titles()
    _ = ok(if is_new { "add 'Tea '" } else { "add Milk; sync; rename t1 'Tea '" })
    for trouble in troubles {
      sync_alone(trouble)
      _ = run_command("retry t1")  // This is refused unless the server rejected the change.
    }

    expect ok("{next}; sync; list") == ok("pull") and Peers.list.lines().join("") == left
  })
}
