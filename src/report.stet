// The words in which tasks and changes are shown.
import printf
import ./holdups { Holdup, Parked }
import ./outbox { Outbox }
import ./plan
import ./task { Call, Edit, Id, Place, Task }
import ./tree { Tree }

fn quoted(title: Str) -> Text { "\"{printf.replace_control_chars(title)}\"" }

fn describe_place(place: Place) -> Text {
  if place is :under(parent) { "under {parent}" } else { "to the top level" }
}

fn describe_edit(change: Edit) -> Text {
  var parts = List<Text>()
  if change.title is some(title) { parts.push("rename to {quoted(title)}") }
  if change.place is some(place) { parts.push("move {describe_place(place)}") }
  if change.is_done is some(is_done) {
    parts.push(if is_done { "complete" } else { "reopen" })
  }

  parts.join(", ")
}

pub fn describe(call: Call) -> Text {
  match call {
    :create(id, new) => {
      place = if new.place is :top { "" } else { " {describe_place(new.place)}" }
      "{id}: add {quoted(new.title)}{place}{if new.is_done { ", completed" } else { "" }}"
    }
    :update(id, change) => "{id}: {describe_edit(change)}"
    :delete(id) => "{id}: delete"
  }
}

pub fn sent(call: Call, id: Id) -> Text {
  "Sent {describe(call)}{if call.task() == id { "" } else { " (now {id})" }}"
}

pub fn restored(id: Id, item: Task) -> Text { "Restored {id} {quoted(item.title)}" }

fn section(heading: Str, lines: [Text]) -> List<Text> {
  if lines.is_empty() { [] } else { ["{heading}:"] + lines.map(line => "  {line}") }
}

pub fn queue(take box: Outbox) -> List<Text> {
  var lines = List<Text>()
  if box.unanswered is some(attempt) {
    lines += section("Sent with no answer, and to be sent again", [describe(attempt.call)])
    box.land_sent(attempt.call)
  }

  planned = plan.preview(box)
  calls = planned.calls
  lines += section("{calls.size.with_noun("call", "calls")} to send", calls.map(describe))
  lines += parked_section(holdups.parked(planned), box.known)
  if lines.is_empty() { ["Nothing to send."] } else { lines }
}

fn describe_clash(theirs: Edit) -> Text {
  if theirs.title is some(title) { return "renamed it to {quoted(title)}" }
  if theirs.place is some(place) { return "moved it {describe_place(place)}" }
  if theirs.is_done == true { "completed it" } else { "reopened it" }
}

fn describe_holdup(holdup: Holdup) -> Text {
  match holdup {
    :rejected(:by_server(reason)) => "rejected: {printf.replace_control_chars(reason)}"
    :rejected(:deleted_elsewhere(was)) => "conflict: it was task {was}, which someone has deleted"
    :rejected(:would_loop) => "conflict: the parent that you chose is now inside it"
    :rejected(:holds_kept_task) => "conflict: someone has changed what it would take"
    :rejected(:clash(theirs, _)) => "conflict: someone has {describe_clash(theirs)}"
    :needs_parent(parent) => "waits for {parent} to be added"
    :contains(parent) => "waits for {parent} to be moved out of it"
    :has_subtasks => "waits for a subtask to be moved out of it"
  }
}

// `known` is the server's list.
pub fn parked_section(parked: [Parked], known: Tree) -> List<Text> {
  section("Parked", parked.flat_map(held => {
    warning = if held.may_have_landed { "; the server may have it already" } else { "" }
    ["{describe(held.change)}  ({describe_holdup(held.holdup)}{warning})"]
      + held.news.map(id => "  {id} {quoted(known[id].title)}")
  }))
}

pub fn task_list(box: Outbox) -> List<Text> {
  parked = holdups.parked(plan.preview(box))
  parked_tasks = Set.of(parked.map(held => held.change.task()))
  shown = box.shown()
  var lines = tree.outline(shown).map(row => {
    item = shown[row.id]
    check_box = if item.is_done { "[x]" } else { "[ ]" }
    is_queued = box.added.has(row.id) or box.edits.has(row.id)
    note = if parked_tasks.has(row.id) {
      "  (parked)"
    } else if is_queued {
      "  (queued)"
    } else {
      ""
    }

    "{"  ".repeat(row.depth)}{check_box} {row.id} {printf.replace_control_chars(item.title)}{note}"
  })

  if lines.is_empty() { lines.push("No tasks.") }
  if not parked.is_empty() {
    lines.push("{parked.size.with_noun("change is", "changes are")} parked. See `outbox queue`.")
  }

  lines
}
