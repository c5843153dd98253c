// Where the outbox is saved, and what becomes of a file that's shared, damaged or old.
import server/scenarios {
  CommandResult, FakeResponse, Peers, check_all_or_nothing, check_concurrent, read_file,
  run_command, write_file,
}
import /src/fake_server { FakeServer }
import /src/main { ok, pull_tasks, refusal, sync_without_reply, with_settings, with_tool }
import ./disputes { disputed_trip }

with scenarios
with Peers = FakeServer {}

// ## Settings

test "the data is in OUTBOX_DIR, or else under XDG_DATA_HOME, or else under HOME" {
  with_settings(["HOME=/home/me"], () => {
    expect ok("XDG_DATA_HOME=/xdg add A") == "t1\n"
    expect read_file("/xdg/outbox/outbox.json") is not none
    expect ok("add B") == "t1\n"
    expect read_file("/home/me/.local/share/outbox/outbox.json") is not none
    expect ok("OUTBOX_DIR=data XDG_DATA_HOME=/xdg list") == "No tasks.\n"
  })
}

test "only a sync and a pull need OUTBOX_URL" {
  with_settings(["OUTBOX_DIR=data"], () => {
    expect ok("add A") == "t1\n"
    for command in ["sync", "pull"] {
      expect run_command(command)
        == CommandResult { exit_code: 2, stderr: "outbox: OUTBOX_URL: it isn't set\n" }
    }

    expect ok("queue") == "1 call to send:\n  t1: add \"A\"\n"
  })
}

// ## Saving

test "two commands at once act as if one ran after the other" {
  first = each("add Socks --under t1", "delete t1")
  second = each("add Hat", "done t1", "list")
  with_tool(() => {
    _ = ok("add Trip")
    check_concurrent(first, second, reads: ["list"])
  })
}

test "whatever fails, a change is saved whole or not at all" {
  with_tool(() => {
    _ = ok("add Trip; add Pack --under t1")
    check_all_or_nothing("delete t1", reads: ["list"])
  })
}

// ## Damaged files

test "a damaged file is reported and left alone" {
  damaged = each(
    "\{",
    `{"added":{"t1":{"title":"Loop","place":{"under":"t1"}}}}`,
    `{"added":{"t1":{"title":"Loop","place":{"under":"t1"}}},"last_temporary":1}`,
    `{"added":{"t1":{"title":"The next new task would replace this one"}},"last_temporary":0}`,
    `{"added":{"t1":{"title":"This id finds another"}},"last_temporary":1,"real_ids":{"t1":"1"}}`,
    `{"unanswered":{"call":{"update":["7",{"is_done":true}]},"key":"no task has this id"}}`,
  )
  with_tool(() => {
    _ = ok("add Pack")
    write_file("data/outbox.json", damaged)
    outcome = run_command("add Trip")
    expect outcome.exit_code == 1 and outcome.stderr.contains("outbox.json is damaged")
    expect read_file("data/outbox.json") == damaged
  })
}

test "a file is damaged if its counter is behind a temporary id that it has anywhere" {
  commands = each("add A; add B; sync", "add A; sync; add B; move 1 --under t2; delete t2")
  counter = each(0, 1)
  with_tool(() => {
    _ = ok("pull; {commands}")
    saved = read_file("data/outbox.json") else panic("it was just saved")
    damaged = saved.replace(`"last_temporary":2`, "\"last_temporary\":{counter}")
    write_file("data/outbox.json", damaged)
    expect run_command("add C") == refusal("outbox.json is damaged: its tasks don't fit together")
    expect read_file("data/outbox.json") == damaged
  })
}

test "a file with any one id changed is either usable or reported as damaged" {
  set_time_limit(120s)
  unanswered = each("add Hat --under 2", "move 1 --under 3", "delete 3")
  wrong_id = each("2", "9", "t4", "t9")
  with_tool(() => {
    _ = ok("add Trip; add Socks --under t1; add Milk; sync; add Junk:bad --under 1")
    sync_without_reply()
    _ = ok("rename 2 Socks:bad")
    expect run_command("sync").exit_code == 4
    _ = ok(unanswered)
    Peers.intercept(FakeResponse { status: 503 })
    expect run_command("sync").exit_code == 3

    saved = read_file("data/outbox.json") else panic("it was just saved")
    pieces = saved.split('"').map(piece => "{piece}")
    for at, piece in pieces {
      if piece.trim_prefix("t").to_int() is none { continue }

      var damaged = copy pieces
      damaged[at] = wrong_id
      write_file("data/outbox.json", damaged.join("\""))
      is_usable = not run_command("list").stderr.contains("outbox.json is damaged")
      expect run_command("queue").exit_code == if is_usable { 0 } else { 1 }
      expect run_command("sync").exit_code == if is_usable { 3 } else { 1 }
    }
  })
}

// ## Files from earlier versions

test "a file from before doubts and overdue changes were saved still syncs" {
  saved: [Str] = [
    `{"known":{"1":{"title":"Trip","place":"top","is_done":false},`,
    `"2":{"title":"Old","place":"top","is_done":false}},`,
    `"added":{"t3":{"title":"Milk","place":"top","is_done":false}},`,
    `"edits":{"1":{"is_done":true}},"deleted":["2"],`,
    `"rejections":[[["t3","addition"],{"by_server":"status 403"}]],`,
    `"unanswered":{"call":{"update":["1",{"is_done":true}]},"key":"first"},`,
    `"last_temporary":3,"real_ids":{"t1":"1","t2":"2"}}`,
  ]
  with_tool(() => {
    _ = ok("add Trip; add Old; sync")
    write_file("data/outbox.json", saved.join(""))
    expect ok("retry t3; sync; pull") == "[x] 1 Trip\n[ ] 3 Milk\n"
  })
}

test "a file from before clashes has its changes start from its list" {
  saved: [Str] = [
    `{"known":{"1":{"title":"Trip","place":"top","is_done":false},`,
    `"2":{"title":"Passport","place":{"under":"1"},"is_done":false},`,
    `"3":{"title":"Hotel","place":"top","is_done":false}},"added":{},`,
    `"edits":{"3":{"title":"Rome","is_done":true}},"deleted":["1"],`,
    `"rejections":[[["1","deletion"],"holds_kept_task"]],`,
    `"overdue":[],"doubts":[],"last_temporary":0,"real_ids":{}}`,
  ]
  hidden = "Parked:\n  {disputed_trip}\n    1 \"Trip\"\n    2 \"Passport\"\n"
  with_tool(() => {
    pull_tasks([("Trip", ""), ("Passport", "Trip"), ("Hotel", "")])
    write_file("data/outbox.json", saved.join(""))
    expect ok("queue").ends_with(hidden)

    Peers.meddle(:rename("Hotel", "Booked"))
    clash = `3: rename to "Rome"  (conflict: someone has renamed it to "Booked")`
    expect run_command("sync").stdout == "Sent 3: complete\n{hidden}  {clash}\n"
  })
}

test "a delete that an earlier version queued can be restored" {
  saved: [Str] = [
    `{"known":{"1":{"title":"Trip","place":"top","is_done":false},`,
    `"2":{"title":"Bags","place":{"under":"1"},"is_done":false},`,
    `"3":{"title":"Junk","place":{"under":"1"},"is_done":false}},"added":{},"edits":{},`,
    `"deleted":["3","1"],"rejections":[],"starts":{},"news":{},`,
    `"overdue":[],"doubts":[],"last_temporary":0,"real_ids":{}}`,
  ]
  with_tool(() => {
    pull_tasks([("Trip", ""), ("Bags", "Trip"), ("Junk", "Trip")])
    write_file("data/outbox.json", saved.join(""))
    expect ok("restore 1; sync; pull") == "[ ] 1 Trip\n  [ ] 2 Bags\n"
  })
}
