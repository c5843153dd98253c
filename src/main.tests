// These tests run the real main on a simulated machine.
import server/scenarios {
  CommandResult, check_all_or_nothing, check_concurrent, read_file, run_command, write_file,
}

with scenarios

fn with_tool(scene: fn()) {
  scenarios.run(main, autostart: false, settings: ["OUTBOX_DIR=data"], scene)
}

// Runs commands that have to succeed, and returns what the last one printed.
fn ok(commands: Str) -> Text {
  var printed = ""
  for command in commands.split(';') {
    outcome = run_command(command.trim())
    expect outcome.exit_code == 0 and outcome.stderr == ""
    printed = outcome.stdout
  }

  printed
}

fn refusal(message: Str) -> CommandResult {
  CommandResult { exit_code: 1, stderr: "outbox: {message}\n" }
}

// ## Offline

test "the list shows the changes before they're sent" {
  with_tool(() => {
    expect ok("list") == "No tasks.\n"
    expect ok("add Trip") == "t1\n"
    _ = ok("add Pack --under t1; add Sox; add Junk; rename t3 'Wool socks'; move t3 --under t2")
    expect ok("done t2; done t3; reopen t2; delete t4; list") == """
      [ ] t1 Trip  (queued)
        [ ] t2 Pack  (queued)
          [x] t3 Wool socks  (queued)

      """
    expect ok("move t3; delete t1; list") == "[x] t3 Wool socks  (queued)\n"
  })
}

test "the queue has the folded changes, parents first" {
  with_tool(() => {
    expect ok("add Junk; done t1; delete t1; queue") == "Nothing to send.\n"
    expect ok("add Sox; add Trip; rename t2 Socks; move t2 --under t3; done t2; queue") == """
      2 calls to send:
        t3: add "Trip"
        t2: add "Socks" under t3, completed

      """
  })
}

test "a change that makes no sense is refused" {
  with_tool(() => {
    before = ok("add Trip; add Pack --under t1; list")
    expect run_command("done 7") == refusal("there's no task 7")
    expect run_command("add Socks --under t9") == refusal("there's no task t9")
    expect run_command("move t1 --under t2") == refusal("task t1 can't go inside itself")
    expect run_command("add ' '").exit_code == 2
    expect run_command("done Trip").exit_code == 2
    expect ok("list") == before
  })
}

test "a title can't control the terminal" {
  with_tool(() => {
    expect ok("add 'a\nb\u{1b}'; list") == "[ ] t1 a\u{fffd}b\u{fffd}  (queued)\n"
  })
}

test "a damaged file is reported and left alone" {
  damaged = each("\{", `{"added":{"t1":{"title":"Loop","place":{"under":"t1"}}}}`)
  with_tool(() => {
    _ = ok("add Pack")
    write_file("data/outbox.json", damaged)
    outcome = run_command("add Trip")
    expect outcome.exit_code == 1 and outcome.stderr.contains("outbox.json is damaged")
    expect read_file("data/outbox.json") == damaged
  })
}

test "two commands at once act as if one ran after the other" {
  first = each("add Socks --under t1", "delete t1")
  second = each("add Hat", "done t1", "list")
  with_tool(() => {
    _ = ok("add Trip")
    check_concurrent(first, second, reads: ["list"])
  })
}

test "whatever fails, a change is saved whole or not at all" {
  with_tool(() => {
    _ = ok("add Trip; add Pack --under t1")
    check_all_or_nothing("delete t1", reads: ["list"])
  })
}
