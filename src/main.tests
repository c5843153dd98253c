// What the tests in commands/ share. They run the real main on a simulated machine, against a fake
// server, and each file there has one subject.
import server/scenarios {
  CommandResult, FakeResponse, Peers, checkpoint, peer_address, run_command,
}
import ./fake_server { FakeServer }

with scenarios
with Peers = FakeServer {}

pub fn with_settings(variables: [Str], scene: fn()) {
  scenarios.run(main, autostart: false, settings: variables, scene)
}

pub fn with_tool(scene: fn()) {
  with_settings(["OUTBOX_DIR=data", "OUTBOX_URL={peer_address("server")}"], scene)
}

// Runs commands that have to succeed, and returns what the last one printed.
pub fn ok(commands: Str) -> Text {
  var printed = ""
  for command in commands.split(';') {
    outcome = run_command(command.trim())
    expect outcome.exit_code == 0 and outcome.stderr == ""
    printed = outcome.stdout
  }

  printed
}

pub fn refusal(message: Str) -> CommandResult {
  CommandResult { exit_code: 1, stderr: "outbox: {message}\n" }
}

// Gives the server these tasks, each with its parent's title or "", and pulls them.
pub fn pull_tasks(items: [(Str, Str)]) {
  for (title, parent) in items {
    Peers.meddle(:add(title, if parent.is_empty() { none } else { parent }))
  }

  _ = ok("pull")
}

// ## Syncs that go wrong

// The server acts on the sync's first write, and every reply is lost.
pub fn sync_without_reply() {
  Peers.lose_replies(true)
  expect run_command("sync").exit_code == 3
  Peers.lose_replies(false)
}

// Every write gets this status and isn't carried out, but the list can be fetched.
pub fn sync_against(status: u16) -> CommandResult {
  Peers.intercept(FakeResponse { status })
  outcome = run_command("sync")
  Peers.intercept(none)
  outcome
}

// The sync fetches the list, but each try of its first write is cut off before the server acts.
pub fn sync_without_arriving() { expect sync_against(0).exit_code == 3 }

pub type Trouble = replies_lost | receipts_lost | refusing | failing | busy | signed_out

// Runs a sync through a trouble. With none, it expects the sync to finish.
pub fn sync_through(trouble: Trouble?) {
  kind = trouble else {
    expect run_command("sync").exit_code is 0 | 4
    return
  }

  Peers.lose_replies(kind is :replies_lost)
  Peers.lose_receipts(kind is :receipts_lost)
  outcome = match kind {
    :replies_lost | :receipts_lost => run_command("sync")
    :refusing => sync_against(403)
    :failing => sync_against(500)
    :busy => sync_against(503)
    :signed_out => sync_against(401)
  }

  expect outcome.exit_code is 0 | 3 | 4
  Peers.lose_replies(false)
  Peers.lose_receipts(false)
}

// ## What's left in the queue

// Expects a sync to make no write, and it and `queue` to print these lines as parked.
pub fn expect_parked(lines: [Str]) {
  _ = Peers.take_keys()
  parked = "Parked:\n{lines.map(line => "  {line}\n").join("")}"
  expect run_command("sync") == CommandResult { exit_code: 4, stdout: parked }
  expect Peers.take_keys().is_empty() and ok("queue") == parked
}

// Expects a sync to have nothing to send, and not even to fetch the list.
pub fn expect_no_call() {
  since = checkpoint()
  expect ok("sync") == "Nothing is left to send.\n" and since.outgoing_calls("").is_empty()
}
