// outbox COMMAND
//
// A task list that works offline. Its data is in OUTBOX_DIR, or else in ~/.local/share/outbox.
// OUTBOX_URL is the server's address, and OUTBOX_TOKEN is its token, if it needs one.
import cli
import client
import io
import settings
import unicode
import ./api
import ./holdups
import ./outbox
import ./plan
import ./report
import ./storage
import ./sync
import ./task { Edit, Id, Place }

// No change is sent until it has been saved with its key, so it can be repeated after any crash.
claim before api.Server.send(_, attempt) {
  last storage.Storage.save(_, box) returned _
    and (box.unanswered == attempt or box.is_doubted(attempt))
}

// A delete takes all that's under a task on the server. So none is sent until this run has seen the
// server's list, and has parked the deletes that would take too much.
claim before api.Server.send(_, attempt) {
  attempt.call is not :delete(_) or outbox.Outbox.refresh returned _
}

// Nor is an edit, even a repeated one, sent until this run has fetched the list.
claim before api.Server.send(_, attempt) {
  attempt.call is not :update(_, _) or api.Server.fetch returned _
}

claim never uses network except [api.Server.send, api.Server.fetch]

// A task list that queues your changes until the server can be reached.
type Command =
  | list                          // show the list as it will be once the changes land
  | add(title: Title, Nesting)    // add a task, and print its temporary id
  | rename(id: Id, title: Title)  // change a task's title
  | move(id: Id, Nesting)         // put a task under another, or with no --under at the top level
  | done(id: Id)                  // complete a task
  | reopen(id: Id)                // mark a task as not done
  | delete(id: Id)                // delete a task and its subtasks
  | restore(id: Id)               // take back a delete that is queued or parked
  | queue                         // show the calls that a sync would make, and what is parked
  | pull                          // fetch the server's list, and show it with the queued changes
  | sync                          // send the queued changes to the server
  | retry(id: Id)                 // let the next sync send a task's rejected changes again
  | drop(id: Id)                  // give up a task's parked changes, and those that depend on them

type Title = Text where not unicode.trim(it).is_empty(), "can't be blank"

data Nesting {
  under: Id?,  // the parent task
}

Command is cli.Cli
Nesting is cli.Cli { under as "--under ID" }

fn Nesting.place(self) -> Place {
  if @under is some(parent) { :under(parent) } else { :top }
}

fn print_lines(lines: [Text]) {
  for line in lines { Console.print(line) }
}

fn change(id: Id, fields: Edit) { storage.update((edit box) => box.change(id, fields)) }

fn run(command: Command) -> u8 {
  match command {
    :list => print_lines(report.task_list(storage.peek()))
    :add(title, nesting) => {
      id = storage.update((edit box) => box.add(title, nesting.place()))
      Console.print("{id}")
    }
    :rename(id, title) => change(id, Edit { title })
    :move(id, nesting) => change(id, Edit { place: nesting.place() })
    :done(id) => change(id, Edit { is_done: true })
    :reopen(id) => change(id, Edit { is_done: false })
    :delete(id) => storage.update((edit box) => box.delete(id))
    :restore(id) => Console.print(storage.update((edit box) => {
      restored = box.restore(id)
      report.restored(restored, box.wanted(restored) else panic("it has just been restored"))
    }))
    :queue => print_lines(report.queue(storage.peek()))
    :pull => print_lines(report.task_list(sync.pull()))
    :sync => {
      box = sync.run()
      parked = holdups.parked(plan.make(box))
      print_lines(report.parked_section(parked, box.known))
      if not parked.is_empty() { return 4 }
      Console.print("Nothing is left to send.")
    }
    :retry(id) => storage.update((edit box) => box.retry(id))
    :drop(id) => {
      (was_unanswered, dropped) =
        storage.update((edit box) => { (box.unanswered is not none, box.drop(id)) })

      print_lines(dropped.map(call => "Dropped {report.describe(call)}"))
      if was_unanswered {
        Console.print("The server may have acted on the first of these already.")
      }
    }
  }

  0
}

fn main() -> u8 {
  command = cli.read<Command>("outbox") catch e { return cli.report(e) }

  // The pool is quiet because a missing connection is normal here, and is reported once, below.
  with Http = client.new_pool(quiet: true) {
    run(command) catch e {
      code: u8 = match e {
        settings.Invalid(_) => 2
        api.NoAnswer(_) => 3
        else => 1
      }

      io.report(code, "outbox: {e}")
    }
  }
}
