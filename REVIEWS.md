# Reviews

## 2027-01-07, at e3cb47e

Two bugs. Both were seen in the built program, against test/task_server.py with faults added. Each
case starts with an empty folder and a `pull`.

### Bugs

**1. `restore` reports success, but loses the subtasks and edits of a new task whose reply was
lost.** The server has no tasks.

    add Trip; add Bags --under t1; add Tickets --under t1
    sync          # the server adds Trip, and the connection drops before each reply: exit 3
    rename t1 Rome
    delete t1
    restore t1    # exit 1, "pull first"
    pull
    restore t1

- Right: `Restored 1 "Rome"`, with Bags and Tickets queued under it. The ticket and README.md say
  that a task comes back with its subtasks and my other changes, and the ticket names those added
  offline. Their exception is a task deleted *before it's sent*, and this one was sent. For this
  very case README.md says to pull and try again.
- Seen: `Restored 1 "Trip"`, exit 0, and no warning. `list` has only Trip, `queue` has nothing, and
  `restore t2` is refused. Bags, Tickets and the rename are gone for good. NOTES.md says that such
  a task "comes back as that call sent it", but not that its new subtasks are lost.

**2. Dropping an unrelated change undoes the `retry` of a delete.** The server has 1 Trip, 2 Bags
under it, and 3 Other.

    delete 2; delete 1
                  # someone adds 4 New under 2
    rename 3 TITLE  # of 41 characters, which the server rejects
    sync          # parks both deletes and the rename
    retry 1       # `queue` now has one call to send, "1: delete"
    drop 3
    sync

- Right: the sync deletes 1 and exits 0. I agreed to lose task 4, nobody has changed anything since,
  and task 3 has nothing to do with it. A rejection mustn't hold up an unrelated change (SPEC.md,
  rule 4), and README.md says that `retry` deletes them all.
- Seen: `drop` prints only the rename, but parks the delete of 1 again, as "someone has changed what
  it would take". The sync makes no write, and exits 4. Nothing is lost.

### For the owner to decide

Each was tried, and could hurt a user. README.md or NOTES.md names all but the first two.

- **`drop` doesn't spare what `restore` does.** The server has 1 A, 2 Keys under it, and 3 B. I
  delete 1 and 3. Someone renames 1 and moves 2 under 3, and I `pull`. After `restore 1`, the delete
  of 3 is parked for Keys. After `drop 1` it isn't, and the sync deletes Keys with no warning.
- **A server that tidies titles causes false conflicts.** If it trims spaces, and says so in its
  reply, then `add "Milk "`, `sync`, `delete 1`, `sync` parks the delete as someone else's change.
  The API doesn't say whether a server may do that.
- **A sync that stops between two deletes can take a subtask of the one that's left.** With the same
  three tasks, I run `move 2 --under 3`, `delete 1` and `delete 3`. The first delete lands, and the
  second gets a 403, or just a 401. `restore 3` succeeds without Keys, and doesn't say so.
- **A task can be deleted out of a restored one.** The server has 1 A, 2 B and 3 Keys. I run
  `move 3 --under 1`, `delete 1` and `delete 2`, and someone moves 3 under 2. After `pull` and
  `restore 2`, the sync deletes Keys, and never shows their move.
- **`restore` drops my edit without a word** if someone deleted that subtask while it was hidden.
  Had I not deleted its parent, the edit would have been parked as a new task.
- **Deleting a new task also deletes the server's tasks that I'd moved under it.** `restore t1` is
  refused, and doesn't say that they can be restored by their own ids.
- **A second copy.** A new task lands but gets a 500, and another that parks it. After `retry`, a
  proxy's 403 to the repeat makes the sync add it again, and exit 0.
- **A subtask that someone adds between the fetch and my delete is lost,** with exit 0.

### What else was tried, with no bug found

- 10,000 random sessions of every command, with other people's changes, rejections, lost replies and
  500s. They looked for panics, lost work, second copies, deletes and overwrites that I hadn't
  agreed to, and traces of a delete that was restored straight away.
- 12,000 random trials of a later restore, against the same session without that delete. 23
  differed. The 8 that were read (all 4 in which nobody else deleted a task, and 4 of the rest) came
  from rules in NOTES.md.
- A connection that drops before a 401 or 403, redirects, a `Retry-After` of an hour, and replies
  with no length. Titles with dashes, quotes, newlines, emoji, bad UTF-8 and half a surrogate pair.
- The saved file cut at every byte, and reached through links. 60 adds and 20 syncs at once, and 60
  syncs that were sent a kill at a random moment.
- 500,000 tasks: `pull`, `list`, `queue`, `delete` and `restore` each took under 2 s, and a sync
  about 0.3 s for each write.

## 2027-01-07, a second look, at 24964b9

Two more bugs, in the same code. Both were seen in the built program, against test/task_server.py.
Each case starts with an empty folder and a `pull`.

### Bugs

**3. `drop` says that it dropped a clashing move, but keeps it, and the task can then be deleted.**
The server has 1 Old, 2 Keys and 3 Work, all at the top level.

    move 2 --under 1; delete 1
                  # someone moves 2 under 3
    pull          # parks the move of 2, and the delete that follows from it
    drop 2        # Dropped 2: move to the top level / Dropped 2: delete
    retry 1       # since the drop has parked the delete of 1
    sync

- Right: after the drop, `list` has Keys under Work, and the only call left deletes 1. README.md
  says that "`drop` takes theirs", and NOTES.md that such a task "isn't deleted". That's what
  happens with a `sync` in place of the `pull`.
- Seen: after the drop, Keys isn't in the list, and `queue` has `2: move under 1` to send. The
  delete of 1 is now parked as "someone has changed what it would take", with no task named below
  it. After `retry 1`, the sync deletes both 1 and **2**, and exits 0. Without the retry, the sync
  parks the move again and exits 4, and a second `drop 2` still leaves the delete of 1 parked.

**4. A sync parks a task's delete, but deletes a subtask that I had moved about inside it.** The
server has 1 Old, 2 Trip and 5 Work, with 3 Bags and 4 Socks under Trip.

    move 4 --under 3; move 2 --under 1; delete 1
                  # someone moves 2 under 5
    sync
    drop 2

- Right: Socks survives, with Trip and Bags. Only my move of Trip put it under the deleted task, and
  that move clashes. SPEC.md and README.md say that a change is parked with what depends on it.
  Socks does survive if I leave out `move 4`, or if the server rejects the delete of 2 instead.
- Seen: the sync prints `Sent 4: delete`, and parks the move and the delete of 2. `drop 2` and
  `restore 2` each bring Trip back with only Bags, and `restore 4` is refused. Socks is gone from
  their project for good.
- With a rejection, it depends on the ids. The server has 1 Old, 2 Socks and 3 Trip, and answers a
  delete of Trip with a 403. I move Socks under Trip and Trip under Old, and delete Old. The sync
  deletes Socks before it tries Trip. If Trip is 2 and Socks is 3, Socks survives under Trip.

### For the owner to decide

Each was tried, and could hurt a user. None is in the list above.

- **A slow delete can land after `restore`.** The server sits on my delete of 1, and the sync gives
  up after 30 s. `pull` finds the task, so `restore 1` succeeds. The delete then lands, and the next
  `pull` loses the task and its subtasks without a word. NOTES.md's open question leaves this out.
- **`pull` can send an edit that I've taken back.** `rename 1 Oops` gets no answer and doesn't land,
  and I rename it back. `pull` sends "Oops", and the server keeps that until my next sync.
- **One wrong list forgets my deletes.** If a fetch once gives `{"tasks": []}`, each queued delete
  goes unreported, and each edit is parked as a new task. The next true list undoes neither, so the
  deleted tasks are back, and `retry` makes a second copy of an edited one.
- **The folder doesn't know its server.** With another `OUTBOX_URL`, a queued `delete 1` takes that
  server's task 1, if it has the same title, and exits 0. README.md says to use separate folders.
- **A move that's parked as a loop is forgotten.** I move 1 under 2, someone moves 2 under 1, and I
  `pull`. They undo it, but the reason still says that 2 is inside 1. After `retry 1`, the sync
  exits 0 with 1 at the top level.
- **Changes that cancel out still rescue a task.** After `done 1` and `reopen 1`, `queue` has
  nothing to send. If someone deletes 1, the sync parks it as a new task, and exits 4.
- **A sync that's piped into the program can hang.** With 1,500 new tasks, and a shell loop that
  runs `outbox done` for each `Sent` line, each waited for the other after 1,028. Nothing was lost.
- **A parked line can mislead.** A move may read "move to the top level (conflict: someone has moved
  it to the top level)". Another may wait "for t1 to be added" when a parked delete hides t1, so
  that it's in neither `list` nor `queue`, and `drop t1` is refused.

### What else was tried, with no bug found

- 9,000 random sessions with faults and other people, which compared what the commands say with
  what then happens: `queue` with the next sync, `list` with the server, and what `drop` prints with
  what's left. They also checked that a second `pull` changes nothing, and that retrying or dropping
  all that's parked always ends. They led to bugs 3 and 4, the last gap, and bug 2 again.
- 1,500 sessions that began in one of three earlier versions, and were finished in this one.
- A list of 255 MiB, with 4.3 million tasks. Each command took under a minute, and at most 2.4 GB.
  5,000 tasks in one chain, 2,000 edits to tasks that had gone, 1,000 deletes at once, 300 loops,
  and 1,000 rejections, which were the slowest at 13 s.
- URLs with a path or a query, empty and odd settings and tokens, titles that look like options,
  ids from 0 to 2^63 - 1, chunked lists, unknown fields, and a title of 130,000 characters.
- A save that fails partway through a sync, a file that's removed during one, and a reply that's too
  slow for the first try.
