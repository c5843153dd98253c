# Notes

## Open questions
None.

## Rules that must always hold
1. After a sync, the server has the list that I was shown, which is the list that sending every one
   of my changes would have given.
2. A task that I add and delete offline causes no calls, and no other task takes more than one call
   unless the server rejects something or fails to answer.
3. A parent reaches the server before its children, and the server never sees a temporary id.
4. A rejection, or in the end a change that always gets a 500, holds up only the changes that depend
   on it. They all stay until I fix or drop them.
5. No sync destroys what I haven't agreed to lose. It deletes no task that's still in my list, and
   none in its fetched list unless I deleted it while it was shown, or retried the parked delete
   that holds it. It doesn't overwrite someone else's value in that list, or delete a task that they
   renamed or reopened, unless I made, fixed or retried that change after fetching theirs.
6. Whenever the connection or the power fails, no change is lost, and no task is created twice. Nor
   is one after a refusal, if the server, asked again under the first key, says that it has it.
7. If nobody else changes the list and I drop no unanswered call, nothing clashes. If no call fails
   either, looking for clashes adds no call and changes none.
8. `restore` takes no task out of my list, and brings a task back with all the changes and new
   subtasks that I had queued for it, unless someone has deleted what they belong to. Straight after
   I delete one of the server's tasks, it leaves the list and the next sync's calls as if I'd done
   neither.
9. While a task's delete is parked, no subtask that I was deleting only along with it gets a delete
   of its own.
10. A change that `drop` says it dropped isn't sent afterwards, and `drop` leaves unrelated changes
    as they were.

## Other rules

### The list and the queue
- "The same list" means the same titles, nesting and completion, since real ids may differ. Siblings
  are shown in the order of their ids, with new tasks last.
- A title can't be blank.
- A new task is one change, with all that was done to it offline. So it waits if I moved it under a
  rejected task, and it isn't created with an earlier title if its last is rejected.
- After a rejection or a conflict, the list may differ from what every change would give. If the
  second of two renames is rejected, the first is never sent. Calls are reordered, so a server with
  a quota can reject an addition that I'd made room for by a delete.
- If an edit with several fields is rejected, each is sent by itself, and only the bad one is
  parked.
- `drop` takes a task's rejected changes, or if it has none, its waiting ones. It prints all that it
  dropped.

### Clashes
- My change starts from the value that the server was last known to have when I made or retried it,
  counting my own accepted calls. A `pull` doesn't restart it, even one that shows my value. It can
  clash even if I had reversed it.
- A rejected change that clashes shows the clash, and is still rejected if the clash ends. A move
  that's parked as a loop keeps that reason.

### Deletes
- A task that I added under a deleted one is sent if someone moves its parent out of that one.
- While a delete is parked, edits to the tasks that it hides are sent, but new tasks under it
  aren't.
- A delete that the server rejected is sent again once one of its subtasks has been moved, unless it
  only follows from another that hasn't landed.
- A task that I moved under a deleted one gets a delete of its own, after those of the tasks above
  it. If that delete is rejected, the task takes the deleted one's place. If I retry that delete,
  it's sent even while one above it is parked. Dropping it takes the move too, if it's unanswered or
  the other delete is about to be sent.
- If someone moves such a task to a place that stays, my move clashes and its delete is parked,
  until I retry or drop that task, or restore the one that I deleted.
- A delete that's parked for someone's change stays parked through a `pull`, and names a task even
  if they undo their rename or reopening. After a `retry` it's parked again if more arrives.
- Such a delete also names the subtasks of a task that was moved in. The tasks that it hides still
  count as being in my list when others move or delete them. Any other delete of mine that comes to
  hold them is parked too, and names what the first one named.

### Restoring
- `restore` also takes back the deletes that only followed from that one. If a task is under several
  that I've deleted, it tells me to restore the outermost.
- A task that I moved under a deleted one can be restored by its own id once that one has gone or
  been forgotten, and comes back in that one's place. What I had put under a subtask that someone
  has deleted takes that subtask's place in the same way.
- If someone has moved a task from one of my deletes to another, restoring the first parks the
  second, unless I've retried that since.
- `restore` waits for a `pull` if an unanswered delete may have taken any task that would come back.

### Calls with no answer
- A call is tried up to three times. Until an unanswered one is settled, only it can be dropped.
- An unanswered delete isn't repeated. If the server's list still has the task, the delete is sent
  or parked like any other.
- An unanswered edit is only repeated if each of its fields has the value that it started from or
  the one that it sent. Otherwise each field is sent afresh or parked by itself. After a repeat, the
  edit stays unanswered until the list has been fetched again, and a field that someone has undone
  is then parked.
- A repeated call that's refused stays unanswered unless the list can then be fetched, since a proxy
  or a sign-in page may have refused it.
- A new task that I delete while its call is unanswered is still created, and then deleted. If I
  drop that call, or its repeat is refused or gets a 500, the task is forgotten, and any copy on the
  server is like anyone else's task.
- Each change that always gets a 500 stops one sync, and one more after each `retry`. A `pull` may
  park an addition or an edit, and doesn't start the count again for a delete. An edit that's parked
  for a 500 stays parked even if the list shows that it landed.

### A parked new task and the server's copy
- All of the task's calls that may have landed are repeated, oldest first, when its turn comes. If a
  later call for it is unanswered, they go ahead of that one too, unless no task has turned up in
  the list since they were made.
- When the two become one, it has the changes and the subtasks of both, and **where I changed both,
  the parked task wins.** So a queued delete of the copy takes only the copy's subtasks, and
  deleting or dropping the parked task leaves the copy. A move under its own copy is parked as a
  loop.
- My changes to the parked task start from what its call sent. So they clash with what someone else
  has done to the copy, even if I'd fetched that.
- If the copy has already gone from the server, the task is parked as one that someone has deleted.

### The saved file and the server's list
- A command that changes anything waits for a sync that's running. `list` and `queue` don't.
- A saved file that's damaged is reported and left alone. That includes one whose tasks and
  unanswered call don't fit together, or that would give out a temporary id twice.
- A file from an earlier version opens, but may record less. A delete that it parked names all that
  it hides, and the deletes that followed from one of its own have to be restored by their own ids.
  A new task that it parked is sent afresh, and one that it deleted while the call was unanswered is
  restored as that call sent it.
- A list of over 256 MiB from the server is refused. A list may take any time to arrive, but a try
  is given up after 10 s of silence.
