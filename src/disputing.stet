// When a delete is parked for the sake of someone else's work, and which tasks it then names. Such
// a delete is *disputed* until the user retries, drops or restores it.
//
// A delete's *news* is the tasks under it that other people have added, moved in, renamed or
// reopened since it was made or retried. A disputed delete names its news. Only two things add to
// that: a fetch (`record_news`), and taking over another delete's dispute (`inherit_dispute`).
//
// Four events can dispute a delete, and each has a function below:
// - A fetch, if the delete would take a task that's revived, protected or unseen, or if it only
//   carries out a move that now clashes. Merging a new task with its copy counts as a fetch.
// - A new delete, if it holds a disputed one. It may be the user's, or one that a task takes over
//   from a new task whose own delete was disputed.
// - A drop, if it puts what a disputed delete hid under another delete.
// - A restore, if someone had moved one of the restored tasks under another delete.
part of outbox

fn Outbox.dispute(edit self, id: Id) {
  if not @is_disputed(id) and not @news.has(id) { @news[id] = Set() }
  @rejections[(id, :deletion)] = :holds_kept_task
}

// Disputes a delete, and has it name whichever of other deletes' news it would take.
fn Outbox.inherit_dispute(edit self, id: Id, news: Set<Id>) {
  @dispute(id)
  if edit @news.get(id) is some(own) { own.add_all(news) }
}

fn Outbox.is_disputed(self, id: Id) -> Bool {
  @rejections.get((id, :deletion)) is some(:holds_kept_task)
}

fn Outbox.disputed_deletes(self) -> Set<Id> { @deleted.filter(id => @is_disputed(id)) }

// Returns the *protected* tasks, which the user may still want: those that are shown, and those
// that only a disputed delete hides.
fn Outbox.protected(self) -> Tree {
  tree.without(@draft(), @deleted.difference(@disputed_deletes()))
}

// ## What a disputed delete names

// Returns the news that each disputed delete would take from the server, in the order of their ids.
pub fn Outbox.disputes(self) -> Map<Id, List<Id>> {
  Map.of_pairs(@taken_by(@disputed_deletes()).map((deleted, taken) => {
    news = taken.keys().filter(id => id is :real(_) and @is_news(deleted, id))
    (deleted, news.sorted_by(tree.creation_order))
  }))
}

// An earlier version saved no news, so any task under a delete that it disputed may be some.
fn Outbox.is_news(self, deleted: Id, id: Id) -> Bool {
  if @news.get(deleted) is some(news) { news.has(id) } else { @is_disputed(deleted) }
}

fn Outbox.all_news(self) -> Set<Id> { Set.of(@disputes().values().flat_map(news => news)) }

// ## After a fetch

// What a fetch has found, set against the queue as it was before.
data Findings {
  old_draft: Tree,
  protected: List<Id>,
  unseen: List<Id> = [],     // the tasks that no earlier fetch had
  revived: Set<Id> = Set(),  // those that someone has renamed or reopened, and so still wants
  contested: List<Id> = [],  // those whose move has just clashed, and that had no delete
}

// This is asked once the edits have been judged, and before the fetched list replaces `known`.
fn Outbox.findings(self, fetched: Tree, theirs: Map<Id, Edit>) -> Findings {
  changed = theirs.keys()
  Findings {
    old_draft: @draft(),
    protected: @protected().keys(),
    unseen: fetched.keys().filter(id => not @known.has(id)),
    revived: Set.of(changed.filter(id => is_sign_of_life(theirs[id]))),
    contested: changed.filter(id => {
      theirs[id].place is not none and @has_clashing_move(id) and not @deleted.has(id)
    }),
  }
}

fn is_sign_of_life(theirs: Edit) -> Bool { theirs.title is not none or theirs.is_done == false }

fn Outbox.dispute_after_fetch(edit self, found: Findings) {
  taken = @taken_by(@deleted)
  @record_news(taken, found)
  for id, family in taken {
    if family.has_any(found.revived) { @dispute(id) }
  }

  for id in @deletes_above(@draft(), found.protected + found.unseen) { @dispute(id) }
  for id in @deleted_by_moving(found.contested) {
    @deleted.add(id)
    @dispute(id)
  }
}

// `taken` has what each delete would take now.
fn Outbox.record_news(edit self, taken: Map<Id, Set<Id>>, found: Findings) {
  was_taken = tree.families(found.old_draft, @deleted)
  var news = Map<Id, Set<Id>>()
  for deleted, family in taken {
    news[deleted] = family.filter(id => {
      was_there = was_taken.get(deleted) is some(before) and before.has(id)
      not was_there or found.revived.has(id) or @is_news(deleted, id)
    })
  }

  @news = news
}

// A move under a deleted task is carried out by a delete. Returns the tasks that would go in that
// way, though the place that the server has for them is one that stays.
fn Outbox.deleted_by_moving(self, moved: [Id]) -> List<Id> {
  if moved.is_empty() { return [] }

  protected = @protected()
  moved.filter(id => not protected.has(id) and tree.has_place(protected, @known[id].place))
}

// ## After a new delete

// A delete that holds a disputed one holds tasks that the user neither deleted nor can see. The
// `earlier` deletes hold no more than they did, and may have been retried, so they're left alone.
fn Outbox.dispute_after_delete(edit self, earlier: Set<Id>) {
  claim identical(self, Outbox { ..old self, rejections: @rejections, news: @news })
  claim every id: Id, piece: Part {
    (piece is :deletion and @deleted.has(id) and not earlier.has(id))
      or @rejections.get((id, piece)) == (old @rejections).get((id, piece))
  }

  news = @all_news()
  for holder in @deletes_above(@draft(), @disputed_deletes().keys()) {
    if not earlier.has(holder) { @inherit_dispute(holder, news) }
  }
}

// ## After a drop

// What the deletes held before a drop.
data Stakes {
  taken: Map<Id, Set<Id>>,
  at_stake: Set<Id>,  // the tasks whose deletes are disputed, and the protected ones that they hide
  news: Set<Id>,
}

fn Outbox.stakes(self, shown: Tree) -> Stakes {
  hidden = @protected().keys().filter(id => not shown.has(id))
  Stakes {
    taken: @taken_by(@deleted),
    at_stake: @disputed_deletes().union(Set.of(hidden)),
    news: @all_news(),
  }
}

// A delete that holds no more of what's at stake than it did may have been retried, and is left.
fn Outbox.dispute_after_drop(edit self, before: Stakes) {
  for id, family in @taken_by(@deleted) {
    gained = if before.taken.get(id) is some(was) { family.difference(was) } else { family }
    if gained.has_any(before.at_stake) { @inherit_dispute(id, before.news) }
  }
}

// ## After a restore

// Moving one of these tasks under a delete parked nothing at the time, since the user had deleted
// them too. It did make them that delete's news.
fn Outbox.dispute_after_restore(edit self, draft: Tree, restored: Set<Id>) {
  claim @differs_only_in_deletes(old self) and identical(@deleted, old @deleted)

  for holder in @deletes_above(draft, restored.keys()) {
    invariant @differs_only_in_deletes(old self) and identical(@deleted, old @deleted)

    if @news.get(holder) is some(news) and news.has_any(restored) { @dispute(holder) }
  }
}
