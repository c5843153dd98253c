// What happens to a delete when someone else has changed what it would take. It's disputed, which
// parks it until it's retried or dropped. Its news is the tasks that they have added, moved in,
// renamed or reopened since it was made or retried.
part of outbox

// Someone who renames or reopens a task still wants it.
fn is_sign_of_life(theirs: Edit) -> Bool { theirs.title is not none or theirs.is_done == false }

fn Outbox.is_disputed(self, id: Id) -> Bool {
  @rejections.get((id, :deletion)) is some(:holds_kept_task)
}

fn Outbox.disputed_deletes(self) -> Set<Id> { @deleted.filter(id => @is_disputed(id)) }

fn Outbox.taken_by(self, deletes: Set<Id>) -> Map<Id, Set<Id>> {
  if deletes.is_empty() { Map() } else { tree.families(@draft(), deletes) }
}

// An earlier version saved no news, so any task under a delete that it disputed may be some.
fn Outbox.is_news(self, deleted: Id, id: Id) -> Bool {
  if @news.get(deleted) is some(news) { news.has(id) } else { @is_disputed(deleted) }
}

// Returns the news that each disputed delete would take from the server, in the order of their ids.
pub fn Outbox.disputes(self) -> Map<Id, List<Id>> {
  Map.of_pairs(@taken_by(@disputed_deletes()).map((deleted, taken) => {
    news = taken.keys().filter(id => id is :real(_) and @is_news(deleted, id))
    (deleted, news.sorted_by(tree.creation_order))
  }))
}

fn Outbox.all_news(self) -> Set<Id> { Set.of(@disputes().values().flat_map(news => news)) }

// Adds to each delete's news, and disputes those that would take a revived task.
fn Outbox.record_news(edit self, old_draft: Tree, revived: Set<Id>) {
  was_taken = tree.families(old_draft, @deleted)
  var news = Map<Id, Set<Id>>()
  for deleted, taken in @taken_by(@deleted) {
    news[deleted] = taken.filter(id => {
      was_there = was_taken.get(deleted) is some(before) and before.has(id)
      not was_there or revived.has(id) or @is_news(deleted, id)
    })

    if taken.has_any(revived) { @rejections[(deleted, :deletion)] = :holds_kept_task }
  }

  @news = news
}

// Disputes each delete that has come to hold one of these tasks, and passes it the news of other
// deletes. One that holds no more of them than in `was_taken` may have been retried, and is left.
fn Outbox.dispute_new_holders(edit self, ids: Set<Id>, was_taken: Map<Id, Set<Id>>, news: Set<Id>) {
  for deleted, taken in @taken_by(@deleted) {
    gained = if was_taken.get(deleted) is some(before) { taken.difference(before) } else { taken }
    if gained.has_any(ids) { @dispute(deleted, news) }
  }
}

fn Outbox.dispute(edit self, id: Id, news: Set<Id>) {
  if not @is_disputed(id) and not @news.has(id) { @news[id] = Set() }
  if edit @news.get(id) is some(own) { own.add_all(news) }
  @rejections[(id, :deletion)] = :holds_kept_task
}

// A move under a deleted task is carried out by a delete. So if that move has just clashed, and
// their place for the task is one that stays, the delete is disputed.
fn Outbox.dispute_implied_deletes(edit self, contested: [Id]) {
  if contested.is_empty() { return }

  kept = @kept()
  for id in contested {
    if not kept.has(id) and tree.has_place(kept, @known[id].place) {
      @deleted.add(id)
      @dispute(id, news: Set())
    }
  }
}
