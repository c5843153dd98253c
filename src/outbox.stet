// The server's list as it was last seen, and the changes that are queued on top of it.
//
// Changes are folded as they're queued, so the queue has at most one addition or one edit for each
// task. A delete only hides a task and what's under it. Their other changes stay queued until the
// delete lands, since the server may reject it or the user restore it.
//
// So there are three lists. The *known* one is the server's, the *draft* has the queued additions
// and edits on top of that, and the one that's *shown* is the draft without what the deletes hide.
// Each part explains its own terms, between stars.
part clashing
part deleting
part disputing
part doubting
part dropping
part landing
part parking
part refreshing
part restoring
part unanswered
part proofs/outbox

import json { Json }
import ./holdups
import ./plan
import ./serving
import ./task { Attempt, Call, Edit, Id, Number, Place, Task }
import ./tree { Tree }

pub type Outbox {
  pub readonly known: Tree = Map(),
  pub readonly added: Tree = Map(),  // These have temporary ids, and take their edits directly.
  pub readonly edits: Map<Id, Edit> = Map(),
  pub readonly deleted: Set<Id> = Set(),
  pub readonly rejections: Map<(Id, Part), Rejection> = Map(),
  starts: Map<Id, Edit> = Map(),  // the values that edits started from, where `known` has others
  news: Map<Id, Set<Id>> = Map(),  // by delete, as disputing.stet explains
  causes: Map<Id, Id> = Map(),  // by subtask, as deleting.stet explains
  pub readonly unanswered: Attempt? = none,  // unanswered.stet explains this and `overdue`
  overdue: List<Call> = [],
  doubts: List<Doubt> = [],  // the doubted calls, as doubting.stet explains
  last_temporary: Number = 0,
  real_ids: Map<Id, Id> = Map(),  // for the temporary ids that have been swapped
}

pub Outbox is Json { is_saved = true }

pub fn Outbox.new() -> Outbox { Outbox {} }

pub fn Outbox.is_empty(self) -> Bool {
  @added.is_empty() and @edits.is_empty() and @deleted.is_empty() and @unanswered is none
}

// Whether both lists are proper trees, each queued change is about a task in them, any call that
// may be repeated can be, and the counter is past every temporary id.
pub fn Outbox.is_sound(self) -> Bool {
  claim if result { @is_consistent() }

  draft = @draft()
  tree.is_sound(@known)
    and tree.is_sound(draft)
    and @known.all((id, _) => id is :real(_))
    and @added.all((id, _) => id is :temporary(number) and number <= @last_temporary)
    and @real_ids.all((id, _) => id is :temporary(_) and @is_given_out(id) and not @added.has(id))
    and @causes.all((id, cause) => @is_given_out(id) and @is_given_out(cause))
    and @rejections.all((key, _) => @is_given_out(key.0))
    and @edits.all((id, _) => @known.has(id))
    and @deleted.all(id => @known.has(id) or (@added.has(id) and @may_be_landing(id)))
    and @doubts.all(doubt => @can_doubt(doubt.attempt.call))
    and (@unanswered.map(attempt => @can_send(attempt.call) or @is_doubted(attempt)) else true)
}

fn Outbox.is_given_out(self, id: Id) -> Bool {
  if id is :temporary(number) { number <= @last_temporary } else { true }
}

fn Outbox.can_send(self, call: Call) -> Bool {
  match call {
    :create(id, new) =>
      id is :temporary(number) and number <= @last_temporary and tree.has_place(@known, new.place)
    :update(id, change) =>
      @known.has(id) and (change.place.map(place => tree.can_move(@known, id, place)) else true)
    :delete(id) => @known.has(id)
  }
}

// A doubted call needn't fit the list, since its parent may have been deleted since.
fn Outbox.can_doubt(self, call: Call) -> Bool {
  call is :create(:temporary(number), sent)
    and number <= @last_temporary
    and sent.place is not :under(:temporary(_))
}

// What the claims on the user's changes take for granted.
pub spec fn Outbox.is_consistent(self) -> Bool {
  tree.is_proper(@known) and @keeps_ids_apart() and @has_every_parent()
}

// No task is both new and on the server, and no temporary id is given out twice.
spec fn Outbox.keeps_ids_apart(self) -> Bool {
  (every id, _ in @known { id is :real(_) })
    and (every id, _ in @added { id is :temporary(number) and number <= @last_temporary })
    and (every id, _ in @real_ids { @is_given_out(id) })
    and (every id, cause in @causes { @is_given_out(id) and @is_given_out(cause) })
    and (every key, _ in @rejections { @is_given_out(key.0) })
    and every id in @deleted { @known.has(id) or (@added.has(id) and @may_be_landing(id)) }
}

spec fn Outbox.has_every_parent(self) -> Bool {
  every id: Id {
    if @wanted(id)?.place is some(:under(parent)) { @wanted(parent) is not none } else { true }
  }
}

pub type Refusal =
  | no_such_task(Id)
  | inside_itself(Id)
  | nothing_rejected(Id)
  | nothing_parked(Id)
  | call_unanswered(Id)
  | nothing_to_restore(Id)
  | not_deleted(Id)
  | under_deleted(id: Id, holder: Id)
  | outcome_unknown(Id)

pub Refusal is Shown {
  fn text(self) -> LogLine {
    match self {
      :no_such_task(id) => "there's no task {id}"
      :inside_itself(id) => "task {id} can't go inside itself"
      :nothing_rejected(id) => "no change to task {id} has been rejected"
      :nothing_parked(id) => "no change to task {id} is parked"
      :call_unanswered(id) => "a call for task {id} has had no answer, so sync first"
      :nothing_to_restore(id) =>
        "there's no task {id}: one that the server has deleted, or never had, can't be restored"
      :not_deleted(id) => "you haven't deleted task {id}"
      :under_deleted(id, holder) => "task {id} is under a deleted task, so restore {holder} first"
      :outcome_unknown(id) => "a call for task {id} has had no answer, so pull first"
    }
  }
}

// Returns a task as its queued changes leave it, whether or not a delete hides it.
pub fn Outbox.wanted(self, id: Id) -> Task? {
  if @added.get(id) is some(new) { return new }
  (try @known.get(id)).edited(@queued_edit(id))
}

// Returns every task as it's wanted, including those that a delete hides.
pub fn Outbox.draft(self) -> Tree {
  claim every id: Id { result.get(id) == @wanted(id) }

  Map.of(@known.keys() + @added.keys(), id => (id, @wanted(id) else panic("it's known or added")))
}

// Returns the list as it will look once the queued changes land.
pub fn Outbox.shown(self) -> Tree {
  claim @shows(result)

  tree.without(@draft(), @deleted)
}

// The list has each task as it's wanted, unless that's deleted or the list lacks its parent.
pub spec fn Outbox.shows(self, list: Tree) -> Bool {
  tree.is_proper(list) and every id: Id {
    if @wanted(id) is some(item) and not @deleted.has(id) and tree.has_place(list, item.place) {
      list.get(id) == item
    } else {
      not list.has(id)
    }
  }
}

// ## The user's changes, which may name a task by a temporary id that has since been swapped

// The list shown has changed just as the server's would if it were sent this call.
pub spec fn shows_effect(was: Outbox, call: Call, now: Outbox) -> Bool {
  opaque
  every was_shown: Tree, shown: Tree {
    if was.shows(was_shown) and now.shows(shown) {
      serving.fits(was_shown, call) and serving.turns(was_shown, call, shown)
    }
  }
}

spec fn Outbox.remembers(self, id: Id) -> Bool {
  @wanted(id) is not none
    or @real_ids.has(id)
    or (any other, cause in @causes { other == id or cause == id })
    or any piece: Part { @is_rejected(id, piece) }
}

pub fn Outbox.add(edit self, title: Str, named_place: Place) -> Id {
  // It's refused only if its parent isn't shown.
  spec new = Task { title, place: (old self).current_place(named_place) }
  claim succeeds == serving.exists_in((old self).shown(), new.place)
  claim if succeeds and (old self).is_consistent() {
    shows_effect(old self, :create(result, new), self)
  } by {
    addition_is_shown(old self, self, result, new, (old self).shown())
  }

  // The id that it gives out finds the new task, and has never stood for another.
  claim if succeeds and (old self).is_consistent() {
    @current_id(result) == result and not (old self).remembers(result)
  }

  claim if fails { identical(self, old self) }

  place = @current_place(named_place)
  check_place(@shown(), place)
  id = @next_temporary_id()
  @added[id] = Task { title, place }
  id
}

pub fn Outbox.change(edit self, named: Id, named_change: Edit) {
  // It's refused only if a task that it names isn't shown, or it would put a task inside itself.
  spec target = (old @current_id(named))
  spec fields = (old self).current_edit(named_change)
  claim succeeds == serving.fits((old self).shown(), :update(target, fields))
  claim if succeeds { shows_effect(old self, :update(target, fields), self) } by {
    edit_is_shown(old self, self, target, fields, (old self).shown())
  }

  // Folding an edit into the queue has the same effect as making it after all the earlier ones.
  claim if succeeds and (old self).wanted(target) is some(was) {
    @wanted(target) == was.edited(fields)
  }

  claim every other: Id {
    other == target or @wanted(other) == (old self).wanted(other)
  }

  // It's taken as the fix for the task's rejected addition and for the fields that it sets. Every
  // other rejection stays.
  claim if succeeds {
    every other: Id, piece: Part {
      is_fixed = other == target and (piece is :addition or carries(:update(target, fields), piece))
      @is_rejected(other, piece) == ((old self).is_rejected(other, piece) and not is_fixed)
    }
  }

  claim if fails { identical(self, old self) }

  id = @current_id(named)
  change = @current_edit(named_change)
  shown = @shown()
  check_exists(shown, id)
  if change.place is some(place) {
    check_place(shown, place)
    if tree.is_inside(shown, place, id) { fail Refusal.inside_itself(id) }
  }

  @fold_in(id, change)
  @restart(id, change)
  @unpark_fixed(id, change)
}

fn check_exists(shown: Tree, id: Id) {
  if not shown.has(id) { fail Refusal.no_such_task(id) }
}

fn check_place(shown: Tree, place: Place) {
  if place is :under(parent) { check_exists(shown, parent) }
}

fn Outbox.next_temporary_id(edit self) -> Id {
  @last_temporary += 1
  :temporary(@last_temporary)
}

// ## Reading and writing the queued changes

fn Outbox.fold_in(edit self, id: Id, change: Edit) {
  if edit @added.get(id) is some(new) {
    new = new.edited(change)
  } else {
    @set_edit(id, @queued_edit(id).then(change))
  }
}

pub fn Outbox.queued_edit(self, id: Id) -> Edit { @edits.get(id) else Edit {} }

fn Outbox.set_edit(edit self, id: Id, change: Edit) {
  if change.is_empty() { @edits.swap_remove(id) } else { @edits[id] = change }
}

// Returns the place that a task's queued addition or move gives it.
pub fn Outbox.queued_place(self, id: Id) -> Place? {
  @added.get(id)?.place else @edits.get(id)?.place
}

// Returns a task whose queued move would put it inside itself.
fn Outbox.looping_move(self, draft: Tree) -> Id? {
  claim if result is some(id) { @known.has(id) }

  if tree.is_sound(draft) { return none }
  @edits.keys().last_where(id => {
    draft[id].place != @known[id].place and tree.is_inside(draft, draft[id].place, id)
  })
}

// Takes one change out of the queue, whether or not others depend on it.
fn Outbox.withdraw(edit self, change: Call) {
  claim @lacks(change) and @reports_losses(old self, [change])

  // The task's other rejected changes stay parked.
  claim every other: Id, piece: Part {
    is_withdrawn = other == change.task() and carries(change, piece)
    @is_rejected(other, piece) == ((old self).is_rejected(other, piece) and not is_withdrawn)
  }

  match change {
    :create(id, _) => @added.swap_remove(id)
    :update(id, fields) => @set_edit(id, @queued_edit(id).without(fields))
    :delete(id) => {
      @deleted.swap_remove(id)
      @news.swap_remove(id)
    }
  }

  @unpark(change)
}

// The queue no longer has this change.
spec fn Outbox.lacks(self, change: Call) -> Bool {
  match change {
    :create(id, _) => not @added.has(id)
    :update(id, fields) => fields.without(@queued_edit(id)) == fields
    :delete(id) => not @deleted.has(id)
  }
}

// Each change is queued as it was, or else has gone and is listed in `dropped`.
spec fn Outbox.reports_losses(self, was: Outbox, dropped: [Call]) -> Bool {
  identical(@known, was.known) and every id: Id, piece: Part {
    @has_same(was, id, piece) or (not @is_queued(id, piece) and lists(dropped, id, piece))
  }
}
