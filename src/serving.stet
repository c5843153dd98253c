// What a server does with a call, as README.md's API gives it. Only claims use this, so it says
// what the program should do without sharing any of its code.
import ./task { Call, Id, Place, Task }
import ./tree { Tree, above }

pub spec fn exists_in(list: Tree, place: Place) -> Bool {
  if place is :under(parent) { list.has(parent) } else { true }
}

// The call makes sense for this list: the tasks that it names exist, and it makes no loop.
pub spec fn fits(list: Tree, call: Call) -> Bool {
  match call {
    :create(id, new) => not list.has(id) and exists_in(list, new.place)
    :update(id, change) => {
      list.has(id) and if change.place is some(place) { can_go(list, id, place) } else { true }
    }
    :delete(id) => list.has(id)
  }
}

pub spec fn can_go(list: Tree, id: Id, place: Place) -> Bool {
  exists_in(list, place) and not above(list, place).has(id)
}

// The call turns the list `was` into `now`.
pub spec fn turns(was: Tree, call: Call, now: Tree) -> Bool {
  every id: Id { now.get(id) == task_after(was, call, id) }
}

spec fn task_after(list: Tree, call: Call, id: Id) -> Task? {
  match call {
    :create(target, new) => if id == target { new } else { list.get(id) }
    :update(target, change) => {
      held = list.get(id) else return none
      if id != target { return held }
      Task {
        title: change.title else held.title,
        place: change.place else held.place,
        is_done: change.is_done else held.is_done,
      }
    }
    :delete(target) => if above(list, :under(id)).has(target) { none } else { list.get(id) }
  }
}

// A server that starts with one list, and is sent these calls in order, finds that each one fits
// and ends with the other list.
pub spec fn leads_to(start: Tree, calls: [Call], end: Tree) -> Bool {
  opaque

  decreases calls.size

  if calls.is_empty() { return identical(start, end) }
  any cut in 0..calls.size {
    any middle: Tree {
      leads_to(start, calls[..cut], middle) and is_step(middle, calls[cut..], end)
    }
  }
}

// A step is one call, or a run of deletes, whose order makes no difference.
pub spec fn is_step(was: Tree, calls: [Call], now: Tree) -> Bool {
  (calls is [call] and fits(was, call) and turns(was, call, now)) or are_deletes(was, calls, now)
}

pub spec fn are_deletes(was: Tree, calls: [Call], now: Tree) -> Bool {
  (every call in calls { call is :delete(_) and fits(was, call) }) and every id: Id {
    now.get(id) == if is_swept(was, calls, :under(id)) { none } else { was.get(id) }
  }
}

pub spec fn is_swept(list: Tree, calls: [Call], place: Place) -> Bool {
  any id in above(list, place) { calls.has(:delete(id)) }
}

pub proof fn one_more_step(start: Tree, calls: [Call], middle: Tree, more: [Call], end: Tree) {
  require leads_to(start, calls, middle), not more.is_empty(), is_step(middle, more, end)
  claim leads_to(start, calls + more, end)

  prove (calls + more)[..calls.size] == calls and (calls + more)[calls.size..] == more
}
