// What a server does with a call, as README.md's API gives it. Only claims use this, so it says
// what the program should do without sharing any of its code.
import ./task { Call, Id, Place, Task }
import ./tree { Tree, above }

pub spec fn exists_in(list: Tree, place: Place) -> Bool {
  if place is :under(parent) { list.has(parent) } else { true }
}

// The call makes sense for this list: the tasks that it names exist, and it makes no loop.
pub spec fn fits(list: Tree, call: Call) -> Bool {
  match call {
    :create(id, new) => not list.has(id) and exists_in(list, new.place)
    :update(id, change) => {
      list.has(id) and if change.place is some(place) { can_go(list, id, place) } else { true }
    }
    :delete(id) => list.has(id)
  }
}

pub spec fn can_go(list: Tree, id: Id, place: Place) -> Bool {
  exists_in(list, place) and not above(list, place).has(id)
}

// The call turns the list `was` into `now`.
pub spec fn turns(was: Tree, call: Call, now: Tree) -> Bool {
  every id: Id { now.get(id) == task_after(was, call, id) }
}

spec fn task_after(list: Tree, call: Call, id: Id) -> Task? {
  match call {
    :create(target, new) => if id == target { new } else { list.get(id) }
    :update(target, change) => {
      held = list.get(id) else return none
      if id != target { return held }
      Task {
        title: change.title else held.title,
        place: change.place else held.place,
        is_done: change.is_done else held.is_done,
      }
    }
    :delete(target) => if above(list, :under(id)).has(target) { none } else { list.get(id) }
  }
}
