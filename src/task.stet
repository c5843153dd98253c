// A task, and the edits that can be made to one.

// A task has a temporary id, written as t7, until the server has given it a real one, such as 42.
pub type Id = real(Number) | temporary(Number)
pub type Number = Int where it >= 0

pub Id is Shown {
  fn text(self) -> Text {
    match self {
      :real(number) => "{number}"
      :temporary(number) => "t{number}"
    }
  }
}

pub Id is FromText {
  misfit = "must be a task's id, such as 42 or t7"

  fn read(text: Str) -> Id? {
    digits = text.trim_prefix("t")
    number = try Number.of(try digits.parse_digits(10))
    if text.starts_with("t") { :temporary(number) } else { :real(number) }
  }
}

pub type Place = top | under(Id)
pub data Task { title: Text, place: Place = :top, is_done: Bool = false }

// New values for some of a task's fields. It leaves the others alone.
pub data Edit { title: Text? = none, place: Place? = none, is_done: Bool? = none }

pub fn Edit.is_empty(self) -> Bool { self == Edit {} }

pub spec fn Edit.sets_fields_of(self, other: Edit) -> Bool {
  (other.title is none or @title is not none)
    and (other.place is none or @place is not none)
    and (other.is_done is none or @is_done is not none)
}

pub fn Task.edited(self, change: Edit) -> Task {
  claim result.title == (change.title else @title)
  claim result.place == (change.place else @place)
  claim result.is_done == (change.is_done else @is_done)

  Task {
    title: change.title else @title,
    place: change.place else @place,
    is_done: change.is_done else @is_done,
  }
}

// Folds two edits into one.
pub fn Edit.then(self, later: Edit) -> Edit {
  claim every task: Task { task.edited(result) == task.edited(self).edited(later) }

  Edit {
    title: later.title else @title,
    place: later.place else @place,
    is_done: later.is_done else @is_done,
  }
}

// Returns the smallest edit that turns this task into `wanted`.
pub fn Task.edit_toward(self, wanted: Task) -> Edit {
  claim @edited(result) == wanted
  claim result.title != @title and result.place != @place and result.is_done != @is_done

  Edit {
    title: if wanted.title == @title { none } else { wanted.title },
    place: if wanted.place == @place { none } else { wanted.place },
    is_done: if wanted.is_done == @is_done { none } else { wanted.is_done },
  }
}

// Returns what's left of this edit once `done` has been made.
pub fn Edit.without(self, done: Edit) -> Edit {
  claim every task: Task {
    task.edited(done).edited(result) == task.edited(done).edited(self)
  }

  Edit {
    title: if @title == done.title { none } else { @title },
    place: if @place == done.place { none } else { @place },
    is_done: if @is_done == done.is_done { none } else { @is_done },
  }
}

// Returns the fields of this edit that `other` sets too, to any value.
pub fn Edit.within(self, other: Edit) -> Edit {
  Edit {
    title: if other.title is none { none } else { @title },
    place: if other.place is none { none } else { @place },
    is_done: if other.is_done is none { none } else { @is_done },
  }
}

// Returns the fields of this edit whose values the task lacks.
pub fn Edit.missing_from(self, task: Task) -> Edit { task.edit_toward(task.edited(self)) }

// Returns the fields of this edit whose values the task has.
pub fn Edit.found_in(self, task: Task) -> Edit { @without(@missing_from(task)) }

// Returns the values that this edit would overwrite in a task, other than those it started from.
pub fn Edit.clashes(self, start: Task, now: Task) -> Edit {
  start.edit_toward(now).within(self).without(self)
}

// Returns an edit for each of its fields.
pub fn Edit.split(self) -> List<Edit> {
  [Edit { title: @title }, Edit { place: @place }, Edit { is_done: @is_done }].filter(
    field => not field.is_empty()
  )
}

// One request to the server. A delete also removes all that's under the task there.
pub type Call = create(Id, Task) | update(Id, Edit) | delete(Id)

pub fn Call.task(self) -> Id {
  match self {
    :create(id, _) | :update(id, _) | :delete(id) => id
  }
}

// Returns a call for each change that this one carries.
pub fn Call.split(self) -> List<Call> {
  if self is :update(id, change) {
    change.split().map(field => Call.update(id, field))
  } else {
    [self]
  }
}

// A call, with the key by which the server recognizes it if it's sent again.
pub data Attempt { call: Call, key: Text }
