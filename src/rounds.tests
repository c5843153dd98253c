// What the tests of generated queues share: ways to play our steps and other people's against the
// model of a server, and checks that whatever is then parked can be cleared.
import ./holdups
import ./model { Item, Model, Pick, Step }
import ./outbox { Outbox }
import ./plan
import ./task { Attempt, Call, Id }

pub fn meddle(edit server: Model, steps: [Step]) {
  for step in steps {
    _ = server.apply(server.aim(step, author: "other") else continue)
  }
}

// Aims each step at the list that's shown. The names of new tasks begin with `author`.
pub fn queue_steps(edit box: Outbox, steps: [Step], author: Str) {
  for at, step in steps {
    titles = Model { items: box.shown().map((_, shown) => Item { id: 0, title: shown.title }) }
    _ = model.queue(edit box, titles.aim(step, author: "{author}-{at}-") else continue)
  }
}

// Leaves each call of the plan unanswered in turn, once those before it have landed.
pub fn with_each_call_unanswered(
  take box: Outbox,
  take server: Model,
  check: fn(take Outbox, Model, Call),
) {
  for planned in plan.make(box).calls {
    call = box.with_real_ids(planned)
    var interrupted = copy box
    interrupted.set_unanswered(Attempt { call, key: "key" })
    check(interrupted, server, call)
    model.deliver(edit box, edit server, planned)
  }
}

// ## Rounds

// What happens before a sync or a pull, and which parked changes are dropped and retried after it.
pub data Round {
  ours: List<Step> = [],
  theirs: List<Step> = [],
  pinned: Pick? = none,
  is_pull: Bool = false,
  dropped: Pick? = none,
  retried: Pick? = none,
}

// The moments in a round at which a check can look.
pub type Stage =
  | starting
  | stepped  // after each of our steps
  | changed  // after all of ours and theirs
  | fetched
  | sending(Call)  // a call that the server is about to accept
  | synced         // after the sync, or straight after the fetch of a pull
  | retrying(Id)
  | finished

// Plays the rounds, and shows `watch` the outbox and the server at each stage.
pub fn play(
  edit box: Outbox,
  edit server: Model,
  rounds: [Round],
  watch: fn(Stage, Outbox, Model),
) {
  for at, round in rounds {
    watch(:starting, box, server)
    for number, step in round.ours {
      queue_steps(edit box, [step], author: "{at}-{number}")
      watch(:stepped, box, server)
    }

    meddle(edit server, round.theirs)
    server.pinned = if round.pinned is some(pick) { ["n{pick}"] } else { [] }
    watch(:changed, box, server)

    box.refresh(server.fetch())
    watch(:fetched, box, server)
    if not round.is_pull {
      model.drain_watched(edit box, edit server, is_strict: true, (current, now, call) => {
        if not now.objects_to(call) { watch(:sending(call), current, now) }
      })
    }

    watch(:synced, box, server)
    if round.dropped is some(pick) and holdups.parked(plan.make(box)).get(pick) is some(held) {
      _ = box.drop(held.change.task())
    }

    if round.retried is some(pick) and box.rejections.keys().get(pick) is some((id, _)) {
      watch(:retrying(id), box, server)
      box.retry(id)
    }

    watch(:finished, box, server)
  }
}

// ## Rounds that park a delete

// Generated steps seldom nest one move in another, so this puts some ahead of a round's own.
pub data Clearout { moves: [(Pick, Pick); 4], deleted: Pick, rest: Round }

pub fn Clearout.round(self) -> Round {
  moves = @moves.map(((pick, parent)) => Step.move(pick, parent))
  Round {
    ..@rest,
    ours: moves + @rest.ours.first_items(2) + [Step.delete(@deleted)],
    theirs: @rest.theirs.first_items(2),
  }
}

pub const seven_tasks: List<Step> = model.five_tasks + [Step.add(:a, none), :add(:a, none)]

// What can park the delete of one of four tasks.
pub type Obstacle = locked(Pick) | pinned(Pick) | theirs(Step)

pub fn each_obstacle() -> Obstacle {
  pick = Pick(each(0..4))
  each(
    Obstacle.locked(pick + 1),
    :pinned(pick + 1),
    :theirs(:rename(pick, :b)),
    :theirs(:move(pick, 4)),
  )
}

// Calls `check` for every two moves and a delete among four tasks. A fifth is left alone.
pub fn after_two_moves_and_a_delete(obstacle: Obstacle, check: fn(Outbox, Model, Round)) {
  top = Step.add(:a, none)
  var (box, server) = model.synced([top, :add(:a, 0), top, top, top])
  if obstacle is :locked(number) { server.locked = ["n{number}"] }
  round = Round {
    theirs: if obstacle is :theirs(step) { [step] } else { [] },
    pinned: if obstacle is :pinned(number) { number } else { none },
  }

  steps = model.reshaping_steps(4)
  moves = steps.filter(step => step is :move(_, _))
  for first in moves {
    for second in moves {
      for last in steps.filter(step => step is :delete(_)) {
        check(box, server, Round { ..round, ours: [first, second, last] })
      }
    }
  }
}

// ## Clearing what's parked

// Nothing that was parked has been lost.
pub fn check_retrying(take box: Outbox, take server: Model) {
  for id in Set.of(box.rejections.keys().map(key => key.0)) { box.retry(id) }
  model.drain(edit box, edit server, is_strict: false)
  expect box.is_empty() and model.lines(box.shown()) == server.lines()
}

// Dropping the rejected changes clears all that waits, and takes no saved task out of the list.
pub fn check_dropping(take box: Outbox, take server: Model) {
  while holdups.parked(plan.make(box)).first() is some(held) {
    expect held.holdup is :rejected(_)
    saved = box.shown().keys().filter(id => id is :real(_))
    _ = box.drop(held.change.task())
    expect box.is_sound() and Set.of(box.shown().keys()).has_all(Set.of(saved))
    model.drain(edit box, edit server)
  }

  expect box.is_empty() and model.lines(box.shown()) == server.lines()
}
