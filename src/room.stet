// Which runs keep their simulations in memory when they don't all fit.
//
// A run's needs aren't known in advance, so each begins at once, and nothing here holds one up
// until a step runs short. Then a run gives way: it drops its simulation, and waits to begin again.
// It keeps its job meanwhile, or the next in its line would just take the memory. The run that has
// been going longest is never asked to give way, so it finishes if it fits alone.
import error
import tasks

// How long a run waits before it looks again, if it isn't woken.
const pause = 1s

// A shortage may pass by itself, so a run with much to lose isn't dropped at once.
fn patience(going_for: Duration) -> Duration { min(going_for / 4, 1m) }

// `size` is the run's number of nodes.
data Guest { id: Int, team: Text, size: Int }

// A run that has its simulation in memory. Its flags pass room from one run to another:
// 1. A step runs short, and `ask_for_room` sets its run's `is_owed_room`, which keeps any waiter
//    from beginning. If more room is needed, it sets `must_give_way` on that run or a newer one.
// 2. That run is refused by `begin_step`, and gives way. It never clears the flag, but stops being
//    a holder. Once no holder has the flag, the step that ran short is tried again.
// 3. `end_step` clears `is_owed_room`, whether or not the step had enough this time.
//
// `has_more_room` means that another run has left since this one's latest step began, so the step
// may work if it's just tried again. `release` sets it, and `begin_step` clears it.
data Holder {
  guest: Guest,
  began: MonotonicTime,
  node_steps: Int = 0,  // its size, for each step that it has begun
  must_give_way: Bool = false,
  is_owed_room: Bool = false,
  has_more_room: Bool = false,
}

// A run that has yet to begin, or has given way and lost what it had done.
data Waiter {
  guest: Guest,
  since: MonotonicTime,
  lost_time: Duration = 0s,
  lost_node_steps: Int = 0,
  is_invited: Bool = false,
}

// Both lists have the oldest first.
pub type Occupancy {
  holders: List<Holder> = [],
  waiters: List<Waiter> = [],
  still_since: MonotonicTime,  // when a run last gave way, or one that had to wait was let in
  last_id: Int = 0,
}

pub fn Occupancy.new() -> Occupancy { Occupancy { still_since: Clock.monotonic() } }

pub shared port Room = Occupancy {
  arrive,
  try_to_begin,
  begin_step,
  end_step,
  ask_for_room,
  must_give_way,
  is_room_made,
  give_way,
  leave,
}

const changed = tasks.Notify.new()

pub unique type Seat { id: Int } cleanup Room.leave(id)

// A new run may begin at once, unless one of its team's that's no larger has had to give way.
fn Occupancy.arrive(edit self, team: Str, size: Int) -> Seat {
  is_invited = not @waiters.any(waiter => {
    waiter.lost_node_steps > 0 and waiter.guest.team == team and waiter.guest.size <= size
  })

  @last_id += 1
  guest = Guest { id: @last_id, team, size }
  @waiters.push(Waiter { guest, since: Clock.monotonic(), is_invited })
  Seat { id: @last_id }
}

// A run that isn't invited rests for this many times as long as the try that it lost.
const rest_per_lost_time = 4

// Room can come without an invitation, so a run also tries again after a while. Those tries are
// spread out, to waste only a small share of the time however many runs are waiting.
fn Occupancy.is_due(self, waiter: Waiter, now: MonotonicTime) -> Bool {
  rest = pause + waiter.lost_time * rest_per_lost_time
  waiter.is_invited or now - @still_since >= rest or now - waiter.since >= rest * @waiters.size
}

fn Occupancy.try_to_begin(edit self, id: Int) -> Bool {
  now = Clock.monotonic()
  at = @waiters.find_where(waiter => waiter.guest.id == id) else panic("only a waiter begins")
  may_begin = if @holders.is_empty() {
    at == 0
  } else {
    @is_due(@waiters[at], now) and not @holders.any(holder => holder.is_owed_room)
  }

  if not may_begin { return false }
  Waiter { guest, is_invited, .. } = @waiters.remove(at)
  if not is_invited { @still_since = now }
  @holders.push(Holder { guest, began: now })
  changed.wake_all()
  true
}

fn Occupancy.position(self, id: Int) -> Size {
  @holders.find_where(holder => holder.guest.id == id) else panic("only a holder takes steps")
}

// Returns false if the run has to give way instead.
fn Occupancy.begin_step(edit self, id: Int) -> Bool {
  edit holder = @holders[@position(id)]
  holder.has_more_room = false
  holder.node_steps += holder.guest.size
  not holder.must_give_way
}

fn Occupancy.end_step(edit self, id: Int) {
  if replace(edit @holders[@position(id)].is_owed_room, false) { changed.wake_all() }
}

type Answer = room_is_coming | be_patient | does_not_fit

// For a run whose step has been running short for as long as it has `waited`.
fn Occupancy.ask_for_room(edit self, id: Int, waited: Duration) -> Answer {
  claim @holders.first()?.must_give_way == (old @holders).first()?.must_give_way

  at = @position(id)
  if @holders[at].must_give_way { return :room_is_coming }

  match @remedy(at, waited, Clock.monotonic()) {
    :wait_it_out => return :be_patient
    :give_up => return :does_not_fit
    :use_freed_room => {}
    :drop_run(chosen) => {
      @holders[chosen].must_give_way = true
      changed.wake_all()
    }
  }

  @holders[at].is_owed_room = true
  :room_is_coming
}

type Remedy = use_freed_room | wait_it_out | drop_run(Size) | give_up

// What to do for the holder at this position, which is short of memory.
fn Occupancy.remedy(self, at: Size, waited: Duration, now: MonotonicTime) -> Remedy {
  asker = @holders[at]
  chosen = @next_to_give_way(at)
  loser = @holders[chosen else at]  // If no run can give way, the asker's own work is at stake.

  // One shortage often stops several steps, and the room that's already been made may be enough.
  is_last_resort = loser.guest.id == asker.guest.id or loser.guest.size < asker.guest.size
  may_have_room = asker.has_more_room or not @is_room_made()
  if is_last_resort and may_have_room { return :use_freed_room }
  if waited + pause <= patience(now - loser.began) { return :wait_it_out }
  if chosen is some(position) { :drop_run(position) } else { :give_up }
}

// Of the holder at this position and the newer ones, the largest gives way, and of those the
// newest. The oldest holder never does, and nor is one chosen twice, so there may be none.
fn Occupancy.next_to_give_way(self, at: Size) -> Size? {
  var chosen: Size? = none
  for position in max(at, 1)..@holders.size {
    holder = @holders[position]
    is_smaller = chosen is some(largest) and holder.guest.size < @holders[largest].guest.size
    if not holder.must_give_way and not is_smaller { chosen = position }
  }

  chosen
}

fn Occupancy.must_give_way(self, id: Int) -> Bool { @holders[@position(id)].must_give_way }

fn Occupancy.is_room_made(self) -> Bool { not @holders.any(holder => holder.must_give_way) }

fn Occupancy.release(edit self, id: Int) -> Holder {
  for edit holder in @holders { holder.has_more_room = true }
  changed.wake_all()
  @holders.remove(@position(id))
}

fn Occupancy.give_way(edit self, id: Int) {
  Holder { guest, began, node_steps, .. } = @release(id)
  now = Clock.monotonic()
  @waiters.push(Waiter { guest, since: now, lost_time: now - began, lost_node_steps: node_steps })
  @still_since = now
}

// A run that ends invites one in its place. A small one doesn't invite a large one, or a stream of
// them would keep it beginning again.
fn Occupancy.leave(edit self, id: Int) {
  @waiters.retain(waiter => waiter.guest.id != id)
  changed.wake_all()
  if not @holders.any(holder => holder.guest.id == id) { return }

  node_steps = @release(id).node_steps
  edit next = @waiters.first_where(
    waiter => not waiter.is_invited and waiter.lost_node_steps <= node_steps
  ) else return
  next.is_invited = true
  @still_since = Clock.monotonic()
}

// What a step fails with if it might work with more memory.
pub data Shortage {}

pub data GaveWay {}

// A run may never fit beside an older one. So in the end its job fails, which lets its line go on.
const max_tries = 5

// Calls `simulate`, and calls it again each time that it has had to give way. Returns none if the
// run stops being wanted while it waits.
pub fn occupy<R: Owned>(
  team: Str,
  size: Int,
  is_wanted: fn() -> Bool fails error.Error,
  simulate: fn(Seat) -> R fails GaveWay | error.Error,
) -> R? {
  seat = Room.arrive(team, size)
  for _ in 0..max_tries {
    while not changed.wait_until(pause, () => Room.try_to_begin(seat.id)) {
      fail_if_canceled()
      if not is_wanted() { return none }
    }

    return some(simulate(seat)) catch GaveWay(_) {
      Room.give_way(seat.id)
      continue
    }
  }

  fail error.unavailable("the run keeps having to give way")
}

// Calls `step` until it has had enough memory. Fails with GaveWay if the run has to drop its
// simulation, and with an error if it's short of memory even by itself.
pub fn Seat.take_step<R: Copy + Owned, E: Copy>(
  self,
  step: concurrent fn() -> R fails Shortage | E,
) -> R {
  var first_shortage: MonotonicTime? = none
  loop {
    if not Room.begin_step(@id) { fail GaveWay {} }
    outcome = unless_short(step)
    Room.end_step(@id)
    if outcome is some(done) { return done }

    fail_if_canceled()
    since = first_shortage else Clock.monotonic()
    first_shortage = since
    _ = match Room.ask_for_room(@id, Clock.monotonic() - since) {
      :room_is_coming => changed.wait_until(() => Room.must_give_way(@id) or Room.is_room_made())
      :be_patient => changed.wait_until(pause, () => Room.must_give_way(@id))
      :does_not_fit => fail error.unavailable("the run is short of memory even by itself")
    }
  }
}

// A step is isolated, since a stop for memory would otherwise end the whole job.
fn unless_short<R: Copy + Owned, E: Copy>(step: concurrent fn() -> R fails Shortage | E) -> R? {
  tasks.isolated(() => some(step()) catch Shortage(_) { none }) catch tasks.StopReport(stop) {
    if stop.reason is not :memory { fail error.unavailable("the step was stopped") }
    none
  }
}

fn fail_if_canceled() {
  if not tasks.may_wait() { fail error.unavailable("the wait for memory was canceled") }
}
