// Moves each pod on when its time comes, whatever its players are doing.
import shared_state
import tasks
import ./sea { Shared }

// Each round is its own unit of work, so a panic in one pod leaves the others to the next round.
pub fn run() { tasks.workers(max_tasks: 1, wait_for_alarm, ring_alarms) }

// Moves on every pod that was due by this time. It mustn't wait or start a task between two pods,
// since each time that it did, every busy connection would get to go first.
fn ring_alarms(due_by: MonotonicTime) {
  while shared_state.change(Shared, (state, _) => state.take_alarm(due_by)) is some(pod_key) {
    now = Clock.monotonic()
    shared_state.change(Shared, (state, tx) => {
      state.change_pod(edit tx, pod_key, due => due.advance(now))
    })
  }
}

fn next_alarm() -> MonotonicTime? { shared_state.read(Shared, state => state.next_alarm()) }

// Returns the time, once an alarm is due.
fn wait_for_alarm() -> tasks.Next<MonotonicTime> {
  while not tasks.is_canceled() {
    alarm = next_alarm()
    now = Clock.monotonic()
    time_left = if alarm is some(due) { due - now } else { forever }
    if time_left <= 0s { return :ok(now) }
    _ = sea.alarm_added.wait_until(time_left, () => next_alarm() != alarm)
  }

  :done
}
