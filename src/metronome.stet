// Moves each pod on when its time comes, whatever its players are doing.
import shared_state
import tasks
import ./sea { Shared }

// Each step is its own unit of work, so a panic in one pod leaves the others playing.
pub fn run() {
  tasks.workers(max_tasks: 1, wait_for_alarm, pod_name => {
    now = Clock.monotonic()
    shared_state.change(Shared, (state, tx) => {
      state.change_pod(edit tx, pod_name, due => due.advance(now))
    })
  })
}

fn next_alarm() -> MonotonicTime? { shared_state.read(Shared, state => state.next_alarm()) }

fn wait_for_alarm() -> tasks.Next<Text> {
  while not tasks.is_canceled() {
    alarm = next_alarm()
    time_left = if alarm is some(due) { due - Clock.monotonic() } else { forever }
    if time_left <= 0s {
      pod_name = shared_state.change(Shared, (state, _) => state.take_alarm())
      return :ok(pod_name else panic("only this task takes alarms"))
    }

    _ = sea.alarm_added.wait_until(time_left, () => next_alarm() != alarm)
  }

  :done
}
