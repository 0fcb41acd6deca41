import ./nap { Blow }

type PodName = kelp | reef
type Name = ann | bob

// The metronome takes an alarm and acts on it in two changes, and players can act in between.
type Step =
  | join(PodName, Name)
  | leave(PodName, Name)
  | start(PodName, Name)
  | blow(PodName, Name, Blow)
  | take_alarm
  | ring

data World { sea: Sea, now: MonotonicTime, taken: Text? = none }

fn PodName.key(self) -> Text { names.key(@name) }

fn identity(pod_name: PodName, player: Name) -> Identity {
  Identity { name: player.name, pod_name: pod_name.name }
}

fn Sea.is_here(self, player: Identity) -> Bool {
  @pods.get(player.pod_key()) is some(found) and found.roster.find(player.name) is not none
}

fn Sea.code_of(self, player: Identity) -> Code? {
  reminder = try (try @pods.get(player.pod_key())).places.reminder(player.name)
  codes.parse(reminder.last_bytes(8))
}

fn Sea.newest(self, player: Identity) -> Player {
  connection = @pods.at(player.pod_key()).places.connection_of(player.name)
    else panic("{player.name} has no place")
  Player { name: player.name, pod_key: player.pod_key(), connection }
}

fn World.take_step(edit self, step: Step) {
  var tx = Tx.for_test()
  now = @now
  match step {
    :join(pod_name, player) => {
      asked = identity(pod_name, player)
      _ = @sea.join(edit tx, asked, @sea.code_of(asked), now)
    }
    :leave(pod_name, player) =>
      @sea.change_pod(edit tx, pod_name.key(), here => here.leave(player.name))
    :start(pod_name, player) => if @sea.is_here(identity(pod_name, player)) {
      @sea.start(edit tx, @sea.newest(identity(pod_name, player)), now)
    }
    :blow(pod_name, player, blow) => @sea.change_pod(edit tx, pod_name.key(), here => {
      here.choose(player.name, u64(blow.bubbles), blow.side)
    })
    :take_alarm => if @taken is none and @sea.next_alarm() is some(due) {
      @now = max(now, due)
      @taken = @sea.take_alarm(@now)
    }
    :ring => if @taken.take() is some(pod_key) {
      @sea.change_pod(edit tx, pod_key, due => due.advance(now))
    }
  }
}

// Whether the metronome will come to this pod just when it falls due, if it's playing.
fn World.will_move_on(self, pod_key: Str) -> Bool {
  due = @sea.pods.get(pod_key)?.due_at() else return true
  if @taken == pod_key and due <= @now { return true }
  var alarms = copy @sea.alarms
  while alarms.pop() is some(alarm) {
    if alarm.0 == due and alarm.1 == pod_key { return true }
  }

  false
}

test "a pod that's playing always has an alarm set, and reaches dawn" (
  seed: Int,
  steps: List<Step>,
) {
  var world = World { sea: Sea { seed, turn_time: each(1ms, 10s) }, now: Clock.monotonic() }
  opening: List<Step> = [
    :join(:kelp, :ann),
    :join(:kelp, :bob),
    :start(:kelp, :ann),
    :take_alarm,
    :ring,
    :join(:reef, :ann),
    :start(:reef, :ann),
  ]

  for step in opening + steps {
    world.take_step(step)
    expect PodName.all.all(pod_name => world.will_move_on(pod_name.key()))
  }

  while world.taken is not none or world.sea.next_alarm() is not none {
    world.take_step(:take_alarm)
    world.take_step(:ring)
  }

  expect PodName.all.all(pod_name => world.sea.pods.get(pod_name.key())?.is_playing() != true)
}
