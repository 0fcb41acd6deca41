// The state that all connections share: every pod that has someone in it. A change runs on a draft,
// so if it fails or panics, the state stays as it was.
import shared_state { SharedState, Table, Tx, Visitor }
import tasks
import ./names { Identity }
import ./pod { Pod }
import ./roster { Outbox }

const output_added = tasks.Notify.new()

pub shared port Shared = SharedState<Sea>

pub type Sea { pods: Table<Text, Pod> = Table() }

fn Sea.visit_tables(edit self, edit visitor: Visitor) { @pods.visit(edit visitor) }

pub fn new() -> SharedState<Sea> { shared_state.new(Sea {}, Sea.visit_tables) }

// What a player's task waits on, to hear that their pod has said something.
pub fn news_of(pod_name: Str) -> tasks.Notify { output_added.derive_from_text(pod_name) }

pub fn Sea.join(edit self, edit tx: Tx, player: Identity) {
  @pods.get_or_insert(player.pod, Pod.new(10s)).join(player.name)
  @settle(edit tx, player.pod)
}

pub fn Sea.leave(edit self, edit tx: Tx, player: Identity) {
  edit left = @pods.get_to_edit(player.pod) else return
  left.leave(player.name)
  @settle(edit tx, player.pod)
}

// Follows every change to a pod.
fn Sea.settle(edit self, edit tx: Tx, pod_name: Str) {
  if @pods.at(pod_name).roster.is_empty() { return @pods.remove(pod_name) }
  tx.wake_all(news_of(pod_name))
}

pub fn Sea.has_output(self, player: Identity) -> Bool {
  @pods.at(player.pod).roster.has_output(player.name)
}

pub fn Sea.take_outbox(edit self, player: Identity) -> Outbox {
  @pods.at_to_edit(player.pod).roster.take_outbox(player.name)
}
