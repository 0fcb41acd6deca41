// Has the system drop a connection whose link has died. A player may stay silent for any time, so
// only TCP's own acknowledgments can tell a dead link from a quiet one.
import net
import sockets { OptionValue, SocketOption }

// How long text or a probe may go unacknowledged. TCP doubles its wait between tries, so it may
// take a minute to find a link that was down for half of one. And text that's sent just before the
// probes would give up starts the count again, so a dead link may last twice this long.
const patience = 75s

const settings: List<(SocketOption, OptionValue)> = [
  (:user_timeout, :time(patience)),
  (:keepalive_idle, :time(20s)),
  (:keepalive_interval, :time(5s)),
]

pub fn drop_when_dead(socket: net.Conn) {
  for (option, value) in settings {
    if Sockets.set_option(socket, option, value) is :failed(why) and why is not :closed {
      Log.line("couldn't set {option.name}, so a dead link may linger: {why}")
    }
  }
}
