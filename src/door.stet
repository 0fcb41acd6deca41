// The name prompt: what it says, and how it reads the answers. `Sea.join` takes each answer to its
// pod, whose `Places` gives a newcomer a place, gives one back for its code, or refuses.
import shared_state
import unicode
import server/listener
import ./codes { Code }
import ./names { Identity }
import ./places { JoinRefusal }
import ./sea { Player, Sea, Shared }

const greeting = """
  ~~~~~~~~~~~~~~~~~~~~  LAST WHALE ASLEEP  ~~~~~~~~~~~~~~~~~~~~
  What's your name? (For a pod of your own, add one: ann@reef)

  """

const one_word = "one word of up to {names.max_length} letters or digits"
const name_rule = "A name is {one_word}, and so is a pod's. Yours?\n"
const pod_rule = "A pod's name is {one_word}. Try again, as in: ann@reef\n"

// Who a line asks to be and in which pod, or what's wrong with it.
type Reading = asks(Identity, Code?) | bad_name(pod_name: Text) | bad_pod

// The pod that the next line is for, if it has no `@`.
fn Reading.pod_name(self) -> Text? {
  match self {
    :asks(asked, _) => asked.pod_name
    :bad_name(pod_name) => pod_name
    :bad_pod => none
  }
}

// Asks for a name until the player gives one that their pod accepts. They have their place from
// then on, so the caller mustn't wait before it has seen to their leaving.
pub fn admit(edit connection: listener.Connection, max_line_size: Size) -> Player {
  connection.send(greeting)
  var last_pod_name: Text? = names.main_pod
  loop {
    connection.mark_idle()
    line = connection.read_line(max_line_size).utf8_lossy()
    reading = shared_state.read(Shared, state => read(line, last_pod_name, state))
    last_pod_name = reading.pod_name()
    :asks(asked, code) = reading else {
      connection.send(if reading is :bad_pod { pod_rule } else { name_rule })
      continue
    }

    now = Clock.monotonic()
    player = shared_state.change(
      Shared,
      (state, tx) => state.join(edit tx, asked, code, now),
    ) catch refusal {
      connection.send("{explain(refusal, asked)}\n")
      continue
    }

    return player
  }
}

fn explain(refusal: JoinRefusal, asked: Identity) -> Text {
  match refusal {
    :name_taken => "That name is taken. Another?"
    :name_held => "That name is taken. If it's yours, add your code. Another?"
    :name_is_code => "That's a code. Put it after your name and pod, as in: ann@reef CODE"
    :pod_full => "That pod is full. For another, type {asked.name}@ and any word."
  }
}

// Reads `ann` or `ann@reef`, and any code that comes with it.
fn read(line: Str, last_pod_name: Text?, state: Sea) -> Reading {
  // Once a pod is refused, so is every line until one names another.
  claim if last_pod_name is none and not line.has('@') { result is :bad_pod }

  (who, after_at) = line.cut('@')
  destination = after_at else last_pod_name else return :bad_pod
  if with_own_code(who, destination, state) is some(reading) { return reading }

  // After a name that's held, anything else is a wrong code.
  (pod_name, after_pod) = cut_at_any_space(destination)
  if state.find(Identity { name: cut_at_any_space(who).0, pod_name }) is some(held) {
    return :asks(held, none)
  }

  if not after_pod.is_empty() and codes.parse(after_pod) is none { return :bad_pod }
  allowed = names.parse_pod(pod_name) else return :bad_pod
  name = names.parse(who) else return :bad_name(allowed)
  :asks(Identity { name, pod_name: allowed }, none)
}

// Finds a held place's own code at the end of the name or of the pod, with or without a space. Only
// its being right tells such a code from the rest of a name.
fn with_own_code(who: Str, destination: Str, state: Sea) -> Reading? {
  if codes.cut_last(who) is some((name, code)) {
    asked = Identity { name, pod_name: cut_at_any_space(destination).0 }
    if state.is_code_for(asked, code) { return :asks(asked, code) }
  }

  (pod_name, code) = try codes.cut_last(destination)
  asked = Identity { name: who, pod_name }
  if state.is_code_for(asked, code) { :asks(asked, code) } else { none }
}

// Returns the first word and the rest. Here a word ends at any of Unicode's spaces, even a
// full-width one, which doesn't end a word in a command.
fn cut_at_any_space(text: Str) -> (Str, Str) {
  (word, rest) = unicode.split_prefix_where(unicode.trim(text), c => not c.is_space())
  (word, unicode.trim(rest))
}
