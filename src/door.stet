// Reads a line that's typed at the name prompt: who it asks to be, and in which pod.
import unicode
import ./codes { Code }
import ./names { Identity }
import ./sea { Sea }

pub type Reading = asks(Identity, Code?) | bad_name(pod_name: Text) | bad_pod

// The pod that the next line is for, if it has no `@`.
pub fn Reading.pod_name(self) -> Text? {
  match self {
    :asks(asked, _) => asked.pod_name
    :bad_name(pod_name) => pod_name
    :bad_pod => none
  }
}

// Returns the first word and the rest. Here a word ends at any of Unicode's spaces, even a
// full-width one, which doesn't end a word in a command.
fn cut_at_any_space(text: Str) -> (Str, Str) {
  (word, rest) = unicode.split_prefix_where(unicode.trim(text), c => not c.is_space())
  (word, unicode.trim(rest))
}

// Finds a held place's own code at the end of the name or of the pod, with or without a space. Only
// its being right tells such a code from the rest of a name.
fn with_own_code(who: Str, destination: Str, state: Sea) -> Reading? {
  if codes.cut_last(who) is some((name, code)) {
    asked = Identity { name, pod_name: cut_at_any_space(destination).0 }
    if state.is_code_for(asked, code) { return :asks(asked, code) }
  }

  (pod_name, code) = try codes.cut_last(destination)
  asked = Identity { name: who, pod_name }
  if state.is_code_for(asked, code) { :asks(asked, code) } else { none }
}

// Reads `ann` or `ann@reef`, and any code that comes with it.
pub fn read(line: Str, last_pod_name: Text?, state: Sea) -> Reading {
  // Once a pod is refused, so is every line until one names another.
  claim if last_pod_name is none and not line.has('@') { result is :bad_pod }

  (who, after_at) = line.cut('@')
  destination = after_at else last_pod_name else return :bad_pod
  if with_own_code(who, destination, state) is some(reading) { return reading }

  // After a name that's held, anything else is a wrong code.
  (pod_name, after_pod) = cut_at_any_space(destination)
  if state.find(Identity { name: cut_at_any_space(who).0, pod_name }) is some(held) {
    return :asks(held, none)
  }

  if not after_pod.is_empty() and codes.parse(after_pod) is none { return :bad_pod }
  allowed = names.parse_pod(pod_name) else return :bad_pod
  name = names.parse(who) else return :bad_name(allowed)
  :asks(Identity { name, pod_name: allowed }, none)
}
