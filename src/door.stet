// Reads a line that's typed at the name prompt: who it asks to be, and in which pod.
import unicode
import ./codes { Code }
import ./names { Identity }
import ./sea { Sea }

pub type Reading = asks(Identity, Code?) | bad_name(pod: Text) | bad_pod

// The pod that the next line is for, if it has no `@`.
pub fn Reading.pod(self) -> Text? {
  match self {
    :asks(asked, _) => asked.pod
    :bad_name(pod) => pod
    :bad_pod => none
  }
}

fn first_word(text: Str) -> (Str, Str) {
  (word, rest) = unicode.split_prefix_where(unicode.trim(text), c => not c.is_space())
  (word, unicode.trim(rest))
}

// Reads `ann`, `ann@reef` or `ann@reef CODE`.
pub fn read(line: Str, last_pod: Text?, state: Sea) -> Reading {
  // Once a pod is refused, so is every line until one names another.
  claim if last_pod is none and not line.has('@') { result is :bad_pod }

  (who, after_at) = line.cut('@')
  (pod, after_pod) = first_word(after_at else last_pod else return :bad_pod)
  code = codes.parse(after_pod)

  // After a name that's held, anything is a try at its code. Otherwise it may be the rest of a
  // pod's name.
  is_held = state.find(Identity { name: who, pod }) is not none
  if code is none and not after_pod.is_empty() and not is_held { return :bad_pod }
  allowed = names.parse_pod(pod) else return :bad_pod
  name = names.parse(who) else return :bad_name(allowed)
  :asks(Identity { name, pod: allowed }, code)
}
