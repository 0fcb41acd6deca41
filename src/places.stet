// The places that one pod is holding, each under its player's name as they first spelled it.
import ./codes { Code }

data Place { code: Code }

pub type Places { pod_name: Text, held: Map<Text, Place> = Map() }

pub fn Places.new(pod_name: Str) -> Places { Places { pod_name } }

pub fn Places.add(edit self, name: Str, code: Code) { @held[name] = Place { code } }

pub fn Places.release(edit self, name: Str) { @held.retain((holder, _) => holder != name) }

// For this player's eyes only.
pub fn Places.reminder(self, name: Str) -> Text? {
  place = try @held.get(name)
  "If you're cut off, come back as: {name}@{@pod_name} {place.code.expose()}"
}
