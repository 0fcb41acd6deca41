// The people who are connected to one pod, and what each has yet to be sent. Only a player's own
// task writes to their socket, so a slow reader holds up nobody else.
import ./computer
import ./names

// Eight whales fit side by side in 80 columns.
pub const max_players = 8
const max_outbox_size = 64 << 10
const farewell = "You fell too far behind. Goodbye.\n"

// If `is_last` is set, the player's connection ends after this text.
pub data Outbox { text: Text = "", is_last: Bool = false }

data Member { name: Text, outbox: Outbox = Outbox {} }

pub type Roster { members: List<Member> = [] }
  claim @members.size <= max_players
  // A name is what leads to a player's whale, so it's nobody else's.
  claim every member in @members { not computer.has_name(member.name) }
  claim every at, member in @members {
    every other in 0..at { not names.are_same(@members[other].name, member.name) }
  }
  // This follows from the last, but spares a proof from looking into how names are compared.
  claim every at, member in @members {
    every other in 0..at { @members[other].name != member.name }
  }

pub fn Roster.new() -> Roster { Roster {} }

// An outbox, for claims.
pub spec data Unsent { text: [u8], is_last: Bool }

spec fn Outbox.unsent(self) -> Unsent { Unsent { text: @text, is_last: @is_last } }

// What's waiting for this player, or none if they aren't here.
pub spec fn Roster.unsent(self, name: Str) -> Unsent? {
  opaque
  at = try @members.find_where(member => member.name == name)
  @members[at].outbox.unsent()
}

pub spec fn with_line(waiting: Unsent?, line: Str) -> Unsent? {
  opaque
  was = try waiting
  if was.is_last { return was }
  is_last = was.text.size + line.size >= max_outbox_size
  Unsent { text: was.text + if is_last { farewell } else { line + "\n" }, is_last }
}

fn Outbox.add_line(edit self, line: Str) {
  claim @unsent() == with_line((old self).unsent(), line)

  if @is_last { return }
  @is_last = @text.size + line.size >= max_outbox_size
  @text.add(if @is_last { farewell } else { "{line}\n" })
}

pub fn Roster.names(self) -> List<Text> { @members.map(member => member.name) }

pub fn Roster.is_empty(self) -> Bool { @members.is_empty() }

// Returns a player's name as they spelled it.
pub fn Roster.find(self, typed: Str) -> Text? {
  claim result == @names().first_where(name => names.are_same(name, typed))

  @members.first_where(member => names.are_same(member.name, typed))?.name
}

// It's `Places` that decides who gets in.
pub fn Roster.add(edit self, name: Str) {
  proved require @names().size < max_players, not computer.has_name(name)
  proved require every player in @names() { player != name and not names.are_same(player, name) }
  claim @names() == (old self).names() + [name]
  claim every player: Text {
    @unsent(player)
      == if player == name {
        Unsent { text: "", is_last: false }
      } else {
        (old self).unsent(player)
      }
  }

  @members.push(Member { name })
}

pub fn Roster.remove(edit self, name: Str) {
  claim @names() == (old self).names().filter(player => player != name)
  claim every player: Text {
    @unsent(player) == if player == name { none } else { (old self).unsent(player) }
  }

  @members.retain(member => member.name != name)
}

// Whether nobody but this player has been told anything since `earlier`.
pub spec fn Roster.has_told_only(self, name: Str, earlier: Roster) -> Bool {
  @members.size == earlier.members.size
    and every at, member in earlier.members { member.name == name or @members[at] == member }
}

pub fn Roster.tell(edit self, name: Str, line: Str) {
  claim @has_told_only(name, old self) and @names() == (old self).names()
  claim every player: Text {
    @unsent(player)
      == if player == name {
        with_line((old self).unsent(player), line)
      } else {
        (old self).unsent(player)
      }
  }

  if edit @members.first_where(member => member.name == name) is some(member) {
    member.outbox.add_line(line)
  }
}

pub fn Roster.tell_everyone(edit self, line: Str) {
  claim @names() == (old self).names()
  claim every player: Text {
    @unsent(player) == with_line((old self).unsent(player), line)
  }

  for edit member in @members { member.outbox.add_line(line) }
}

pub fn Roster.has_output(self, name: Str) -> Bool {
  @members.any(member => member.name == name and not member.outbox.text.is_empty())
}

pub fn Roster.take_outbox(edit self, name: Str) -> Outbox {
  claim (old self).unsent(name) == result.unsent() and @names() == (old self).names()
  claim every player: Text {
    @unsent(player)
      == if player == name {
        Unsent { text: "", is_last: false }
      } else {
        (old self).unsent(player)
      }
  }

  edit member = @members.first_where(each => each.name == name) else panic("{name} isn't here")
  replace(edit member.outbox, Outbox {})
}

test "a player who falls too far behind is dropped, and the others miss nothing" {
  var roster = Roster.new()
  roster.add("ann")
  roster.add("bob")
  line = "z".repeat(1000)
  for _ in 0..100 {
    roster.tell_everyone(line)
    expect roster.take_outbox("bob") == Outbox { text: "{line}\n" }
  }

  behind = roster.take_outbox("ann")
  expect behind.is_last
  expect behind.text == "{line}\n".repeat(65) + "You fell too far behind. Goodbye.\n"
}
