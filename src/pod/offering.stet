// A player's offer of a truce. truces.stet has the rules.
part of pod

pub fn Pod.offer(edit self, name: Str, whom: Whom) {
  claim never panics

  // It commits no whale but this player's own.
  claim every seat: Int {
    every other: Int {
      if @commits_player(seat, other) and not (old self).commits_player(seat, other) {
        old @play is some(play) and play.game.seat_of(name) == seat
      }
    }
  }

  // It isn't a choice, costs no chat and never moves the clock.
  claim @slots() == (old self).slots() and @due_at() == (old self).due_at()
  claim identical(@places, old @places)
  claim if old @play is some(before) {
    @play is some(after)
      and identical(after.game.night, before.game.night)
      and after.phase_ends == before.phase_ends
  }

  // One that changes nothing is told to nobody else.
  claim if identical(@play, old @play) { @roster.has_told_only(name, old @roster) }

  edit play = @play else return @roster.tell(name, no_night)
  deliver(edit @roster, name, play.offer(name, whom))
}

fn Play.offer(edit self, name: Str, whom: Whom) -> Reply {
  seat = @acting_seat(name) catch why { return :to_player(why.message) }
  to = match whom {
    :beside(side) => nap.neighbor(@game.night.whales, seat, side)
    :named(other) => @game.seat_of(other)
  }

  news = @game.offer(seat, to) catch refusal { return :to_player(refusal.message) }
  :to_everyone(news)
}
