// A woken player's bet. bets.stet has the rules.
part of pod

pub fn Pod.bet(edit self, name: Str, on: Str, now: MonotonicTime) {
  claim never panics

  // It changes no whale, truce or choice, costs no chat and never moves the clock.
  claim if old @play is some(before) {
    @play is some(after) and identical(after, Play { ..before, bets: after.bets })
  } else {
    @play is none
  }

  claim @due_at() == (old self).due_at()
  claim every player: Text {
    @places.allowance_of(player) == (old @places).allowance_of(player)
  }

  // It's placed for nobody but this player, who has woken, and is on the sleeper that they named.
  claim every seat: Int {
    if @latest_bet(seat) != (old self).latest_bet(seat) {
      old @play is some(play)
        and play.game.seat_of(name) == seat
        and play.game.night.whales[seat].depth <= 0
        and @latest_bet(seat) is some(bet)
        and play.game.seat_of(on) == bet.on
        and play.game.night.whales[bet.on].depth > 0
        and bet.turn == play.game.night.turns_played + 1
    }
  }

  // While a nap is under way, a woken player's first new pick for a turn always counts.
  claim if old @play is some(play)
      and play.phase is not :settling
      and play.game.night.whales.count(whale => whale.depth > 0) >= 2
      and play.game.seat_of(name) is some(seat)
      and play.game.night.whales[seat].depth <= 0
      and play.game.seat_of(on) is some(pick)
      and play.game.night.whales[pick].depth > 0
      and (old self).latest_bet(seat)?.on != pick
      and (old self).latest_bet(seat)?.turn != play.game.night.turns_played + 1 {
    @latest_bet(seat)?.on == pick
  }

  // One that changes nothing is told to nobody else.
  claim if identical(@play, old @play) { @roster.has_told_only(name, old @roster) }

  edit play = @play else return @roster.tell(name, no_night)
  deliver(edit @roster, name, play.bet(name, on, edit @places, now))
}

fn Play.bet(edit self, name: Str, on: Str, edit held: Places, now: MonotonicTime) -> Reply {
  proved require @can_go_on()

  seat = @betting_seat(name) catch why { return :to_player(why.message) }
  pick = @bets.check(@game.night.whales, seat, @game.seat_of(on)) catch refusal {
    return :to_player(refusal.message)
  }

  // A turn counts as played from its reveal on, so in a pause this is the next one.
  turn = @game.night.turns_played + 1

  // Everyone reads each bet, so changes without end would flood a slow reader out of the game.
  if @bets.has_placed_for(seat, turn) and not held.try_change_bet(name, now) {
    return :to_player("Too many bets at once, so that didn't count.")
  }

  @bets.place(seat, Bet { on: pick, turn })
  :to_everyone(story.bet(name, @game.seats[pick].name))
}

// The seat of a player whose nap is under way, in a turn or in a pause between two.
fn Play.betting_seat(self, name: Str) -> Size {
  seat = @game.seat_of(name) else fail Sidelined.watching
  if @phase is :settling or @game.night.is_nap_over() { fail Sidelined.between_turns }
  seat
}
