// Starts a night, and moves it on from phase to phase until dawn.
part of pod

pub fn Pod.start(edit self, name: Str, rng: random.Rng, now: MonotonicTime) {
  claim if old @play is not none { identical(@play, old @play) }

  claim if old @play is none and @turn_time >= 0s {
    @play is some(play) and play.phase_ends <= now + @turn_time
  }

  // Everyone who's here gets a whale.
  claim if old @play is none {
    @play is some(play)
      and every player in (old @roster).names() { play.game.seat_of(player) is not none }
  }

  if @is_playing() { return @roster.tell(name, "A night is already under way.") }
  dealt = Game.new(@roster.names(), rng)
  @roster.tell_everyone("\n{name} yawns, and the pod tips upright: {dealt.names().join(", ")}.")
  @roster.tell_everyone("It's a ring, so the two ends are neighbors.")
  remind_everyone(edit @roster, @places)
  @play = Play {
    bets: Bets.new(dealt.seats.size),
    game: dealt,
    phase: :settling,
    phase_ends: now + @turn_time * 3 / 10,
  }
}

// When the game next moves on by itself, or none if there's no game.
pub fn Pod.due_at(self) -> MonotonicTime? {
  claim (result is not none) == @is_playing()
  claim if result is some(due) { @play is some(play) and due <= play.phase_ends }

  play = try @play
  if play.can_end_early() { MonotonicTime.distant_past() } else { play.phase_ends }
}

// A turn ends early only if no player is asleep, or just one is and has chosen. If it ended once
// several had all chosen, only those who typed first could change their minds.
fn Play.can_end_early(self) -> Bool {
  proved require @can_go_on()
  claim result
    == (@phase is :choosing(choices) and every seat in 0..@game.seats.size {
      if @game.is_sleeping_player(seat) {
        choices.slots()[seat] is not none and every other in 0..@game.seats.size {
          other == seat or not @game.is_sleeping_player(other)
        }
      }
    })

  :choosing(choices) = @phase else return false
  var has_seen_player = false
  for seat in 0..@game.seats.size {
    if not @game.is_sleeping_player(seat) { continue }
    if has_seen_player or not choices.has_chosen(seat) { return false }
    has_seen_player = true
  }

  true
}

// Moves on to the next phase, if it's time.
pub fn Pod.advance(edit self, now: MonotonicTime) {
  // The metronome wouldn't try again, so a panic here would stall the pod for good.
  claim never panics
  claim terminates

  // No turn is cut short while a player might still choose.
  claim if old @play is some(before) and now < before.phase_ends {
    before.can_end_early() or identical(self, old self)
  }

  // Nobody can hold up a phase whose time has come, or a turn that can end early. A turn gets
  // its full time, and no pause is longer.
  claim if old @play is some(before) and (now >= before.phase_ends or before.can_end_early()) {
    @phases_left() < (old self).phases_left()
  }

  claim if @play is some(after) and not identical(self, old self) and @turn_time >= 0s {
    if after.phase is :choosing(_) {
      after.phase_ends == now + @turn_time
    } else {
      after.phase_ends <= now + @turn_time
    }
  }

  // What's played is the ballot as it stood, and that's the only way for a turn to end.
  claim if old @play is some(before) and before.phase is :choosing(choices) {
    identical(self, old self)
      or (@play is some(after)
        and after.phase is :revealing
        and after.game.night.whales == before.game.whales_after(choices.open()))
  }

  // Between turns, no whale moves, dreams or breathes until the next nap.
  claim if old @play is some(before) and before.phase is not :choosing(_) and @play is some(after) {
    identical(after.game.night, before.game.night)
      or after.game.night.nap_index > before.game.night.nap_index
  }

  // Each turn begins with no player's choice made.
  claim if (old self).slots().is_empty() and @play is some(after) {
    every seat, choice in @slots() {
      choice is none or after.game.seats[seat].computer is not none
    }
  }

  if not (@due_at() is some(due) and due <= now) { return }
  edit play = @play else panic("only a game falls due")
  match play.phase {
    :settling => {
      if play.game.night.is_nap_over() {
        play.game.begin_next_nap()
        play.bets = Bets.new(play.game.seats.size)
      }

      @roster.tell_everyone("\n=== Nap {play.game.night.nap_index + 1} of {night.nap_count} ===")
      play.begin_turn(edit @roster, now + @turn_time, now)
    }
    :choosing(choices) => {
      @roster.tell_everyone(play.game.end_turn(choices))
      play.enter(:revealing, now + @turn_time * 3 / 10)
    }
    :revealing if not play.game.night.is_nap_over() => {
      play.begin_turn(edit @roster, now + @turn_time, now)
    }
    :revealing => {
      callers = story.called_it(play.game.names(), play.bets.won(play.game.night.whales))
      @roster.tell_everyone("{play.game.draw()}\n{play.game.nap_ending()}{callers}")
      if not play.game.night.is_over() { return play.enter(:settling, now + @turn_time / 2) }
      @roster.tell_everyone("{play.game.dawn()}\nType start for another night.")
      @play = none
      @places.keep_only(@roster.names())
    }
  }
}

fn Play.enter(edit self, take phase: Phase, ends: MonotonicTime) {
  @phase = phase
  @phase_ends = ends
}

fn Play.begin_turn(edit self, edit present: Roster, ends: MonotonicTime, now: MonotonicTime) {
  proved require not @game.night.is_nap_over(), @bets.seat_count() == @game.seats.size
  claim @can_go_on() and @phase is :choosing(_) and @phase_ends == ends
  claim identical(@game.night, (old @game).night)

  choices = @game.begin_turn()
  @enter(:choosing(choices), ends)
  present.tell_everyone(@game.draw())
  for line in @game.plead_and_offer() { present.tell_everyone(line) }
  for name in present.names() { present.tell(name, @prompt(name, now)) }
}
