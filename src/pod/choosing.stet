// A sleeper's secret choice for a turn.
part of pod

pub fn Pod.choose(edit self, name: Str, bubbles: u64, side: Side) {
  claim never panics
  claim @roster.has_told_only(name, old @roster)
  claim @is_same_but_for_choices(old self)

  // During a turn, a sleeper's choice counts if it has the breath, and goes in its own slot alone.
  // Any other is refused, and leaves the earlier one standing.
  claim if old @play is some(play)
      and play.phase is :choosing(_)
      and play.game.seat_of(name) is some(seat)
      and play.game.night.whales[seat].depth > 0
      and bubbles <= play.game.night.whales[seat].breath {
    @slots() == (old self).slots().with_item_at(seat, Blow { bubbles: Breath(bubbles), side })
  } else {
    identical(@play, old @play)
  }

  edit play = @play else return @roster.tell(name, no_night)
  deliver(edit @roster, name, play.choose(name, bubbles, side))
}

fn Play.choose(edit self, name: Str, bubbles: u64, side: Side) -> Reply {
  proved require @can_go_on()

  seat = @acting_seat(name) catch why { return :to_player(why.message) }
  :choosing(choices) = edit @phase else panic("a player acts only during a turn")
  whales = @game.night.whales
  if bubbles > whales[seat].breath { return :to_player(story.too_little_breath(whales[seat])) }

  blow = Blow { bubbles: Breath(bubbles), side }
  choices.cast(seat, blow)
  if bubbles == 0 { return :to_player(story.secretly_holds) }
  :to_player(story.secretly_blows(@game.names(), whales, @game.truces, seat, blow))
}
