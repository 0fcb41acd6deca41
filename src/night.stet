// A whole game, as numbers: three naps, and the dreams that each whale keeps from them.
import random
import ./nap { Blow, StartDepth, Whale }

pub const nap_count = 3

// Every turn costs a sleeper a step of depth or a bubble of breath, and it has only so many of
// each.
pub const max_turns = nap.deepest_start + nap.full_breath

// A deep start is a plain advantage, so every whale gets each of these once. The seed sets the
// order.
const start_depths: [StartDepth; nap_count] = [4, 5, 6]

pub type Night {
  starts: List<[StartDepth; nap_count]>,
  pub readonly nap_index: Int where 0 <= it < nap_count,
  pub readonly turns_played: Int,  // in this nap
  pub readonly whales: List<Whale>,
  pub readonly banked: List<Int>,  // each whale's dreams from earlier naps
  past_naps: ProofOnly<List<List<Whale>>> = proof_only([]),  // the whales, as each one ended
}
  claim @whales.size == @starts.size and @banked.size == @starts.size
  // The seed favors nobody.
  claim every depths in @starts { is_permutation(depths, start_depths) }
  // Fines move dreams about, so it's the pod as a whole that can have only so many.
  claim @whales.sum(whale => whale.prospects()) <= @starts.size * nap.max_dreams
  claim every dreams in @banked { 0 <= dreams <= @nap_index * @starts.size * nap.max_dreams }
  // No nap can be dragged out.
  claim 0 <= @turns_played <= max_turns
  claim every whale in @whales {
    if whale.depth > 0 { whale.depth + whale.breath + @turns_played <= max_turns }
  }
  // What's banked is what each whale had as each earlier nap ended, and that record only grows.
  claim @past_naps.size == @nap_index
  claim every whales in @past_naps { whales.size == @starts.size and nap.is_over(whales) }
  claim every seat, dreams in @banked { dreams == dreams_in(@past_naps, seat) }
  claim every method {
    @past_naps == old @past_naps or @past_naps == old @past_naps + [old @whales]
  }

spec fn dreams_in(naps: [List<Whale>], seat: Int) -> Int {
  naps.sum(whales => whales.get(seat)?.dreams else 0)
}

pub fn Night.new(whale_count: Size, edit rng: random.Rng) -> Night {
  claim result.whales.size == whale_count and result.nap_index == 0
  claim result.turns_played == 0
  claim every seat, whale in result.whales {
    whale == Whale.new(result.starts[seat][0]) and result.banked[seat] == 0
  }

  var starts = List<[StartDepth; nap_count]>()
  for _ in 0..whale_count {
    var depths = start_depths
    rng.shuffle(edit depths)
    starts.push(depths)
  }

  Night {
    whales: starts.map(depths => Whale.new(depths[0])),
    starts,
    nap_index: 0,
    turns_played: 0,
    banked: List.filled(whale_count, 0),
  }
}

pub fn Night.is_nap_over(self) -> Bool { nap.is_over(@whales) }

pub fn Night.is_over(self) -> Bool { @is_nap_over() and @nap_index == nap_count - 1 }

// Each requirement is stated twice. The proved one makes every caller prove it, but never runs. The
// plain one is checked as it runs, which also covers a test, or a build that wasn't proved.
pub fn Night.play_turn(edit self, blows: [Blow]) {
  require not @is_nap_over(), nap.are_allowed(@whales, blows)
  proved require not @is_nap_over(), nap.are_allowed(@whales, blows)
  claim @whales == nap.play_turn(old @whales, blows)
  claim @turns_played == old @turns_played + 1

  // Nothing in this nap can touch the dreams of an earlier one.
  claim @banked == old @banked and @nap_index == old @nap_index and @starts == old @starts

  @whales = nap.play_turn(@whales, blows)
  @turns_played += 1
}

pub fn Night.pay_fines(edit self, victims: [Size?]) {
  proved require nap.are_victims(victims, @whales.size)
  claim @whales == nap.pay_fines(old @whales, victims)

  // A fine never reaches the dreams of an earlier nap.
  claim @banked == old @banked and @nap_index == old @nap_index
  claim @turns_played == old @turns_played and @starts == old @starts

  @whales = nap.pay_fines(@whales, victims)
}

// Its requirements are both checked and proved, as `play_turn`'s are.
pub fn Night.begin_next_nap(edit self) {
  require @is_nap_over(), not @is_over()
  proved require @is_nap_over(), not @is_over()
  claim @nap_index == old @nap_index + 1 and @turns_played == 0 and @starts == old @starts
  claim every seat, whale in @whales { whale == Whale.new(@starts[seat][@nap_index]) }
  claim every seat, dreams in @banked { dreams == (old @banked)[seat] + (old @whales)[seat].dreams }

  @banked = @totals()
  @past_naps = proof_only(@past_naps + [@whales])
  @nap_index += 1
  @turns_played = 0
  @whales = @starts.map(depths => Whale.new(depths[@nap_index]))
}

// Each whale's dreams so far, counting this nap's.
pub fn Night.totals(self) -> List<Int> {
  claim result.size == @whales.size
  claim every seat, total in result { total == @banked[seat] + @whales[seat].dreams }
  claim every total in result { total >= 0 }

  // At dawn, a score is the sum of the three naps.
  claim if @is_over() {
    every seat, total in result {
      total == @past_naps[0][seat].dreams + @past_naps[1][seat].dreams + @whales[seat].dreams
    }
  }

  List.filled_by(@whales.size, seat => @banked[seat] + @whales[seat].dreams)
}
