// A whole night of random play, which a watcher follows and the referee checks.
import random
import server/scenarios { checkpoint, close, wait }
import ../main { with_server }
import ../referee { Choice }
import ./client { join, send, send_until, way_back }

type PlayerCount = Int where 1 <= it <= 7

// Reads on to the end of the next picture that the watcher is sent, and leaves the rest in
// `unread`.
fn next_picture(edit unread: Text) -> Text {
  if not unread.contains("\ntotal ") { unread.add(send_until("watcher", "", "\ntotal ")) }
  (above, rest) = unread.cut_text("\ntotal ")
  (totals, later) = (rest else "").cut('\n')
  picture = "{above}\ntotal {totals}"
  unread = "{later else ""}"
  picture
}

fn should_end_early(players: [Text], whales: [referee.Whale], chosen: Map<Text, Choice>) -> Bool {
  asleep = whales.filter(whale => whale.depth > 0 and players.has(whale.name))
  asleep.size <= 1 and asleep.all(whale => chosen.has(whale.name))
}

// Has players choose, drop out and come back at random during a turn. Returns the choices that
// count.
fn act_at_random(
  ways_back: Map<Text, Text>,
  whales: [referee.Whale],
  edit present: Set<Text>,
  edit rng: random.Rng,
) -> Map<Text, Choice> {
  players = ways_back.keys()
  var chosen = Map<Text, Choice>()
  for _ in 0..rng.below(8) {
    if should_end_early(players, whales, chosen) { break }
    name = players[rng.below(players.size)]
    me = whales.first_where(whale => whale.name == name) else panic("{name} has no whale")
    if present.add(name) {
      expect send(name, "{ways_back[name]}\n").contains("Your whale is yours again.")
    } else if rng.below(5) == 0 {
      present.swap_remove(name)
      close(name)
      wait(1s)  // The name of someone who has only just arrived is held that long.
    } else {
      choice = Choice {
        bubbles: [0, 1, 1, 2, 3, 6][rng.below(6)],
        side: ["left", "right"][rng.below(2)],
      }

      counts = me.depth > 0 and choice.bubbles <= me.breath
      expect send(name, "{choice.bubbles} {choice.side}\n").contains("(Secretly") == counts
      if counts {
        chosen[name] = if choice.bubbles > 0 { choice } else { Choice {} }
      }
    }
  }

  chosen
}

// Has players offer truces at random, and checks what each is told. It leaves `whales` as they are,
// since the referee hears of the offers from the watcher.
fn offer_at_random(present: Set<Text>, whales: [referee.Whale], news: Str, edit rng: random.Rng) {
  var known = copy whales
  referee.hear_offers(edit known, news)
  for seat, whale in whales {
    for side in ["left", "right"] {
      if not present.has(whale.name) or rng.below(2) == 0 { continue }
      answer = referee.answer_to_offer(known, seat, side)
      expect send(whale.name, "t{side[..1]}\n").ends_with("{answer}\n")
      referee.hear_offers(edit known, answer)
    }
  }
}

test "a whole night, as it's printed, agrees with a referee" (seed: u32, count: PlayerCount)
    with scenarios {
  with_server(seed: seed, () => {
    players = List.filled_by(count, i => "p{i}")
    ways_back = Map.of(players, name => (name, way_back(join(name))))
    _ = send(players[0], "start\n")
    _ = join("watcher")
    var present = Set.of(players)
    var rng = random.new(seed)
    var unread = ""
    var whales = List<referee.Whale>()
    for nap_index in 0..3 {
      paused = checkpoint().at
      picture = next_picture(edit unread)
      expect nap_index == 0 or 4900 < checkpoint().at - paused < 5100
      whales = referee.begin_nap(picture, whales)
      expect referee.rows_under(picture) == referee.expected_rows(whales)
      while referee.sleepers(whales).size > 1 {
        began = checkpoint().at
        if not should_end_early(players, whales, Map()) {
          offer_at_random(present, whales, unread, edit rng)
        }

        chosen = act_at_random(ways_back, whales, edit present, edit rng)
        acted = checkpoint().at
        story = next_picture(edit unread)

        // A turn takes 10 seconds unless it ends early, and the pause after it takes 3.
        ended = checkpoint().at
        expect if should_end_early(players, whales, chosen) {
          2900 < ended - acted < 3100
        } else {
          12_900 < ended - began < 13_100
        }

        for whale in whales.filter(each => each.depth > 0 and players.has(each.name)) {
          expect referee.revealed(story, whale.name) == (chosen.get(whale.name) else Choice {})
        }

        referee.hear_offers(edit whales, story)
        referee.play_turn(edit whales, story)
        expect referee.rows_under(story) == referee.expected_rows(whales)
      }
    }

    expect unread.contains("=== Dawn ===")
    expect unread.contains("at breakfast.\n{referee.most_treacherous(whales)}Type start")
    for whale in whales {
      expect unread.contains(" {whale.banked + whale.dreams}  {whale.name}\n")
    }
  })
}
