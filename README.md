# Last Whale Asleep

A party game for one to eight friends, served over plain TCP. You're a ring of sperm whales, asleep
on your tails and drifting toward the air. You stay under by blowing bubbles beneath each other.

```
                 SNORT!
                  \|/
~~~~~~~~~~~~~~~~~(O##)=<~~~~~~~~~~~~~~~~~~~
 +40              o o o             .---.
 +20                          z     |- -|
 +12        z              .---.    |###|
  +8     .---.             |- -|     \#/
  +6     |- -|             |###|    _/^\_
  +5     |###|              \#/
  +4      \#/              _/^\_
  +3     _/^\_
  +2       o
         Gnash     Ann    Mildred   Moby
depth      4        0        3        1
breath   OOO..    awake    OOO..    OOOOO
dreams    22       14       36       72
total     22       14       36       72
```

## Running it

    stet build
    tmp/main --listen 127.0.0.1:4000

Listen on `0.0.0.0:4000` to let other machines in. `--turn 15s` gives more time to choose than the
usual 10 seconds. `--seed 7` fixes the starting depths, which are otherwise random.

Each player connects with a line-by-line client, such as `nc 127.0.0.1 4000`, and types a name.
Friends who want a pod to themselves add the same word, as in `ann@reef`. Then anyone types `start`.
Computer whales bring the pod up to four: greedy Moby, spiteful Gnash and timid Mildred.

A name is up to 16 letters or digits, in any script. Look-alike letters pass, so `Moby` with a
Cyrillic o is free. Vowel signs and other marks don't, so most Hindi and Thai names are refused.

## Coming back
As you join, you alone are told a line such as `If you're cut off, come back as: bob@reef K7DM3XWA`,
and `help` shows it again. Connect and type `bob@reef K7DM3XWA` in place of a name, and you have your
place back, with your whale and any choice that you'd made. Your old connection is closed if it's
still open. Keep the code to yourself, since anyone who has it can do the same.

If you leave during a night, your whale is kept until dawn, so long as someone is still in the pod.
If you lose your code, you can use another name, or wait for dawn.

Nothing limits guesses at a code. There are 150 billion codes, and a flood on the server's own
machine tried 400,000 a second. That's one chance in 1,600 of a given player's code over a night, or
one in 100 over an hour.

## Playing
A night is three naps, and takes three or four minutes. The most dreams at dawn wins.

- Each turn, every sleeper drifts up a step, and then scores the dreams in the margin beside its nose.
- Each bubble sinks you a step, and lifts the nearest sleeper on that side. You get five a nap.
- Touch the air and you wake, lose half of this nap's dreams, and can only heckle and bet until the next.
- A nap ends when at most one whale is asleep. That one keeps all of its dreams.

| Type | To |
|-|-|
| `l2`, `r1`, `2 left`, `r` | secretly blow that many bubbles, or one |
| `0` | hold your breath, as saying nothing does |
| `tl`, `tr`, `truce bob` | offer a truce to the nearest sleeper on that side, or by name |
| `bet bob` | pick the last whale asleep, once you've woken |
| `say not me!` | plead with the pod |
| `tell bob get her` | whisper to one player |
| `start`, `look`, `help`, `quit` | begin a night, see the picture or the rules again, or leave |

You can change your choice until time's up. But if you're the only player asleep, the turn ends as
soon as you choose.

## Truces
- Everyone hears an offer at once. It stands for this turn and the next, and isn't your choice.
- If two neighbors' offers both stand as a turn ends, they have a truce from the next turn on. You
  can have one on each side, and the picture's `truce` row points to each whale's partners.
- Blowing any bubbles beneath a partner is betrayal. They work as usual, and the truce ends. After
  that turn's scoring and waking, you pay your victim a quarter of your dreams from this nap,
  rounded down. Your prompt warns you, and nobody else knows until the reveal.
- A truce or an offer also ends when either whale wakes, or fewer than three are asleep.
- Dawn names the most treacherous.

Computer whales deal only with players. They answer at the reveal, and may offer as they plead.

| Whale | Agrees | Betrays |
|-|-|-|
| Mildred | always | only when cornered: at depth 1, with a partner on each side |
| Moby | if he began the turn at depth 3 or less | when cornered, and in up to 35% of turns a partner with more dreams this nap |
| Gnash | always | when cornered, and in 65% of turns a partner at depth 3 or less whom he could launch |

But betray one, and until dawn it refuses you, and aims every bubble at you while you're neighbors.

## Bets
- Once your whale has woken, bet on any sleeper to be the last, even a computer whale. It's just for
  glory, and computer whales neither bet nor care.
- You can bet in a turn, or in the pause between two. Everyone hears it at once.
- A bet on another sleeper replaces your old one. A flood of changes is cut short, as chat is.
- A bet ends silently when its whale wakes, and after the nap. Leaving doesn't end it.
- The nap ends by naming those who were right, and when: `Called it: dan (turn 4) and ann (turn 6).`

## What's proved, and what isn't
**Proved, for a turn and a night:**
- A sleeper moves by just the drift, its own bubbles and those that its neighbors aimed at it. So
  bubbles never make or destroy depth.
- Shallower always scores more. Waking costs half of this nap's dreams, and none from earlier naps.
- **Betrayal only moves this nap's dreams.** Just those who blew beneath a partner pay. Each pays
  its victim a quarter of what it had after scoring and waking, rounded down, whatever else is paid
  in that turn. No dreams are made or destroyed, and no depth, breath or earlier nap is touched.
- Whatever the seed, every whale starts once at each of the depths 4, 5 and 6.
- A whale's total at dawn is the sum of what it had as each of the three naps ended.

**Proved, for a pod, whatever its players do:**
- **Your choice counts.** Everyone who's there at the start gets a whale, and a name leads to no
  other. During a turn, a sleeper's choice is accepted if it has the breath, and goes in its own
  seat alone. A refused choice, and every other command, leaves the choices as they were. The turn
  plays just those choices, a silent player blows nothing, and no choice is kept for the next turn.
- **Spent breath stays spent.** Each bubble costs one breath, and nobody blows more than they have,
  not even a computer whale. Only a new nap gives any back. Leaving, returning or `start` doesn't.
- **Choices are secret.** Until a turn ends, nothing that a player, a watcher or a newcomer is sent
  depends on what anyone else has chosen, not even a refusal. Only the end of a turn opens the
  ballot, and no player's choice is in it yet when the computer whales make theirs. A betrayal is a
  choice, so all of that holds for it too, whatever truces are offered meanwhile.
- **You pay only for a truce that you offered,** and that bound you before the turn began. A truce
  binds both whales or neither, and begins only as a turn ends. That it's announced then is only
  tested. An offer leaves the whales, the choices, the clock and your chat allowance as they were.
- **Bets are just for glory.** One leaves every whale, truce and choice, the clock and your chat
  allowance as they were.
- **You win only by a bet that you placed in this nap.** Nothing but your own `bet` places or changes
  one, and only while you're awake and your pick is asleep. Each nap begins with none, and leaving
  drops none. The winners are just those whose last bet is on the only whale still asleep. That the
  nap's last line names them is only tested.
- **A place is its code's.** One is held for everyone who's in the pod, and until dawn for everyone
  who has a whale, and its code stays the same meanwhile. That code always moves it to a new
  connection, even in a full pod. Nothing else does, no newcomer gets a whale in mid-night, and a
  wrong code changes nothing. The move leaves the game, the clock and the allowance as they were.
- **A code is put into words only as its own player's reminder,** which goes to them alone.
- **A whisper** reaches nobody but its speaker and its listener.
- **Typing first gives no advantage.** In either order, two players' choices leave the same game,
  and everyone is told the same. Nobody else can change when a sleeping player's turn ends.
- **Every turn and night ends.** Nobody can move a deadline. When the clock wakes a pod whose time
  is up, it moves on, and doesn't panic. A turn ends early just if no player is asleep, or only one
  is and has chosen. A nap has at most 11 turns, and a night at most 69 turns and pauses.

**Where the proofs stop:**
- They end at the pod, and at the gate that ignores a replaced connection's changes to it. Passing it
  each line under the right name, waking it on time and sending what it says to the newest connection
  are only tested. So is dropping it when its last player leaves, which ends its night and its places.
- A code can be guessed, at the odds given above, or given away in chat. That codes are
  random, and that the line to come back with is read rightly, are only tested.
- They're about the numbers. That the picture, the story and the scores print them rightly is only
  tested.
- A player who isn't asleep can tell from the clock whether the only one who is has chosen yet.
- The proof of secrecy covers the commands that are listed in src/fairness.stet. Anything else that
  a pod is given to do fails the proofs if it sends something in mid-turn.
- They take the libraries at their word, including on which names are the same, and suppose that
  memory doesn't run out.

**Checked as it runs, as well as proved:** that no choice is for more breath than its whale has.

**Also only tested:** that two offers do make a truce, when offers and truces end, that the order of
offers doesn't matter, who's named most treacherous, and that a night in which no player offers is
as it was before truces. So are the wording and order of a bet's refusals, that a whole night goes
the same with bets as without, reading commands, the length of the pauses, how the computer whales
play, deal and talk, freeing a leaver's name, closing an old connection, the limits on chat, changes
of bet, arrivals, returns and lines, which names are allowed, that a seed repeats its night, and
that a slow reader holds up nobody. An independent referee checks whole nights on a simulated
network, with players who choose, offer truces, drop out and return at random. It also checks nights
of random bets, without the network. Over real sockets, one script plays 25 full pods at once, and
another has a full pod come back past connections that have stopped reading.
