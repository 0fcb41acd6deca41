# Last Whale Asleep

A party game for one to eight friends, served over plain TCP. You're a ring of sperm whales, asleep
on your tails and drifting toward the air. You stay under by blowing bubbles beneath each other.

```
                 SNORT!
                  \|/
~~~~~~~~~~~~~~~~~(O##)=<~~~~~~~~~~~~~~~~~~~
 +40              o o o             .---.
 +20                          z     |- -|
 +12        z              .---.    |###|
  +8     .---.             |- -|     \#/
  +6     |- -|             |###|    _/^\_
  +5     |###|              \#/
  +4      \#/              _/^\_
  +3     _/^\_
  +2       o
         Gnash     Ann    Mildred   Moby
depth      4        0        3        1
breath   OOO..    awake    OOO..    OOOOO
dreams    22       14       36       72
total     22       14       36       72
```

## Running it

    stet build
    tmp/main --listen 127.0.0.1:4000

Listen on `0.0.0.0:4000` to let other machines in. `--turn 15s` gives more time to choose than the
usual 10 seconds. `--seed 7` fixes the starting depths, which are otherwise random.

Each player connects with a line-by-line client, such as `nc 127.0.0.1 4000`, and types a name.
Friends who want a pod to themselves add the same word, as in `ann@reef`. Then anyone types `start`.
Computer whales bring the pod up to four: greedy Moby, spiteful Gnash and timid Mildred.

## Playing
A night is three naps, and takes about three minutes. The most dreams at dawn wins.

- Each turn, every sleeper drifts up a step, and then scores the dreams in the margin beside its nose.
- Each bubble sinks you a step, and lifts the nearest sleeper on that side. You get five a nap.
- Touch the air and you wake, lose half of this nap's dreams, and can only heckle until the next.
- A nap ends when at most one whale is asleep. That one keeps all of its dreams.

| Type | To |
|-|-|
| `l2`, `r1`, `2 left`, `r` | secretly blow that many bubbles, or one |
| `0` | hold your breath, as saying nothing does |
| `say not me!` | plead with the pod |
| `tell bob get her` | whisper to one player |
| `start`, `look`, `help`, `quit` | begin a night, see the picture or the rules again, or leave |

You can change your choice until the turn ends, which is when time's up or everyone has chosen.

## What's proved, and what isn't
**Proved,** for the code that plays a turn and a night:
- A sleeper moves by just the drift, its own bubbles and those that its neighbors aimed at it. So
  bubbles never make or destroy depth.
- Each bubble costs one breath, and no turn gives any back. A new nap refills it.
- Shallower always scores more. Waking costs half of this nap's dreams, and none from earlier naps.
- Whatever the seed, every whale starts once at each of the depths 4, 5 and 6.
- Two players' choices make the same ballot in either order, and an empty slot in it blows nothing.
- Making a choice sends nothing to any other player. Only the end of a turn reads the choices, and
  the clock ends no turn early unless the game finds that it has them all.
- A computer whale never blows more than it has.

**Checked on every turn:** that no choice is for more breath than its whale has.

**Only tested:** reading commands, putting a player's choice in the right seat, finding that
everyone has chosen, the timing, the picture and the story, chat, coming and going, that a seed
repeats its night, and that a silent or slow player holds up nobody. A script plays 25 full pods at
once over real sockets.
