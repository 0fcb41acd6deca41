# Last Whale Asleep

This is the server for a party game that one to eight friends play over plain TCP. You're a ring of
sperm whales, asleep on your tails and drifting toward the air. The shallower you doze, the more you
dream, and you stay under by blowing bubbles beneath each other.

```
                 SNORT!
                  \|/
~~~~~~~~~~~~~~~~~(O##)=<~~~~~~~~~~~~~~~~~~~
 +40              o o o             .---.
 +20                          z     |- -|
 +12        z              .---.    |###|
  +8     .---.             |- -|     \#/
  +6     |- -|             |###|    _/^\_
  +5     |###|              \#/
  +4      \#/              _/^\_
  +3     _/^\_
  +2       o
         Gnash     Ann    Mildred   Moby
depth      4        0        3        1
breath   OOO..    awake    OOO..    OOOOO
dreams    22       14       36       72
total     22       14       36       72
```

## A first game
Build the server and start it. The seed fixes the deal, so its first night will be the one shown here.

    stet build
    tmp/main --listen 127.0.0.1:4000 --seed 7

In another terminal, connect with any line-by-line client.

    nc 127.0.0.1 4000

Type `ann` when you're asked for a name. The server prints the rules, and then these lines. Your
code will be different.

```
ann swims in. Here now: ann.
If you're cut off, come back as: ann@main 6JJJC5MH
Type start when everyone's here. Computer whales fill the gaps.
```

Type `start`. Three computer whales join you, and the first turn begins three seconds later.

```
ann yawns, and the pod tips upright: ann, Mildred, Gnash, Moby.
It's a ring, so the two ends are neighbors.
If you're cut off, come back as: ann@main 6JJJC5MH

=== Nap 1 of 3 ===

~~~~~~~~~~~~~~~~~~~~~~~~~~~~~~~~~~~~~~~~~~~
 +40
 +20
 +12                          z        z
  +8        z              .---.    .---.
  +6     .---.       z     |- -|    |- -|
  +5     |- -|    .---.    |###|    |###|
  +4     |###|    |- -|     \#/      \#/
  +3      \#/     |###|    _/^\_    _/^\_
  +2     _/^\_     \#/
  +1              _/^\_
          ann    Mildred   Gnash    Moby
depth      5        6        4        4
breath   OOOOO    OOOOO    OOOOO    OOOOO
dreams     0        0        0        0
total      0        0        0        0
Nap 1, turn 1. You're at depth 5, ann.
Your bubbles: l1..l5 lifts Moby, r1..r5 lifts Mildred, or 0? (10s)
```

Type `l2` within ten seconds, to blow two bubbles to your left. You're the only player, so the
choices are revealed at once.

```
(Secretly: 2 bubbles left, beneath Moby.)

The bubbles rise...
  ann      blows 2 bubbles left, beneath Moby
  Mildred  drifts
  Gnash    drifts
  Moby     drifts
```

The next picture shows that you've sunk to depth 6, and that Moby is one step from the air.

### With friends
Listen on `0.0.0.0:4000` to let other machines in, and leave out `--seed` for a random deal. Add
`--turn 15s` for more time to choose than the usual 10 seconds.

The players in one game are a pod. Everyone who types just a name is in the main pod, and friends
who want one to themselves add the same word, as in `ann@reef`. Then anyone types `start`. Computer
whales bring the pod up to four: greedy Moby, spiteful Gnash and timid Mildred.

## How to play
A night is three naps, and takes three or four minutes. Whoever has the most dreams at dawn wins.

- Each turn, every sleeper drifts up a step, and then scores the dreams in the margin beside its nose.
- Each bubble sinks you a step, and lifts the nearest sleeper on that side. You get five a nap.
- Touch the air and you wake, lose half of this nap's dreams, and can only heckle and bet until
  the next.
- A nap ends when at most one whale is asleep. That one keeps all of its dreams.

| Type | To |
|-|-|
| `l2`, `r1`, `2 left`, `r` | secretly blow that many bubbles, or one |
| `0` | hold your breath, as saying nothing does |
| `tl`, `tr`, `truce bob` | offer a truce to the nearest sleeper on that side, or by name |
| `bet bob` | pick the last whale asleep, once you've woken |
| `say not me!` | plead with the pod |
| `tell bob get her` | whisper to one player |
| `start`, `look`, `help`, `quit` | begin a night, see the picture or the rules again, or leave |

You can change your choice until time's up. But if you're the only player asleep, the turn ends as
soon as you choose.

### Truces
- Everyone hears an offer at once. It stands for this turn and the next, and isn't your choice.
- If two neighbors' offers both stand as a turn ends, they have a truce from the next turn on. You
  can have one on each side, and the picture's `truce` row points to each whale's partners.
- Blowing any bubbles beneath a partner is betrayal. They work as usual, and the truce ends. After
  that turn's scoring and waking, you pay your victim a quarter of your dreams from this nap,
  rounded down. Your prompt warns you, and nobody else knows until the reveal.
- A truce or an offer also ends when either whale wakes, or fewer than three are asleep.
- Dawn names the most treacherous.

Computer whales deal only with players. They answer at the reveal, and may offer as they plead.

- Each of them betrays a partner when it's cornered, which is at depth 1 with a partner on each side.
- Mildred always agrees, and betrays at no other time.
- Moby agrees if he began the turn at depth 3 or less. A partner with more dreams this nap tempts
  him, and he betrays one in up to 35% of turns.
- Gnash always agrees. A partner at depth 3 or less whom he could launch tempts him, and he betrays
  one in 65% of turns.
- Those odds are for each tempting partner. Between two, they're up to 58% for Moby, and 88% for
  Gnash.

If you betray a computer whale, it refuses you until dawn, and aims every bubble at you while you're
neighbors.

### Bets
- Once your whale has woken, bet on any sleeper to be the last, even a computer whale. It's just for
  glory, and computer whales neither bet nor care.
- You can bet in a turn, or in the pause between two. Everyone hears it at once.
- A bet on another sleeper replaces your old one. A flood of changes is cut short, as chat is.
- A bet ends silently when its whale wakes, and after the nap. Leaving doesn't end it.
- The nap ends by naming those who were right, and when: `Called it: dan (turn 4) and ann (turn 6).`

## Coming back
As you join, you alone are told a line such as `If you're cut off, come back as: bob@reef K7DM3XWA`,
and `help` shows it again. Connect and type `bob@reef K7DM3XWA` in place of a name, and you have your
place back, with your whale and any choice that you'd made. Your old connection is closed if it's
still open. Keep the code to yourself, since anyone who has it can do the same.

If you leave during a night, your whale is kept until dawn, so long as someone is still in the pod.
If you lose your code, you can use another name, or wait for dawn. A link that dies counts as leaving
within three minutes, and one that recovers within half a minute isn't dropped.

## The fine print on names, pods and codes
A name is up to 16 letters or digits, in any script. Look-alike letters pass, so `Moby` with a
Cyrillic o is free. Vowel signs and other marks don't, so most Hindi and Thai names are refused.
Case never matters, and `I`, `i`, `İ` and `ı` count as one letter. A place that's held is known in
capitals even if they make it longer than 16, as `WEISSWURSTKÖNIGIN` is.

A pod's name follows the same rule. If yours is refused, you're asked again until you name one that's
allowed, and `@main` is the main pod. A pod of two words is refused, unless the second could be a
code, which is eight of `23456789ACDEFHJKMNPRTVWXY` in either case. That word is ignored, so
`zed@the pavement` joins the pod `the`.

After a held name and its pod, anything more is a try at the code. So if the pod `the` holds a place
for zed, `zed@the reef` is asked for a code, and answering with another name joins `the`.

Your code can also follow your name, with or without a space. `bob K7DM3XWA` is for the last pod that
you named on this connection, or else the main pod. Type it with care. A pod refuses a new name with
one of its codes in it, but a mistyped code can still be taken for a name, and announced. So can the
right code in the wrong pod.

Nothing limits guesses at a code. There are 150 billion codes, and a flood on the server's own
machine tried 400,000 a second. For one given player's code, that's one chance in 1,600 over a night,
or one in 100 over an hour. But a code that's typed as a name tries all of that pod's codes at once.
At the same pace, the chance of finding any of a full pod's eight is one in 200 over a night, or one
in 14 over an hour.

## What's proved
`stet prove` checks these for every possible input. The proofs trust the libraries, and suppose that
memory doesn't run out.

These hold for every turn and night:
- A sleeper moves by just the drift, its own bubbles and those that its neighbors aimed at it. So
  bubbles never make or destroy depth.
- Shallower always scores more. Waking costs half of this nap's dreams, and none from earlier naps.
- **Betrayal only moves this nap's dreams.** Just those who blew beneath a partner pay. Each pays
  its victim a quarter of what it had after scoring and waking, rounded down, whatever else is paid
  in that turn. No dreams are made or destroyed, and no depth, breath or earlier nap is touched.
- Whatever the seed, every whale starts once at each of the depths 4, 5 and 6.
- A whale's total at dawn is the sum of what it had as each of the three naps ended.

These hold for a pod, whatever its players do:
- **Your choice counts.** Everyone who's there at the start gets a whale, and a name leads to no
  other. During a turn, a sleeper's choice is accepted if it has the breath, and goes in its own
  seat alone. A refused choice, and every other command, leaves the choices as they were. The turn
  plays just those choices, a silent player blows nothing, and no choice is kept for the next turn.
- **Spent breath stays spent.** Each bubble costs one breath, and nobody blows more than they have,
  not even a computer whale. Only a new nap gives any back. Leaving, returning or `start` doesn't.
- **Your choice is secret,** even if it's a betrayal. Until the turn ends, nothing that anyone else is
  sent depends on it, not even a refusal. The computer whales choose before any player can.
- **You pay only for a truce that you offered,** and that bound you before the turn began. A truce
  binds both whales or neither, and begins only as a turn ends. An offer leaves the whales, the
  choices, the clock and your chat allowance as they were.
- **Bets are just for glory.** A bet leaves every whale, truce and choice, the clock and your chat
  allowance as they were.
- **You win only by a bet that you placed in this nap.** Nothing but your own `bet` places or changes
  one, and only while you're awake and your pick is asleep. Each nap begins with none, and leaving
  drops none. The winners are just those whose last accepted bet is on the only whale still asleep.
  Your first valid bet for a turn is always accepted.
- **Your code, and nothing else, gets your place back,** even in a full pod. Your place is held, with
  the same code, while you're in the pod, and until dawn if you have a whale. A wrong code changes
  nothing, and no newcomer gets a whale in mid-night. Coming back leaves the game, the clock and your
  chat allowance as they were, though announcing it then counts as a message.
- **The reminder of your code goes to you alone,** and no other message is made from the code.
- **A whisper reaches nobody but its speaker and its listener.**
- **Typing first gives no advantage.** In either order, two players' choices leave the same game,
  and everyone is told the same. Nobody else can change when a sleeping player's turn ends.
- **Every turn and night ends.** Nobody can move a deadline. When the clock wakes a pod whose time
  is up, it moves on, and doesn't panic. A turn ends early just if no player is asleep, or only one
  is and has chosen. A nap has at most 11 turns, and a night at most 69 turns and pauses.

These hold for a connection:
- Once its player has come back on another, it can't play or speak.
- While the name prompt remembers that its last pod was refused, it refuses any line without `@`.

That no choice is for more breath than its whale has is also checked as each turn is played.

## What's only tested
`stet test --scripts` runs the tests. Nothing in this list is proved.

- **The server around the pods** reads each line and acts on it under the right name, wakes each pod
  on time, and sends its news to each player's newest connection. It ends a pod, with its night and
  its places, when the last player leaves.
- **The words are right.** The picture, the prompt, the story and the scores tell what happened, and
  so do the lines that announce a truce or who called it.
- **Truces follow the rules above.** Your offer goes to the neighbor that you meant, and two offers
  make a truce in either order. Offers and truces end when they should, and dawn names the right
  whales as the most treacherous.
- **A bet can be changed in the same turn,** and each refusal comes in the right words and order. A
  whole night goes the same with bets as without.
- **The right names are allowed,** the right spellings count as one name, and a leaver's is freed.
- **The name prompt** finds your code in a line, refuses a new name that has a code in it,
  remembers which pod was last named or refused, and leads to the right one. Codes are random.
- **The limits hold** on chat, changes of bet, arrivals, returns and the length of a line.
- **An old connection is closed,** and a slow reader holds up nobody.
- **A dead link is dropped,** on Linux. That test takes four minutes, so run it by hand, with
  `slow/dead_link.py tmp/main`.
- **The computer whales** play, deal and talk as described, and the pauses have the right length.
- **A seed repeats its night.** Where no player offers a truce, 120 nights match a recording.

In the tests, an independent referee checks whole nights on a simulated network, with players who
choose, offer truces, drop out and return at random. It also checks nights of random bets, without
the network. Over real sockets, one script plays 25 full pods at once, and another has a full pod
come back past connections that have stopped reading. A third checks that a night's first turn and
pauses end within two seconds of their time, among 6,000 strangers of whom 1,000 are flooding.

## What isn't promised
- Only players' choices are proved secret. It isn't proved that what you read as a turn begins, such
  as a computer whale's plea, gives no clue to that whale's choice.
- A player who isn't asleep can tell from the clock whether the only one who is has chosen yet.
- A code can be guessed, or given away in chat, in a name in another pod, or mistyped in a name in its
  own.
- A full server turns away even a player with a code.
