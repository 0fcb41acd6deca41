# Last Whale Asleep

A party game for one to eight friends, served over plain TCP. You're a ring of sperm whales, asleep
on your tails and drifting toward the air. You stay under by blowing bubbles beneath each other.

```
                 SNORT!
                  \|/
~~~~~~~~~~~~~~~~~(O##)=<~~~~~~~~~~~~~~~~~~~
 +40              o o o             .---.
 +20                          z     |- -|
 +12        z              .---.    |###|
  +8     .---.             |- -|     \#/
  +6     |- -|             |###|    _/^\_
  +5     |###|              \#/
  +4      \#/              _/^\_
  +3     _/^\_
  +2       o
         Gnash     Ann    Mildred   Moby
depth      4        0        3        1
breath   OOO..    awake    OOO..    OOOOO
dreams    22       14       36       72
total     22       14       36       72
```

## Running it

    stet build
    tmp/main --listen 127.0.0.1:4000

Listen on `0.0.0.0:4000` to let other machines in. `--turn 15s` gives more time to choose than the
usual 10 seconds. `--seed 7` fixes the starting depths, which are otherwise random.

Each player connects with a line-by-line client, such as `nc 127.0.0.1 4000`, and types a name.
Friends who want a pod to themselves add the same word, as in `ann@reef`. Then anyone types `start`.
Computer whales bring the pod up to four: greedy Moby, spiteful Gnash and timid Mildred.

A name is up to 16 letters or digits, in any script. Look-alike letters pass, so `Moby` with a
Cyrillic o is free. Vowel signs and other marks don't, so most Hindi and Thai names are refused.
Case never matters, and `I`, `i`, `İ` and `ı` count as one letter. A place that's held is known in
capitals even if they make it longer than 16, as `WEISSWURSTKÖNIGIN` is.

A pod's name follows the same rule. If yours is refused, you're asked again until you name one that's
allowed, and `@main` is the main pod. A pod of two words is refused, unless the second could be a
code: eight of `23456789ACDEFHJKMNPRTVWXY`, in either case. That word is ignored, so
`zed@the pavement` joins the pod `the`. After a held name and its pod, anything more is a try at the
code. So if a zed is in the pod `the`, `zed@the reef` is asked for a code, and another name then
joins `the`.

## Coming back
As you join, you alone are told a line such as `If you're cut off, come back as: bob@reef K7DM3XWA`,
and `help` shows it again. Connect and type `bob@reef K7DM3XWA` in place of a name, and you have your
place back, with your whale and any choice that you'd made. Your old connection is closed if it's
still open. Keep the code to yourself, since anyone who has it can do the same.

The code can also follow your name, with or without a space. `bob K7DM3XWA` is for the last pod that
you named on this connection, or else the main pod. Type it with care. A pod refuses a new name with
one of its codes in it, but a mistyped code can still be taken for a name, and announced. So can the
right code in the wrong pod.

If you leave during a night, your whale is kept until dawn, so long as someone is still in the pod.
If you lose your code, you can use another name, or wait for dawn. A link that dies counts as leaving
within three minutes, and one that recovers within half a minute isn't dropped.

Nothing limits guesses at a code. There are 150 billion codes, and a flood on the server's own
machine tried 400,000 a second. That's one chance in 1,600 of a given player's code over a night, or
one in 100 over an hour.

## Playing
A night is three naps, and takes three or four minutes. The most dreams at dawn wins.

- Each turn, every sleeper drifts up a step, and then scores the dreams in the margin beside its nose.
- Each bubble sinks you a step, and lifts the nearest sleeper on that side. You get five a nap.
- Touch the air and you wake, lose half of this nap's dreams, and can only heckle and bet until the next.
- A nap ends when at most one whale is asleep. That one keeps all of its dreams.

| Type | To |
|-|-|
| `l2`, `r1`, `2 left`, `r` | secretly blow that many bubbles, or one |
| `0` | hold your breath, as saying nothing does |
| `tl`, `tr`, `truce bob` | offer a truce to the nearest sleeper on that side, or by name |
| `bet bob` | pick the last whale asleep, once you've woken |
| `say not me!` | plead with the pod |
| `tell bob get her` | whisper to one player |
| `start`, `look`, `help`, `quit` | begin a night, see the picture or the rules again, or leave |

You can change your choice until time's up. But if you're the only player asleep, the turn ends as
soon as you choose.

## Truces
- Everyone hears an offer at once. It stands for this turn and the next, and isn't your choice.
- If two neighbors' offers both stand as a turn ends, they have a truce from the next turn on. You
  can have one on each side, and the picture's `truce` row points to each whale's partners.
- Blowing any bubbles beneath a partner is betrayal. They work as usual, and the truce ends. After
  that turn's scoring and waking, you pay your victim a quarter of your dreams from this nap,
  rounded down. Your prompt warns you, and nobody else knows until the reveal.
- A truce or an offer also ends when either whale wakes, or fewer than three are asleep.
- Dawn names the most treacherous.

Computer whales deal only with players. They answer at the reveal, and may offer as they plead.

| Whale | Agrees | Betrays |
|-|-|-|
| Mildred | always | only when cornered: at depth 1, with a partner on each side |
| Moby | if he began the turn at depth 3 or less | when cornered, and in up to 35% of turns a partner with more dreams this nap |
| Gnash | always | when cornered, and in 65% of turns a partner at depth 3 or less whom he could launch |

But betray one, and until dawn it refuses you, and aims every bubble at you while you're neighbors.

## Bets
- Once your whale has woken, bet on any sleeper to be the last, even a computer whale. It's just for
  glory, and computer whales neither bet nor care.
- You can bet in a turn, or in the pause between two. Everyone hears it at once.
- A bet on another sleeper replaces your old one. A flood of changes is cut short, as chat is.
- A bet ends silently when its whale wakes, and after the nap. Leaving doesn't end it.
- The nap ends by naming those who were right, and when: `Called it: dan (turn 4) and ann (turn 6).`

## What's proved, and what isn't
**Proved, for a turn and a night:**
- A sleeper moves by just the drift, its own bubbles and those that its neighbors aimed at it. So
  bubbles never make or destroy depth.
- Shallower always scores more. Waking costs half of this nap's dreams, and none from earlier naps.
- **Betrayal only moves this nap's dreams.** Just those who blew beneath a partner pay. Each pays
  its victim a quarter of what it had after scoring and waking, rounded down, whatever else is paid
  in that turn. No dreams are made or destroyed, and no depth, breath or earlier nap is touched.
- Whatever the seed, every whale starts once at each of the depths 4, 5 and 6.
- A whale's total at dawn is the sum of what it had as each of the three naps ended.

**Proved, for a pod, whatever its players do:**
- **Your choice counts.** Everyone who's there at the start gets a whale, and a name leads to no
  other. During a turn, a sleeper's choice is accepted if it has the breath, and goes in its own
  seat alone. A refused choice, and every other command, leaves the choices as they were. The turn
  plays just those choices, a silent player blows nothing, and no choice is kept for the next turn.
- **Spent breath stays spent.** Each bubble costs one breath, and nobody blows more than they have,
  not even a computer whale. Only a new nap gives any back. Leaving, returning or `start` doesn't.
- **Your choice is secret,** even if it's a betrayal. Until the turn ends, nothing that anyone else is
  sent depends on it, not even a refusal. The computer whales choose before any player can.
- **You pay only for a truce that you offered,** and that bound you before the turn began. A truce
  binds both whales or neither, and begins only as a turn ends. An offer leaves the whales, the
  choices, the clock and your chat allowance as they were. That your offer goes to the neighbor you
  meant is only tested.
- **Bets are just for glory.** One leaves every whale, truce and choice, the clock and your chat
  allowance as they were.
- **You win only by a bet that you placed in this nap.** Nothing but your own `bet` places or changes
  one, and only while you're awake and your pick is asleep. Each nap begins with none, and leaving
  drops none. The winners are just those whose last accepted bet is on the only whale still asleep.
  Your first valid bet for a turn is always accepted. That you can change it in the same turn is
  only tested.
- **Your code, and nothing else, gets your place back,** even in a full pod. Your place is held, with
  the same code, while you're in the pod, and until dawn if you have a whale. A wrong code changes
  nothing, and no newcomer gets a whale in mid-night. Coming back leaves the game, the clock and your
  chat allowance as they were, though announcing it then counts as a message.
- **The reminder of your code goes to you alone,** and no other message is made from the code.
- **A whisper** reaches nobody but its speaker and its listener.
- **Typing first gives no advantage.** In either order, two players' choices leave the same game,
  and everyone is told the same. Nobody else can change when a sleeping player's turn ends.
- **Every turn and night ends.** Nobody can move a deadline. When the clock wakes a pod whose time
  is up, it moves on, and doesn't panic. A turn ends early just if no player is asleep, or only one
  is and has chosen. A nap has at most 11 turns, and a night at most 69 turns and pauses.

**Where the proofs stop:**
- They cover a pod's rules, and that a connection can't play or speak once it has been replaced. The
  rest of the server is only tested: reading each line and acting on it under the right name, waking
  a pod on time, and sending its news to each player's newest connection. So is ending a pod, with
  its night and its places, when its last player leaves.
- They're about what happens, and not how it's told. That the picture, the story and the scores are
  printed rightly is only tested, and so are the lines that announce a truce or who called it.
- Only players' choices are proved secret. It isn't proved that what you read as a turn begins, such
  as a computer whale's plea, gives no clue to that whale's choice.
- A player who isn't asleep can tell from the clock whether the only one who is has chosen yet.
- A code can be guessed, or given away in chat, in a name in another pod, or mistyped in a name in its
  own. That codes are random is only tested.
- A full server turns away even a player with a code.
- They trust the libraries, and suppose that memory doesn't run out.

**Checked as it runs, as well as proved:** that no choice is for more breath than its whale has.

**Also only tested:**
- Truces: that two offers make one, in either order, when offers and truces end, who's named most
  treacherous, and that a night in which no player offers is as it was before truces.
- Bets: the wording and order of refusals, and that a whole night goes the same with bets as without.
- Names: which are allowed, which spellings count as the same name, and freeing a leaver's.
- The name prompt: finding your code in a line, refusing a new name that has a code in it, and which
  pod a line leads to. All that's proved is that a line without `@` is refused after a refused pod.
- The limits on chat, changes of bet, arrivals, returns and the length of a line.
- Closing an old connection, and that a slow reader holds up nobody.
- Dropping a dead link, on Linux. That takes four minutes, so run `slow/dead_link.py tmp/main` by hand.
- How the computer whales play, deal and talk, the length of the pauses, and that a seed repeats its
  night.

In the tests, an independent referee checks whole nights on a simulated network, with players who
choose, offer truces, drop out and return at random. It also checks nights of random bets, without
the network. Over real sockets, one script plays 25 full pods at once, and another has a full pod
come back past connections that have stopped reading. A third checks that a night's first turn and
pauses end within two seconds of their time, among 6,000 strangers of whom 1,000 are flooding.
