# Notes

## Open questions
There are none.

## Rules that must always hold
1. **Bubbles only trade depth.** Each of mine sinks me a step and lifts the neighbor I aimed at a
   step. Apart from that, every sleeper drifts up exactly one step a turn.
2. **Spent breath stays spent until the next nap,** and nobody blows more than they have.
3. **My choice is secret until all are revealed at once,** even if it's a betrayal. The computer
   whales can't see it either.
4. **Typing first gives no advantage.** Nobody can cut my time short, and the clock doesn't tell me
   whether the others have chosen.
5. **The last valid choice that I make in a turn is the one that's played,** and by my own whale.
6. **Shallower always dreams more, and waking costs half of this nap's dreams,** never more, and
   never any from an earlier nap. A score at dawn is the sum of the three naps.
7. **The seed sets the starting depths,** and favors nobody.
8. **Betrayal only moves this nap's dreams from traitor to victim,** after scoring and waking. It
   never makes or destroys any. I pay only for a truce that I offered, and that was announced before
   the turn began.
9. **A bet never changes anyone's depth, breath, dreams or truces, or when a turn ends.**
10. **I'm named only for a bet that I placed in this nap, and that still stood as it ended.**
11. **Nobody can stall my night, in my pod or from another.** A player who is silent, slow or gone
    simply drifts. With 6,000 strangers in other pods, 1,000 of them flooding, each turn and pause
    ends within two seconds of its time.
12. **Nobody can flood me out of the game,** however often they reconnect. All that the others do
    comes to a few KB a second, after a first burst that fits in my outbox.
13. **Nobody without my code can play my whale, speak in my name or cut me off.** My code is sent to
    nobody else, and my pod is never told it when I type it with my name.
14. **My own name and code, in any case, always get me back to a place that's still held,** and only
    my newest connection acts for me. The one exception is a full server, which turns away even a
    player with a code.
15. **Coming back gives no breath, no time and no extra chat.**
16. **A refused pod name never leads me into another pod.**

## Other rules
These are the ones that neither SPEC.md nor README.md gives.

### Turns and nights
- A player who has left still counts as asleep while their whale is, so the turn takes its full time
  for the others. Any choice that they'd made stands.
- A choice that comes between turns is refused.
- The pause after the reveal is 3/10 of a turn's time, and the one between naps is half.
- A whale's bubbles count in the turn that wakes it, and it scores nothing in that turn. So the
  last sleepers can wake together, and then nobody keeps everything.
- A whale that wakes with an odd number of dreams keeps the larger half. Its loss reads
  `(no dreams lost)`, `(-1 dream)`, `(-2 dreams)` and so on.
- With two sleepers left, each is the other's neighbor on both sides.
- Whales with the same total share a place, even first.
- The seed also sets the seating, the silly dreams and the computer whales' luck. Each night that
  the server starts, in any pod, gets the seed's next deal. The seed is logged, and players aren't
  told it, since it would give away the computer whales' choices.

### Truces
- An offer is refused when a choice would be, in the same words. The other refusals, in order, are
  `No truces with only two asleep.`, `That isn't a neighbor.`, `You already have a truce.` and
  `You've already offered.` All are private and change nothing, so an offer can't be renewed while
  it stands. `truce left` means a whale named left.
- Leaving ends no truce or offer.
- An offer that ends because a whale woke, or fewer than three are asleep, gets no answer and makes
  no truce. A betrayal in that same turn is still paid for.
- Each offer that I haven't answered is shown above my prompt, the one from my left first.
- A snort's loss leaves out any payment. One reads `pays nothing`, `1 dream`, `2 dreams` and so on.
- After its snorts, a reveal has the betrayals, and then the new truces and refusals together. Each
  of those two lists goes by the seat of the first whale that a line names, and then of the second.
  A new truce's pair, and the most treacherous at dawn, are named in seat order.
- A computer whale's plea to a player comes with an offer, if it would agree and the offer is
  allowed. That offer stands like anyone's, even Moby's once he's deeper than 3. When a computer
  whale refuses an offer, that ends it.
- A computer whale that's keeping a truce blows the other way, or not at all if it has a partner on
  each side. Gnash "could launch" a partner if he has the breath to wake them. A grudge comes before
  any truce or temptation.

### Bets
- With no night, from a watcher, before a nap's first turn or after its last reveal, a bet is refused
  in the same words as a choice. The other refusals, in order, are `Only the woken may bet.`,
  `That isn't a sleeping whale.` and `That's already your bet.` All are private and change nothing.
- A player may change their bet for one turn ten times at once, and then once a second, and coming
  back gives no more. A change beyond that is privately refused, after the other refusals, with
  `Too many bets at once, so that didn't count.`
- A woken player's prompt has a second line: `Your bet is on bob.`, or with no bet, `Type bet NAME to
  pick the last whale asleep.`
- `Called it:` follows the lines about the last whale asleep, and is left out if nobody was right. It
  goes in seat order. A bet's turn is the one in which it was placed, or the next if it came in a pause.

### Pods, names and codes
- A pod's eight players include its watchers, so that the picture fits in 80 columns if no name is
  over seven. Someone who joins during a night watches, may chat, and plays in the next.
- When a pod's last player leaves, its night is abandoned. So someone who plays alone can come back
  from a link that has gone quiet, but not from one that has closed. Nothing is saved, and nobody can
  be thrown out.
- A name's letters have to be visible, and its accents count, apart from the dot of an i. The
  computer whales' names get `That name is taken. Another?`
- Another try at a name is for the last pod that was named.
- A line whose pod is refused gets `A pod's name is one word of up to 16 letters or digits. Try again,
  as in: ann@reef`, whatever its name.
- A player is also reminded of their code when a night starts. The pod is shown in lower case, unless
  it couldn't be typed that way. A code doesn't come from the seed.
- A place's own code also counts straight after its pod, with no space.
- A held name gets `That name is taken. If it's yours, add your code. Another?` if it comes with no
  code, a wrong one, or a space and anything else. The pod hears nothing. With no space, anything
  else makes it another name.
- A code that's typed by itself, or anywhere in a newcomer's name, gets `That's a code. Put it after
  your name and pod, as in: ann@reef CODE` in its own pod. A full pod says that only to a code by
  itself.
- Coming back works for watchers and between nights, and keeps the name as it was first spelled. An
  old connection that's still open is told `You've come back on another line. Goodbye.`, and what it
  hadn't been sent is dropped. Its closing doesn't make the player leave.

### Chat and connections
- Only `say` and `tell` pass on what a player typed, so a mistyped choice stays secret. Control
  characters become spaces. A full-width space ends a word at the name prompt, but not in a command.
- A player may send ten messages at once, and then one a second. Joining counts as one, and so does
  each 400 bytes of a long one, and a whisper to someone who isn't there.
- Someone who leaves with some of that allowance spent stays in the pod, with their place and code,
  until it has come back, which takes ten seconds at most.
- If the allowance is spent when a player comes back, the old connection is cut off at once. The new
  one waits, for a second at most, to be announced and obeyed.
- A line over 1024 bytes is refused, and in place of a name it ends the connection.
- Someone who has no name yet is disconnected after five minutes' silence, but a silent player stays.
- A player who stops reading is disconnected after a minute's stall. One who falls 64 KB behind
  gets what was waiting, and is then disconnected. A client that has had no room for more text for 75
  seconds may count as a dead link.
