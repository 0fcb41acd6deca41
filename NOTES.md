# Notes

## Open questions
There are none.

## Rules that must always hold
1. **Bubbles only trade depth.** Each of mine sinks me a step and lifts the neighbor I aimed at a
   step. Apart from that, every sleeper drifts up exactly one step a turn.
2. **Spent breath stays spent until the next nap,** and nobody blows more than they have.
3. **My choice is secret until all are revealed at once,** even if it's a betrayal. The computer
   whales can't see it either.
4. **Typing first gives no advantage.** Nobody can cut my time short, and the clock doesn't tell me
   whether the others have chosen.
5. **The last valid choice that I make in a turn is the one that's played,** and by my own whale.
6. **Shallower always dreams more, and waking costs half of this nap's dreams,** never more, and
   never any from an earlier nap. A score at dawn is the sum of the three naps.
7. **The seed sets the starting depths,** and favors nobody.
8. **Betrayal only moves this nap's dreams from traitor to victim,** after scoring and waking. It
   never makes or destroys any. I pay only for a truce that I offered, and that was announced before
   the turn began.
9. **A bet never changes anyone's depth, breath, dreams or truces, or when a turn ends.**
10. **I'm named only for a bet that I placed in this nap, and that still stood as it ended.**
11. **Nobody can stall my night, in my pod or from another.** A player who is silent, slow or gone
    simply drifts. With 6,000 strangers in other pods, 1,000 of them flooding, each turn and pause
    ends within two seconds of its time.
12. **Nobody can flood me out of the game,** however often they reconnect. All that the others do
    comes to a few KB a second, after a first burst that fits in my outbox.
13. **Nobody without my code can play my whale, speak in my name or cut me off.** My code is sent to
    nobody else, and the pod is never told it when I type it with my name.
14. **My own name and code, in any case, always get me back to a place that's still held,** and only
    my newest connection acts for me. The one exception is a full server, which turns away even a
    player with a code.
15. **Coming back gives no breath, no time and no extra chat.**
16. **A refused pod name never leads me into another pod.**

## Other rules
- While two or more players are asleep, connected or not, a turn takes its full time. With one, it
  ends at their first valid choice, and with none it ends at once.
- A choice that comes between turns is refused, and isn't kept for the next. A refused choice leaves
  the earlier one.
- The pause after the reveal is 3/10 of a turn's time, and the one between naps is half.
- A whale's bubbles count in the turn that wakes it, and it scores nothing in that turn. So the
  last sleepers can wake together, and then nobody keeps everything.
- A nap is a round for the whole pod. Bubbles skip a woken whale, and lift the next sleeper on that
  side. A whale that wakes with an odd number of dreams keeps the larger half.
- A waking whale's loss reads `(no dreams lost)`, `(-1 dream)`, `(-2 dreams)` and so on.
- With two sleepers left, each is the other's neighbor on both sides.
- An offer of a truce is refused when a choice would be, in the same words. The other refusals, in
  order, are `No truces with only two asleep.`, `That isn't a neighbor.`, `You already have a truce.`
  and `You've already offered.` All are private and change nothing, so an offer can't be renewed
  while it stands. `truce NAME` takes a name in any case, and `truce left` means a whale named left.
- An offer isn't a choice, costs no chat and never moves the clock. Leaving ends no truce or offer.
- An offer that ends because a whale woke, or fewer than three are asleep, gets no answer and makes
  no truce. A betrayal in that same turn is still paid for.
- Each offer that I haven't answered is shown above my prompt, the one from my left first.
- All of a turn's payments are worked out before any is made, from the dreams as scoring and waking
  left them. A snort's loss leaves them out. One reads `pays nothing`, `1 dream`, `2 dreams` and so on.
- After its snorts, a reveal has the betrayals, and then the new truces and refusals together. Each
  of those two lists goes by the seat of the first whale that a line names, and then of the second.
  A new truce's pair, and the most treacherous at dawn, are named in seat order.
- A computer whale deals only with players. Its plea to one comes with an offer, if it would agree
  and the offer is allowed. It answers any other offer at that turn's reveal, and a refusal ends it.
  Its own offer stands like anyone's, even Moby's once he's deeper than 3.
- A computer whale that's keeping a truce blows the other way, or not at all if it has a partner on
  each side. But at depth 1 that corners it, and it betrays one of them. Gnash "could launch" a
  partner at depth 3 or less, if he has the breath to wake them. A grudge comes before all of this.
- With no night, from a watcher, before a nap's first turn or after its last reveal, a bet is refused
  in the same words as a choice. The other refusals, in order, are `Only the woken may bet.`,
  `That isn't a sleeping whale.` and `That's already your bet.` All are private and change nothing.
  `bet NAME` takes a name in any case.
- A woken player's prompt has a second line: `Your bet is on bob.`, or with no bet, `Type bet NAME to
  pick the last whale asleep.`
- `Called it:` follows the lines about the last whale asleep, and is left out if nobody was right. It
  goes in seat order. A bet's turn is the one in which it was placed, or the next if it came in a pause.
- A flood of changes of bet is refused, since everyone reads each one (rule 12).
  Bets cost no chat, and a player's first for a turn is never limited. They may change it for that same
  turn ten times at once, and then once a second, and coming back gives no more. A change beyond that
  is privately refused, after the other refusals, with `Too many bets at once, so that didn't count.`
- Whales with the same total share a place, even first.
- The seed also sets the seating, the silly dreams and the computer whales' luck. Each night that
  the server starts, in any pod, gets the seed's next deal. The seed is logged, and players aren't
  told it, since it would give away the computer whales' choices.
- A pod holds eight players, counting watchers, so that the picture fits in 80 columns if no name
  is over seven. Someone who joins during a night watches, may chat, and plays in the next.
- A place and its code are held while the player is connected or waiting out their allowance, and
  until dawn if they left a whale. Any choice that they'd made stands. Nobody can be thrown out.
- A player is privately told `If you're cut off, come back as: bob@reef CODE` on joining, when a
  night starts and after `help`. A code is eight letters or digits, none easily mistaken for
  another. It's drawn from the system, and not from the seed. The pod is shown in lower case,
  unless it couldn't be typed that way.
- Typing that line at the name prompt, in any case, gives the player their place back, with their
  name as first spelled. A held name with no code or a wrong one gets `That name is taken. If it's
  yours, add your code. Another?`, and the pod hears nothing.
- A place's own code counts after its name or after its pod, with or without a space. A held name, a
  space and anything else gets the request for a code. With no space, anything else is another name.
- A code that's typed by itself, or anywhere in a newcomer's name, is refused in its own pod, which
  would be told it: `That's a code. Put it after your name and pod, as in: ann@reef CODE`
- Coming back works for watchers, between nights and in a full pod. An old connection that's still
  open is told `You've come back on another line. Goodbye.` and closed, and what it hadn't been
  sent is dropped. Nothing more that it sends counts, and its closing doesn't make the player leave.
- Coming back counts as a message, from the place's allowance. If that's spent, the old connection
  is cut off at once, and the new one waits, for a second at most, to be announced and obeyed.
- Nothing limits or slows down guesses at a code.
- When a pod's last player leaves, its night is abandoned and its places are gone. So someone who
  plays alone can come back from a link that has gone quiet, but not from one that has closed.
  Nothing is saved.
- A name, or a pod's name, is 1 to 16 visible letters or digits, and case doesn't tell two apart.
  `I`, `i`, `İ` and `ı` count as one letter, and other accents count. A line that names a held place
  needn't pass the rule for names, since capitals can make a name or a pod longer.
  The computer whales' names get `That name is taken. Another?` Another try at a name is for the
  last pod that was named, and the main pod is `@main`. Someone who has no name yet is disconnected
  after five minutes' silence.
- A line whose pod is refused gets `A pod's name is one word of up to 16 letters or digits. Try again,
  as in: ann@reef`, whatever its name. So does each later line without `@`, until one names a pod
  that's allowed. After a free name and its pod, a word that could be a code is ignored, and anything
  else makes it a pod of two words. After a held name and its pod, anything is a try at the code.
- Only `say` and `tell` reach other players, so a mistyped choice stays secret. Control characters
  become spaces. A player may send ten messages at once, and then one a second. Joining counts
  as one, and so does each 400 bytes of a long one. Someone who leaves with some of that spent stays
  in the pod, under their name, until it has come back, which takes ten seconds at most.
- A line over 1024 bytes is refused, and in place of a name it ends the connection.
- A player who stops reading is disconnected after a minute's stall. One who falls 64 KB behind
  gets what was waiting, and is then disconnected.
- A player whose link has died leaves within three minutes, night or no night, just as if they'd hung
  up. A link that recovers within half a minute isn't dropped, and a silent player stays. A client
  that has had no room for more text for 75 seconds may count as a dead link.
