# Notes

## Open questions
- **Is a nap one whale's, or the whole pod's?** The spec allows either. The title decided it: a nap
  is a round for the whole pod. A whale that wakes sits out the rest of it, and the last whale
  asleep keeps all of its dreams.
- **Who is the neighbor of a whale beside one that woke?** The next sleeper on that side. Otherwise
  a bubble would sink one whale and lift nobody.
- **Which way does half of an odd number go?** The whale keeps the larger half.

## Rules that must always hold
1. **Bubbles only trade depth.** Each of mine sinks me a step and lifts the neighbor I aimed at a
   step. Apart from that, every sleeper drifts up exactly one step a turn.
2. **Spent breath stays spent until the next nap,** and nobody blows more than they have.
3. **My choice is secret until all are revealed at once.** The computer whales can't see it either.
4. **Typing first gives no advantage.**
5. **Shallower always dreams more, and waking costs half of this nap's dreams,** never more, and
   never any from an earlier nap.
6. **Nobody can stall the game.** A player who is silent, slow or gone simply drifts.
7. **The seed sets the starting depths,** and favors nobody.
