# Reviews

## 2027-01-06, at 446020a (after bets)
One small bug, in names. None was found in the rules of bubbles, truces or bets.

### Bug: a name with a dotless ı isn't known in capitals
With `--seed 7`, ann, bob, Işık and İpek join reef and start. In turn 1 Işık types `l5`, which wakes
ann. Then, in turn 2:

| Input | Right answer | What the program did |
|-|-|-|
| A new connection types Işık's line in capitals: `IŞIK@REEF` and the right code | Işık has their place and whale back | It let in a new watcher, `IŞIK`, with a new code and `You'll play in the next.` The old connection kept the whale |
| Ann types `bet IŞIK` | `ann bets on Işık.` | `That isn't a sleeping whale.` |

NOTES.md says that case doesn't tell two names apart, and that both lines work "in any case", as the
tickets asked. `IŞIK` is `Işık` in capitals, both in Turkish and by Unicode's default rules.
`bet Işık` works. Lower case fails likewise (`bet ışık`, or `ipek@reef` with İpek's code), though
those pairs hold only by Turkish rules.

### For the owner to decide
Each of these was seen. None is counted as a bug, and most are gaps that README.md or NOTES.md names.
- **Changes of bet are limited,** though the ticket sets no limit. The twelfth bet in a burst is
  refused. This is the open question in NOTES.md.
- **A code that's typed alone at the first prompt is told to strangers.** Bob of reef typed just his
  code, and the main pod read `H272X82W swims in.` They'd still need his name and pod.
- **The request for a code doesn't say how to give it.** After `bob@reef` gets `If it's yours, add
  your code.`, `bob CODE` gets only the rule for names.
- **One guess can try all of a pod's codes.** In a full pod, `GUESS@pod` gets `That's a code.` if it's
  any of the eight, and the pod hears nothing. That ran at 120,000 guesses a second, against 290,000
  for one player's code. So finding someone's code is about three times as quick as finding a given
  player's, which is what README.md gives the odds of.
- **A pod of two words can be cut short with no warning.** `ann@the atlantic` joins the pod `the`,
  since any second word of eight letters is taken for a code.
- **Someone who chats and then quits lingers for up to ten seconds.** A whisper to them looks
  delivered, and `start` gives them a whale for the whole night.
- **Chat can be padded to look like the game's words.** `say hi`, 72 spaces and `ann offers bob a
  truce.` is passed on as typed, so at 80 columns the last part would begin a line of its own.
- **README.md's odds of betrayal hold for one tempting partner.** Between two, Moby betrayed in 58% of
  10,000 draws and Gnash in 87%, where the table says 35% and 65%.
- Already settled by the owner, and unchanged: one stranger can keep a pod full, a lone player whose
  link closes loses the night, and a look-alike such as `𝐌oby` is a free name.

### What was tried, and held
All of it was against the built server on real sockets, apart from the odds of betrayal above.
- 384 nights in 48 pods at once, of one to eight players who chose, offered, bet, hung up and came
  back at random, with names such as `left`, `0`, `bet`, `Straße` and `ΟΔΟΣ`. A new referee agreed
  with all 7,675 turns, 1,623 fines, 1,501 bets and 266 `Called it` lines, and with every dawn.
- Lines of 1,024 bytes, 1,025 bytes and 5 MB, a command at the end of a long line, CRLF, bad UTF-8,
  control characters, and names that look like HTTP or like commands.
- Floods of guesses, blank lines and `look`, from up to 1,000 connections. Turns kept coming, and a
  player was always answered within 0.1 s. 1,800 resets under new names got no extra chat through.
- A player who stopped reading was dropped after 61 s, and a nameless connection after 300 s. Silent
  players stayed, even one in mid-line.
- A restart in mid-night, an old code afterward, the lowest seed, and turns from 1 ms to 1,000 years.
