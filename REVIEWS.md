# Reviews

## 2027-01-06, at 446020a (after bets)
One small bug, in names. None was found in the rules of bubbles, truces or bets.

### Bug: a name with a dotless ı isn't known in capitals
With `--seed 7`, ann, bob, Işık and İpek join reef and start. In turn 1 Işık types `l5`, which wakes
ann. Then, in turn 2:

| Input | Right answer | What the program did |
|-|-|-|
| A new connection types Işık's line in capitals: `IŞIK@REEF` and the right code | Işık has their place and whale back | It let in a new watcher, `IŞIK`, with a new code and `You'll play in the next.` The old connection kept the whale |
| Ann types `bet IŞIK` | `ann bets on Işık.` | `That isn't a sleeping whale.` |

NOTES.md says that case doesn't tell two names apart, and that both lines work "in any case", as the
tickets asked. `IŞIK` is `Işık` in capitals, both in Turkish and by Unicode's default rules.
`bet Işık` works. Lower case fails likewise (`bet ışık`, or `ipek@reef` with İpek's code), though
those pairs hold only by Turkish rules.

### For the owner to decide
Each of these was seen. None is counted as a bug, and most are gaps that README.md or NOTES.md names.
- **Changes of bet are limited,** though the ticket sets no limit. The twelfth bet in a burst is
  refused. This is the open question in NOTES.md.
- **A code that's typed alone at the first prompt is told to strangers.** Bob of reef typed just his
  code, and the main pod read `H272X82W swims in.` They'd still need his name and pod.
- **The request for a code doesn't say how to give it.** After `bob@reef` gets `If it's yours, add
  your code.`, `bob CODE` gets only the rule for names.
- **One guess can try all of a pod's codes.** In a full pod, `GUESS@pod` gets `That's a code.` if it's
  any of the eight, and the pod hears nothing. That ran at 120,000 guesses a second, against 290,000
  for one player's code. So finding someone's code is about three times as quick as finding a given
  player's, which is what README.md gives the odds of.
- **A pod of two words can be cut short with no warning.** `ann@the atlantic` joins the pod `the`,
  since any second word of eight letters is taken for a code.
- **Someone who chats and then quits lingers for up to ten seconds.** A whisper to them looks
  delivered, and `start` gives them a whale for the whole night.
- **Chat can be padded to look like the game's words.** `say hi`, 72 spaces and `ann offers bob a
  truce.` is passed on as typed, so at 80 columns the last part would begin a line of its own.
- **README.md's odds of betrayal hold for one tempting partner.** Between two, Moby betrayed in 58% of
  10,000 draws and Gnash in 87%, where the table says 35% and 65%.
- Already settled by the owner, and unchanged: one stranger can keep a pod full, a lone player whose
  link closes loses the night, and a look-alike such as `𝐌oby` is a free name.

### What was tried, and held
All of it was against the built server on real sockets, apart from the odds of betrayal above.
- 384 nights in 48 pods at once, of one to eight players who chose, offered, bet, hung up and came
  back at random, with names such as `left`, `0`, `bet`, `Straße` and `ΟΔΟΣ`. A new referee agreed
  with all 7,675 turns, 1,623 fines, 1,501 bets and 266 `Called it` lines, and with every dawn.
- Lines of 1,024 bytes, 1,025 bytes and 5 MB, a command at the end of a long line, CRLF, bad UTF-8,
  control characters, and names that look like HTTP or like commands.
- Floods of guesses, blank lines and `look`, from up to 1,000 connections. Turns kept coming, and a
  player was always answered within 0.1 s. 1,800 resets under new names got no extra chat through.
- A player who stopped reading was dropped after 61 s, and a nameless connection after 300 s. Silent
  players stayed, even one in mid-line.
- A restart in mid-night, an old code afterward, the lowest seed, and turns from 1 ms to 1,000 years.

## 2027-01-06, at b5b0829 (a second look, where the first didn't)
Two bugs: one takes a deliberate flood, and the other a rare name. None was found in the rules. The
code is the same as in the review above, so its bug is still open too.

### Bug: a stranger in other pods can stall a night for minutes
With `--seed 7` and the usual 10 s turns, ann and bob join reef. A stranger opens two kinds of
connection. Each joins a pod of its own, types `start` and reads all that it's sent. The quiet ones
then type nothing, and the busy ones send `look` as fast as they can. Then ann types `start`.

| Quiet | Busy | Reef's turn 1 began at | Its reveal came at | Turn 2 began at |
|-|-|-|-|-|
| Right answer, for any number | | 3 s | 13 s | 16 s |
| 14,000 | 0 | 3 s | 13 s | 16 s |
| 1,000 | 200 | 3 s | 13 s | 16 s |
| 0 | 1,000 | 7 s | 19 s | 22 s |
| 5,000 | 1,000 | 10 s | 52 s | 82 s |
| 5,000, a second run | 1,000 | 15 s | 76 s | 126 s |
| 11,000 | 3,000 | 165 s | not by 280 s, when the run ended | |

Rule 6 in NOTES.md is that nobody can stall the game. The server wasn't full, and it wasn't just slow
at everything: at the end of each run, ann's `say` came back within 0.12 s. It was the turns and
pauses that didn't end. README.md says that waking a pod on time is only tested. All of the load came
from one machine, over loopback.

### Bug: a long name with ß can't come back in capitals
`Weißwurstkönigin@q` joins, with a name of 16 letters. A new connection types her line in capitals:
`WEISSWURSTKÖNIGIN@Q` and the right code. She should get her place back, since NOTES.md says that the
line works "in any case". She got `A name is one word of up to 16 letters or digits, and so is a
pod's. Yours?` So did `Großfußballspaße`.

### For the owner to decide
Each of these was seen, and none is counted as a bug.
- **Waiting for dawn doesn't free a name whose link has died,** though README.md offers that to
  someone who has lost their code. Bob's link began to drop every packet in turn 1, and he counted as
  connected for 16 minutes. `bob@reef` was refused at the next two dawns, and `start` dealt him a
  whale in between. In a pod with no night, a dead link was noticed after 190 s.
- **A full server keeps out a player with the right code,** against the "always" of rule 12. With
  room for 160 connections, one address took all the 158 that were free, by sending a blank line on
  each. Bob's return got `The sea is full. Try again soon.` in mid-night. That's the server library's
  way of holding off callers.
- **A refused pod name can lead to the wrong pod.** `zed@my-pod` gets the rule for names, which ends
  `Yours?`, and the answer `zed` joins the main pod. After `zed@the reef`, it joins the pod `the`.
- **A slip in typing a code can give it to the pod.** After `If it's yours, add your code.`, bob typed
  his name and code with no space, and ann read `bobFD4APFP6 swims in.` That's all she needs to take
  his place. `bob@CODE` and `bob@reefCODE` each put him alone in a new pod.
- **Gnash can ask for a truce and then refuse it.** With a grudge, he still pleads `Truce, ann? You
  can trust this face.`, and turns her down in that same turn. That happened 58 times in 3,000 nights.
- **Full-width and no-break spaces aren't read as spaces.** `say` and a full-width space gets `Eh?`.
  With a no-break space after the name, `tell bob get her` gets `bob get isn't here.`

### What was tried, and held
All of it was against the built server on real sockets.
- 3,000 nights of one, two, three or eight players, who chose and offered at random. In all 67,535
  pictures, the whales, bubbles, snorts and margin agreed with the printed depths and the story, even
  at depth 10 and with double-width or 16-letter names. No silly dream came twice in a night.
- In those nights, the computer whales kept to README.md's rules in all 1,360 betrayals, 1,772 offers,
  9,978 refusals and 9,188 blows beside a traitor. At depth 2, each blew as often after a plea as
  without one, to within one percentage point.
- 3,000 nights a second started and abandoned, for a minute, beside 50 busy connections. Reef's turns
  stayed on time, and the server used 35 MB. With 14,000 pods playing, it used 236 MB.
- A line cut short by a hang-up didn't replace the earlier choice. A choice split across two turns,
  and a 1,024-byte line whose CR and LF came apart, were each read whole.
- Telnet's opening bytes and a byte-order mark got the rule for names. Joined emoji and Persian
  passed in chat, and a mark that reverses text didn't. Bad values of `--turn` exited with code 2.
  A full server said goodbye to a player on SIGTERM.
