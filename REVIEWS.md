# Reviews
Each tells of the program as it was then. README.md gives the findings that remain, under "What it can't tell".

## 2027-01-08, at e7d295e
I read the code, and ran the built program in a terminal.

**Tried, with nothing found**
- 1,500 random logs with random keys, looking for panics. They had six kinds of prober, silent hops, loops, changing paths and clock jumps.
- 482 more, each followed in 15 pieces that were cut mid-line. The saved summary was always the one that reading it at once gives.
- Replacing the log under a frozen target and saving again, a link in place of the log or of a saved file, a pipe, a folder, CRLF, time zones, a target's name in Chinese, and screens from 1 by 1 to 300 by 100.
- Logs of 1.3 to 1.5 million probes: a day of outages every 10 seconds, of 60% loss, of a dead line or of changing paths, and also 60 targets, and 64 hops. No run took over 8 seconds.

### Bug 1: a log that begins partway through a sweep hides outages, and can blame the provider for a dead end
Any rotation or `tail` can leave such a log, and the harm lasts long after its first second. This script writes 10 minutes of one target. Its first argument is the hop at which the first sweep begins.

```python
import sys
path = "192.168.1.1 100.64.0.1 198.51.100.1 203.0.113.1 203.0.113.50".split()
first_hop, case = int(sys.argv[1]), sys.argv[2]
print("2027-01-07T20:00:00Z network provider 198.51.100.0/24")
for s in range(600):
    t = f"2027-01-07T20:{s // 60:02}:{s % 60:02}Z"
    for hop, address in enumerate(path, 1):
        if s == 0 and hop < first_hop: continue
        print(t, "sent", 5 * s + hop, "video", hop)
        if case == "outage" and 540 <= s < 544 and hop >= 2: continue
        if case == "dead-end" and s >= 300 and hop >= 3: continue
        if case == "dead-end" and s >= 300 and hop == 2: address = "100.64.0.2"
        print(t, "reply", 5 * s + hop, address, 3 * hop)
```

Open each log, and press `+` and then `i`.

| Arguments | What happens | Right answer, which it gives with `1` as the first argument | What it says |
|-|-|-|-|
| `5 outage` | Hops 2 to 5 are dark for 4 sweeps, from 20:09:00 | "There was an outage at the provider.", with a row of 4 s | "No trouble found." and "There are no incidents in the 10 min." |
| `3 dead-end` | At 20:05:00 hop 2 changes, and nothing past it answers again | "video is no longer reached.", a lapse with no zone | "Trouble begins at the provider. Loss of 100% shows at 198.51.100.1 (hop 3)", and a row of "Outage at the provider" |

The first breaks README.md's rule for an outage, and rule 7 of NOTES.md. In the second, the new path is drawn with the old one's hops 3 to 5, and a router that never answered on it is blamed. SPEC.md says that a changed path starts separate statistics. In both, the only difference from the right run is a few probes, at least five minutes earlier.

I saw the same with a real rotation while the program was following: three outages of 4 s became "no incidents". And a 3-second outage at the home's router, rightly "in the home", becomes "somewhere that these probes can't narrow down" if the log begins at hop 4. It becomes "in the home or at the provider" if the lines of just one hop 1 probe are missing, nine minutes earlier.

### Bug 2: with a sweep every 7 seconds or slower, the summary can say that there are no incidents, whatever the loss or delay
**Input:** the same path, swept every 10 seconds from 20:00:00 to 20:59:50. From 20:20:00 to 20:39:50, hops 2 to 5 take 200 ms longer, and don't answer in every third sweep. Press `+` three times, and then `i` and `s`.

**Right answer:** 20 minutes of loss and delay at the provider, or at least a warning that the probes were too few to judge. README.md sets no rate for the prober, and of slow sweeps says only that times are less exact.

**What it did:** the 60-minute period says "Trouble begins at the provider." But the list, and the summary that's saved for the customer, say "There are no incidents in the 59 min 51 s.", with no warning. Twenty minutes of delay alone is listed at a sweep every 6 seconds, and not at one every 7. With a second target through hops 1 to 3 the loss is listed, but the delay becomes two rows of 41 s. This does follow from two rules in NOTES.md, on 20 probes and on 2-minute periods, but no owner would want a customer told that.

### For the owner to decide
These follow from README.md or NOTES.md, but could hurt a user. I saw each one.

1. **Should the summary say what it couldn't judge?** It tells the customer "There are no incidents", and no more, in each of these cases:
   - Nothing past the home's router answers for the whole log, as after a rotation during an outage. The tree does say that the line may be down.
   - The only target is load-balanced, and a third of its sweeps are lost at the provider for 10 minutes.
   - Nothing was probed for 28 of the 30 minutes that it says the log covers.
2. **Should a change of path hide the period's earlier loss?** With 50% loss at the provider for the first 90 seconds of a period, and then a new hop 4, the saved explanation says "No trouble found." above "180 lost" of 600. It does mention the change, and the list has the loss.
3. **Should a change of path end the delay at stops that didn't change?** The provider adds 200 ms from hop 2 on, and five minutes later video's hop 4 changes. From then on, `t` and `s` give "No trouble found on the way to video.", above a table that has 206 ms at hop 2, against 6.0 ms when calm. Game still shows the delay.
4. **Should one reply set a stop's best time?** A target always answers in 80 ms, but one reply is logged as 0 ms. The whole log then becomes an incident of "Possible delay farther away than the provider".
5. **Should a log that holds the same lines twice be noticed?** It's taken for a clock that was set back. One outage of 10 s is listed twice at the same time, for a total of 20 s, and the log "covers 10 min, from 20:00:00 to 20:04:59".
6. **Should a target that the prober has dropped be mentioned?** If game gets no probes after the first minute, the whole tree says a plain "No trouble found.", and the summary has no incidents. Only `t` shows it.
7. **Is one coincidence enough to blame the home?** The provider adds 100 ms, 2 seconds after the home's only `load busy` line. The explanation says "Trouble begins in the home.", with no doubt expressed.

## 2027-01-08, second review, at 6bb73e2
The review above looked mostly at files, keys, panics and size. This one read the code and asked whether the built program's verdict is true, on logs with one known fault.

**Tried**
- 2,700 drawn networks, each with one fault of delay, loss, outages or brief drops, comparing the headline and the rows with the true zone. The nine probers included ones that space their probes, go from far to near, shuffle the hops, wait for each reply, give up, or sweep targets at different rates. None panicked, and delay was always listed, and never in a wrong zone. Loss and outages led to bugs 3 and 4, and showed bug 1 again.
- Loops of one sweep, silent and rate-limited hops, private addresses in unusual places, a paused prober, outages during other trouble, and hundreds of targets.
- With nothing found: a provider whose hops are all silent, a byte order mark, a leap second, stamps in the years 0, 1, 1970 and 9999, a week's log (4 s), a month's (6 s), and 10,000 `network` lines (17 s).

This script writes an hour's log for bugs 1 to 5. Its first argument is the case. A second one, `control`, leaves out just the thing that sets the bug off, and the program then gives the right answer. `burst` has no control.

```python
import random, sys
case, control = sys.argv[1], "control" in sys.argv
near = ["192.168.1.1", "100.64.0.1", "198.51.100.1"]
video = near + ["203.0.113.1", "203.0.113.50"]
game = near + [f"192.0.2.{n}" for n in range(1, 6 if case == "gives-up" else 3)]
chance, probe = random.Random(3).random, 0
print("2027-01-07T20:00:00Z network provider 198.51.100.0/24")
for s in range(3600):
    t = f"2027-01-07T20:{s // 60:02}:{s % 60:02}Z"
    paths = {"video": video, "game": game}
    if case == "silent-loop": paths["game"] = game[:4] + [None] * 4
    if s == 300 and not control:
        if case == "silent-loop": paths["game"] = game[:4] + game[2:4] * 2
        if case == "loop": paths["game"] = game[:4] + [None, game[3], game[2], game[3]]
    for name, path in paths.items():
        misses, ragged = 0, name == "game" and not control
        for hop, address in enumerate(path, 1):
            lost = not address or {
                "gives-up": s >= 3300 and s % 5 == 0,
                "loop": name == "game" and 3540 <= s < 3544 and hop >= 4,
                "burst": 600 <= s < 840 and chance() < 0.4,
                "edge": 300 <= s < 330 and hop >= 3
                    or ragged and (s, hop) in [(298, 4), (299, 4), (299, 5), (330, 4)],
                "long-edge": 300 <= s < 900 and hop >= 2 or ragged and s == 299 and hop >= 3,
            }.get(case)
            probe += 1
            print(t, "sent", probe, name, hop)
            if not lost: print(t, "reply", probe, address, 3 * hop)
            misses = misses + 1 if lost else 0
            if case == "gives-up" and misses == 5 and not control: break
```

### Bug 1: if the prober gives up on a long path, the home's loss is blamed on a far router of a short one
**Input:** `gives-up`. For the last 5 minutes, no hop answers in every fifth sweep, as in the ticket's case 6. The prober stops after 5 lost probes in a row. Video has 5 hops, and game has 8. Press `s`, and then `i` and `s`.

**Right answer:** "Trouble begins in the home.", or no stop blamed, which README.md allows for such a prober. Rule 4 of NOTES.md forbids another zone, since 192.168.1.1 loses the same 19% in the same sweeps, and nothing at all answered in those.

**What it did:** "Trouble begins farther away than the provider. game went unprobed.", with "Loss of 19% shows at 203.0.113.1 (hop 4)". The summary charges 4 min 51 s to that zone, beside the lapse, and none to the home. With video shown alone, the wrong zone is the whole headline. One 30-second outage at the home's router also gets "Trouble begins farther away than the provider.", though its row is right.

### Bug 2: a loop that lasts one sweep spoils the rest of the log
In both cases, game's sweep at 20:05:00 goes round between hops 3 and 4, as far as hop 8. The next sweep is as before.

**Input:** `silent-loop`. Game never answers past hop 4, like a server that ignores probes, and is always probed to hop 8. Nothing else goes wrong.

**Right answer:** "No trouble found, but not every target answers.", and at most a moment's loop in the list. SPEC.md says that a changed path starts separate statistics.

**What it did:** at the live end, 55 minutes later, "Trouble begins at the provider. game isn't reached, because of a loop.", with "Loss of 100% shows at 198.51.100.1 (hop 5)". That router answers every probe at hop 3. After `g` it says the same of the time before the loop, and the log has no calm period. The summary has "Total time in trouble: 60 min", with 59 min 54 s of "Loss at the provider".

**Input:** `loop`. Game does answer, at hop 5, and that hop's probe is lost in the looping sweep. From 20:59:00, its hops 4 and 5 are dark for 4 sweeps.

**Right answer:** "There was an outage farther away than the provider.", with a row of 4 s, by README.md's rule for an outage.

**What it did:** "There's slight loss or delay, too little to call trouble.", and "There are no incidents in the 60 min."

### Bug 3: a few lost probes at the edges of the provider's outage turn one target's share of it into loss farther away
**Input:** `edge`. Both targets are dark from hop 3 on, for 30 seconds from 20:05:00. Game also loses four probes at hops 4 and 5, just before and after. Press `i`.

**Right answer:** one incident at the provider, toward both targets. 198.51.100.1 answered nobody for those 30 seconds, so rules 4 and 10 forbid ruling it out.

**What it did:** "Outage at the provider" is toward video alone. Game gets 33 s of "Loss farther away than the provider", at 192.0.2.1, with no doubt expressed.

It happens by chance too. I drew 300 single outages at hops 1 to 3 of these paths, with probes 0.2 s apart and each hop 4 ignoring 30% of them. Eight had a row of "Possible loss farther away than the provider", all of them outages at hop 3.

### Bug 4: over 60 minutes, a burst of loss in the home is told as an outage somewhere else
**Input:** `burst`. From 20:10:00 to 20:13:59, every probe to every hop has a 40% chance of being lost. Press `+` three times, and then `s`.

**Right answer:** loss in the home, or slight loss, as it's 3% of the hour. NOTES.md says that an outage past a lossy stop is part of that loss if it had a 1 in 100,000 chance, and 3 sweeps at 2 stops have 1 in 244. The list rightly has just "Loss in the home".

**What it did:** the whole headline is "There was an outage farther away than the provider.", and the saved explanation blames 192.0.2.1. With the seeds 1 to 40, 23 headlines named only zones outside the home, and the rest said slight loss. In drawn logs, 5-minute periods also told such outages, beside the true loss.

### Bug 5: a long outage that begins during a sweep is listed twice
**Input:** `long-edge`. Everything past the home is dark for 10 minutes. That begins between game's probes to hops 2 and 3, at 20:04:59. Press `i`.

**Right answer:** one row, "Outage at the provider". NOTES.md lists loss as just its outages if nothing else was lost, and neither of README.md's reasons for two rows applies.

**What it did:** "2 incidents": the outage, and 10 minutes of "Loss at the provider" at the same stop and time. The total time is right, and a 30-second outage gets one row.

### Bug 6: with hundreds of targets, outages take minutes
Neither log is over README.md's 1.5 million probes, which it reads in "a second or two" and lists in a second. It sets no limit on targets, though few homes would have this many. Each target has 5 hops, shares the first 3, and is swept once a second. Hops 2 to 5 are dark for 4 seconds of every minute.

| Log | What's slow | To compare |
|-|-|-|
| 300 targets, for 15 minutes | Reading it takes 95 s | 7 s with no outages |
| A day of 2 targets, where the second gets a new name every minute. Every tenth sweep is also lost from hop 2 on | `i` and `s` take 220 s, or 39 s with a new name every 5 minutes | 3 s if it keeps its name |

### For the owner to decide
These follow from README.md or NOTES.md, or could be meant, but could hurt a user. I saw each one.

1. **Should a row of loss swallow the outages in it?** A busy home has loss and delay for 40 minutes. In the middle it's idle for 200 seconds, and the provider has a 12-second outage then. The summary has no outage, and charges everything to the home. So it does with a 20-minute outage while the home is busy. And 20 minutes of a dead line, amid 7% loss at the provider, is told to the customer only as "Loss".
2. **Should an outage during the home's own delay be blamed on the home?** With 30 seconds dark from hop 2 on, in a busy spell with delay, the explanation says "Trouble begins in the home.", and that the loss "points to its own traffic". The list says "in the home or at the provider".
3. **Should an outage run on while nothing is probed?** One dark sweep, a 50-minute pause of the prober, and two more dark sweeps make "Outage at the provider" for 50 min 3 s. A router that's switched off and on could do that.
4. **Should it say when the home's end is a guess?** With a second home router at 10.0.0.1 and only a `network provider` line, a full line gives "Trouble begins at the provider.", and "past the home's own line", with no warning.
5. **Should a far carrier NAT address stretch the provider's zone?** The log names 100.64.0.0/10 as the provider's, and the target's network uses 100.65.0.1 at hop 6. The public hops 4 and 5 become the provider's, and so does their loss.
6. **Is one blocked target's trouble farther away?** Game's probes get no answer from hop 2 on, as with a rule in the home's router, while video's pass. The verdict is "farther away than the provider", and hops 2 and 3 are said to ignore probes.
7. **Should a 4-second outage join one of 30 minutes?** Past a shared silent hop, game is dark for 30 minutes and video for 4 seconds. There's one row of 30 min, "toward video and game". Video's own report on that row says "An outage lost every probe toward game and video", above a table with under 1% loss at its far stops.
8. **Should an outage go by time as well as sweeps?** A prober that waits 5 seconds for each lost probe, on 10 hops, sweeps only twice in a 90-second outage. The summary says "There are no incidents".
