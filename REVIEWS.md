# Reviews

## 2027-01-08, at e7d295e
I read the code, and ran the built program in a terminal.

**Tried, with nothing found**
- 1,500 random logs with random keys, looking for panics. They had six kinds of prober, silent hops, loops, changing paths and clock jumps.
- 482 more, each followed in 15 pieces that were cut mid-line. The saved summary was always the one that reading it at once gives.
- Replacing the log under a frozen target and saving again, a link in place of the log or of a saved file, a pipe, a folder, CRLF, time zones, a target's name in Chinese, and screens from 1 by 1 to 300 by 100.
- Logs of 1.3 to 1.5 million probes: a day of outages every 10 seconds, of 60% loss, of a dead line or of changing paths, and also 60 targets, and 64 hops. No run took over 8 seconds.

### Bug 1: a log that begins partway through a sweep hides outages, and can blame the provider for a dead end
Any rotation or `tail` can leave such a log, and the harm lasts long after its first second. This script writes 10 minutes of one target. Its first argument is the hop at which the first sweep begins.

```python
import sys
path = "192.168.1.1 100.64.0.1 198.51.100.1 203.0.113.1 203.0.113.50".split()
first_hop, case = int(sys.argv[1]), sys.argv[2]
print("2027-01-07T20:00:00Z network provider 198.51.100.0/24")
for s in range(600):
    t = f"2027-01-07T20:{s // 60:02}:{s % 60:02}Z"
    for hop, address in enumerate(path, 1):
        if s == 0 and hop < first_hop: continue
        print(t, "sent", 5 * s + hop, "video", hop)
        if case == "outage" and 540 <= s < 544 and hop >= 2: continue
        if case == "dead-end" and s >= 300 and hop >= 3: continue
        if case == "dead-end" and s >= 300 and hop == 2: address = "100.64.0.2"
        print(t, "reply", 5 * s + hop, address, 3 * hop)
```

Open each log, and press `+` and then `i`.

| Arguments | What happens | Right answer, which it gives with `1` as the first argument | What it says |
|-|-|-|-|
| `5 outage` | Hops 2 to 5 are dark for 4 sweeps, from 20:09:00 | "There was an outage at the provider.", with a row of 4 s | "No trouble found." and "There are no incidents in the 10 min." |
| `3 dead-end` | At 20:05:00 hop 2 changes, and nothing past it answers again | "video is no longer reached.", a lapse with no zone | "Trouble begins at the provider. Loss of 100% shows at 198.51.100.1 (hop 3)", and a row of "Outage at the provider" |

The first breaks README.md's rule for an outage, and rule 7 of NOTES.md. In the second, the new path is drawn with the old one's hops 3 to 5, and a router that never answered on it is blamed. SPEC.md says that a changed path starts separate statistics. In both, the only difference from the right run is a few probes, at least five minutes earlier.

I saw the same with a real rotation while the program was following: three outages of 4 s became "no incidents". And a 3-second outage at the home's router, rightly "in the home", becomes "somewhere that these probes can't narrow down" if the log begins at hop 4. It becomes "in the home or at the provider" if the lines of just one hop 1 probe are missing, nine minutes earlier.

### Bug 2: with a sweep every 7 seconds or slower, the summary can say that there are no incidents, whatever the loss or delay
**Input:** the same path, swept every 10 seconds from 20:00:00 to 20:59:50. From 20:20:00 to 20:39:50, hops 2 to 5 take 200 ms longer, and don't answer in every third sweep. Press `+` three times, and then `i` and `s`.

**Right answer:** 20 minutes of loss and delay at the provider, or at least a warning that the probes were too few to judge. README.md sets no rate for the prober, and of slow sweeps says only that times are less exact.

**What it did:** the 60-minute period says "Trouble begins at the provider." But the list, and the summary that's saved for the customer, say "There are no incidents in the 59 min 51 s.", with no warning. Twenty minutes of delay alone is listed at a sweep every 6 seconds, and not at one every 7. With a second target through hops 1 to 3 the loss is listed, but the delay becomes two rows of 41 s. This does follow from two rules in NOTES.md, on 20 probes and on 2-minute periods, but no owner would want a customer told that.

### For the owner to decide
These follow from README.md or NOTES.md, but could hurt a user. I saw each one.

1. **Should the summary say what it couldn't judge?** It tells the customer "There are no incidents", and no more, in each of these cases:
   - Nothing past the home's router answers for the whole log, as after a rotation during an outage. The tree does say that the line may be down.
   - The only target is load-balanced, and a third of its sweeps are lost at the provider for 10 minutes.
   - Nothing was probed for 28 of the 30 minutes that it says the log covers.
2. **Should a change of path hide the period's earlier loss?** With 50% loss at the provider for the first 90 seconds of a period, and then a new hop 4, the saved explanation says "No trouble found." above "180 lost" of 600. It does mention the change, and the list has the loss.
3. **Should a change of path end the delay at stops that didn't change?** The provider adds 200 ms from hop 2 on, and five minutes later video's hop 4 changes. From then on, `t` and `s` give "No trouble found on the way to video.", above a table that has 206 ms at hop 2, against 6.0 ms when calm. Game still shows the delay.
4. **Should one reply set a stop's best time?** A target always answers in 80 ms, but one reply is logged as 0 ms. The whole log then becomes an incident of "Possible delay farther away than the provider".
5. **Should a log that holds the same lines twice be noticed?** It's taken for a clock that was set back. One outage of 10 s is listed twice at the same time, for a total of 20 s, and the log "covers 10 min, from 20:00:00 to 20:04:59".
6. **Should a target that the prober has dropped be mentioned?** If game gets no probes after the first minute, the whole tree says a plain "No trouble found.", and the summary has no incidents. Only `t` shows it.
7. **Is one coincidence enough to blame the home?** The provider adds 100 ms, 2 seconds after the home's only `load busy` line. The explanation says "Trouble begins in the home.", with no doubt expressed.
