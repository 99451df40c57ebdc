# Notes

## Open questions
None.

## Rules that must always hold
1. Every probe is counted exactly once, as answered, lost or still waiting. With one target shown, no probe sent toward another is in any stop's numbers.
2. A stop that ignores probes is never blamed for loss when later stops answer normally, toward any target. That holds for a period, a row of the list and one target alone.
3. A changed path starts separate statistics, and a stop is never blamed on a path where it never answered.
4. Trouble is placed in the home, at the provider or farther away only when the probes, toward any target, rule out the other zones. If they can't, it says so. A probe that was never sent rules out nothing. That too holds for a period, a row and one target alone.
5. A frozen incident doesn't change, however the log grows.
6. Saving an explanation or a summary never overwrites a file.
7. "No trouble found." is never said of a period with an outage or a lapse. "There are no incidents" is said only if every target was judged for the whole log.
8. The list of incidents depends only on the log, whether it was read at once or followed, and whatever period is shown.
9. No second counts twice in any one total.
10. With all targets shown, no verdict, number or saved file depends on which were shown before.

## Other rules
These add to what SPEC.md and README.md say.

### Reading the log
- Time is the log's own, in UTC. If the log stops, its last probes stay waiting.
- If the log's clock jumps back more than 5 seconds, time carries on from where it was. If it returns within 5 seconds, the lines between were only written late, and the return takes no time.
- A single line that's over 5 seconds ahead of the lines on both sides of it takes no time. Its event still counts: a reply at the earlier line's time, and a probe at the later one's. It's believed while it's the log's last line, and stays believed if it sends a probe whose id would otherwise still be in use.
- A line is read once its newline arrives. A bad line, or one over 4,096 bytes, is skipped. A late, repeated or unknown reply is a stray, and changes no probe. The screen and explanations count both.
- While a long log is being read, the tree and the list wait for its end, or for a key that changes them.
- A longer copy of the log is read on from where the last one ended. Any other new contents replace the history, but a frozen incident is explained from its own log until it's released.

### Sweeps and paths
- A sweep ends before a hop comes again. It ends sooner where a prober that goes outward or inward starts over, unless it rests over twice as long where the hop comes again. With any other fixed order, it ends at a rest that's over twice as long as that one.
- A new path's first sweep mixed two paths if it had its farthest reply before another, and the next sweep lacks that one.
- Probes on a target's earlier paths in the period count toward no stop, even the ones that both paths share.
- The target is taken to be the farthest address that answers on a path, unless that's a loop, or the prober goes on past its answers to hops that never answer, in 20 sweeps or in half of them.
- A sweep says that the target has moved farther if its only news is that the target answers at a later hop while its own is silent. The new path starts at the first of the 10, and a sweep in which it doesn't answer at all ends the count. A target that answers at an earlier hop has moved at once.
- A path loops if its last stop's address also answers at an earlier hop, with another address between. For a change of path, one router that answers at several hops is a loop too, if it was the farthest to answer and the prober went past it in 20 sweeps.
- A loop among silent hops is no change for a path that has had under 10 sweeps. The path after a loop starts at the first of the 10 sweeps without it. If the loop has lasted 20 sweeps, the first and last of those have to get as far as the loop.

### Blame
- In a period of any length, it takes 20 probes to judge a stop, and 3 lost ones for loss to be trouble. A target is judged only after 20 sweeps, and blamed only if the probes aimed at its own hop show the trouble too.
- One set of probes is clearly worse than another if it's at least twice as bad, and 3 standard errors apart. To rule out a stop, or to blame a second one, it takes more the more stops are troubled, since one of them may just be unlucky.
- A later stop is blamed as well if the trouble gets clearly worse there. In the list, loss has to be more clearly worse, the smaller the share of the earlier stop's periods that show it.
- Trouble that no later stop confirms is reported as "may begin".
- Silent stops at the same place in the tree are drawn as one, and may belong to the zone on either side.
- A stop that has been seen to ignore probes isn't blamed for loss again on that path. The stop after it is. The same goes for delay, at a stop that has been seen to answer late while a later one was prompt. A habit is learned from any stretch of the path's life that shows it, but not from probes that the later stop wasn't sent.
- A stop that a loop comes back to isn't blamed for loss at its later hop, nor for an outage there unless the target answers on that path.
- A stop that a later one clears isn't thereby ruled out. That takes probes from the same time as the troubled ones: its own, or if it neglects probes, those of another path through it. For delay, that path mustn't be newer than the troubled one. Each of its probes speaks for just one troubled probe: the one that was sent with it, or else the best since its last.
- In ruling a stop out, and in measuring steady loss, a probe counts as lost if it was left out of a sweep.
- Trouble on several paths isn't one fault if it's clearly worse on one. Otherwise the path that places it best gives the zone, and the explanation says if a second fault farther on is possible.

### Zones and a busy home
- The first hop is always the home's, and the next one outside the home is the provider's. With no `network home` line, the home also has the 192.168 addresses that follow the first hop, unless they're named as the provider's. With no `network provider` line, the provider has the private and carrier NAT addresses after those, and the /16 (or for IPv6 the /32) of the first public one.
- Busy and idle probes are compared within the period, or for an incident, with a minute more on each side on the same path.
- If the home was busy throughout, trouble or an outage on its own line is "in the home or at the provider". So is loss that comes when it's busy but brings no delay. Nor is the home blamed alone if its idle probes are too few to judge and aren't normal, or if another stop outside the home stays normal while it's busy.
- Delay needs to begin or end with the load only once in the period, before or after the load does. The change has to hold for most of the five replies on each side. A reply is late for this from 30 ms of extra delay, or from halfway between the idle and busy averages if that's less.

### Lapses
- A period's other trouble is told before its lapses.
- Going unprobed counts the period's sweeps on earlier paths too. The stop that's named is the farthest that answered in half of the short sweeps, or in any if it's known to ignore probes. A saved explanation doesn't call the loss past that stop harmless.
- A loop is told once its path has had 20 answered or lost probes at its end. Each address has the zone where it's first reached.
- Only a sweep's farthest probe counts toward a dead end's 20. A target that has never answered is only said not to answer.
- A loop or a dead end is judged on its path's whole life, and told in every period that has a sweep on that path. If the path was left before the period's end, it's told in the past tense.

### Outages
- A period with even one of an outage's sweeps has that outage.
- An outage begins past any stop that 98% of another target's sweeps got to meanwhile, unless that stop is silent. If that leaves no stop, it's no outage.
- An answer at the edge of an outage rules no stop out if its probe went before the first sweep's farthest one, or after the last sweep's. Nor do those in the first and last two sweeps, if a stop that isn't known to ignore probes was dark for the other 3 or more.
- Overlapping outages that may begin at a shared stop are one. It has the zones of them all, but for any that another narrows down.
- Loss explains an outage past its stop if the outage's probes had a 1 in 100,000 chance of all being lost to it. That goes by the loss in the list's periods that it began in, or by the shown one's own if that's no longer. It has to begin between that loss's first and last lost probes. A period with only such outages is said to have slight loss.
- If a period's loss shows only past an outage's stop, and that stop is no suspect, the outage is told too. If the loss is nothing but such outages, the headline leaves it out.

### The list
- The list's periods end every 30 seconds from the log's first line, where a path of 20 sweeps or more was left, and at the log's end.
- An incident needs one stop where all of it may begin, so vague trouble doesn't join two faults that are known to be apart.
- An incident's first and last signs of loss or delay are probes in its periods that are lost, or 30 ms late, at the blamed stop. Its length includes both end seconds. It's perhaps continuing if it ends in the log's last 30 seconds.
- Loss is listed as just its outages if none of its periods would be trouble had their probes been answered. Otherwise its row is found and placed without those probes, but it's judged on all of them if an outage lengthens it.
- A period that judges a target covers every second that begins in it. If over 3 targets have unjudged time, the list has one line for them all, with the longest time.

### Steady loss
- For a row of 10 minutes or more, "under 5% as a whole" is measured at the stop that its worst period blames, or the farthest one where all of it may begin. A stop then counts as ignoring probes if it steadily loses clearly more than a later one that's normal. One that's known to ignore probes still isn't blamed, even if chance gave it that habit. This makes no new rows.
- If steady loss keeps a stop from being ruled out, nor is one before it whose steady loss isn't clearly better.
- Steady loss is measured on the log's whole 2-minute blocks. The best third of them count, and each next best that isn't clearly worse than those so far. If the stop is silent, is known to ignore probes and loses 5% or more, or is clearly worse than a later one, the nearest later stop that's none of those stands in, but not the blamed stop or one past it.
- A period's loss is put down to an earlier stop's steady loss as a row's is, or else to its own stop's, if that's under 5% and could have given it. If two stops have steady loss, it's put down to the later one if that one's is clearly worse, and the period lost at least that much. Such a period is only part of a row that may begin at that stop. If it overlaps a fault that may begin at one of its stops but rules that one out, it's left out, and otherwise it has a row of its own. An outage that rules that stop out isn't part of the row.

### The screen and the keys
- If there's no trouble, but only some targets have been judged, the headline says so.
- From an ordinary period, `[` goes to the last incident that began before its end, and `]` to the first that began at or after its start. Nothing is later than the live end.
- An incident that's shown keeps up with its row until it's frozen. It's compared with a calm period of 2 minutes, whatever its own length.
- `c`, `e` and `s` freeze the period first. In the list, `s` freezes nothing. If a file's name is taken, a number is added to it.
- A calm period on the same paths is preferred, then one with no slight trouble, and then the nearest earlier one, or else the nearest later one, in steps of a quarter of its length. If it reaches an end of the log, it's cut short there, and its true length is given. A stop is compared only if it was reached by the same addresses.

### One target alone
- Trouble has to show in the target's own probes. A stop keeps the zone and the habits that it has in the whole tree. Other paths can still rule a stop out, and whether a busy home is the cause goes by every target's probes.
- Its all-clear is "No trouble found on the way to" it, since rule 7 covers every target. If other paths go on past its last stop, which isn't normal, and their trouble may begin on the way to it, the headline says that instead.
- Its outages are those that cut it off, placed by its own probes and by those of others that went dark no later on its path. An outage at a stop on its path is told even if only other targets' sweeps caught it.
- If the log is replaced while a period is frozen, the incident keeps its target, and all are shown once it's released.
- A target that's chosen in a listed incident stays chosen in ordinary periods. The row's words may name its other targets and their stops.
