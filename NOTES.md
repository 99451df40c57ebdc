# Notes

## Open questions
None.

## Rules that must always hold
1. Every probe is counted exactly once, as answered, lost or still waiting.
2. A stop that ignores probes is never blamed for loss when later stops answer normally.
3. A changed path starts separate statistics.
4. Trouble is placed in the home, at the provider or farther away only when the probes rule out the other zones. If they can't, it says so. A probe that was never sent rules out nothing.
5. A frozen incident doesn't change, however the log grows.
6. Saving an explanation or a summary never overwrites a file.
7. "No trouble found." is never said of a period with an outage, or in which a target went unprobed, looped or was no longer reached.
8. The list of incidents depends only on the log, whether it was read at once or followed, and whatever period is shown.
9. No second counts twice in any one total.
10. Rules 2 and 4 hold for every row of the list.
11. With one target shown, no probe sent toward another is in any stop's numbers. Rules 2 and 4 still hold, so the others' probes still count as evidence.
12. With all targets shown, no verdict, number or saved file depends on which were shown before.
13. "There are no incidents" is said only if every target was judged for the whole log.
14. A stop is never blamed on a path where it never answered.

## Other rules
- Time is the log's own, in UTC. If the log stops, its last probes stay waiting.
- If the log's clock jumps back more than 5 seconds, time carries on from where it was. If it returns within 5 seconds, the lines between were only written late, and the return takes no time. Any other jump forward counts as an hour at most.
- A single line that's over 5 seconds ahead of the lines on both sides of it takes no time and loses no probe. Its event still counts: a reply at the earlier line's time, and a probe at the later one's. While it's the log's last line it's believed, so a probe that's shown as lost can go back to waiting. It stays believed if it sends a probe whose id would otherwise still be in use.
- A line is read once its newline arrives. A bad line, one over 4,096 bytes, or a probe whose id is still in use is skipped, and the screen and explanations say so.
- A late, repeated or unknown reply is counted as a stray, and changes no probe.
- While a long log is being read, the tree and the list wait for its end, or for a key that changes them.
- A longer copy of the log is read on from where the last one ended. Any other new contents, such as after a rotation, replace the history. A frozen incident is still compared and explained from its own log, until it's released.
- A sweep ends before a hop comes again. It ends sooner where a prober that goes outward or inward starts over, unless it rests over twice as long where the hop comes again. With any other fixed order, it ends at a rest that's over twice as long as that one.
- A path may change during a sweep. So if a new path's first sweep had its farthest reply before another, and the next sweep lacks that one, a new path starts there too.
- The tree shows each target's path as of the period's end. Probes on its earlier paths count toward no stop, even the ones that both paths share. Move back in time to see them.
- An address that moves to a hop that was silent is a change of path too. But if the only news is that the target answers at a later hop while its own is silent, it takes 10 such sweeps in a row, and the new path starts at the first. A sweep in which it doesn't answer at all ends the row. A target that answers at an earlier hop has moved at once.
- A sweep whose replies from silent hops would make a path loop is a change of path too, unless that path has had under 10 sweeps. The loop's path ends after 10 sweeps in a row in which nothing comes round, and the next starts at the first. If it has lasted 20 sweeps, the first and last of those have to get as far as the loop. For this, one router that answers at several hops is a loop too, if it was the farthest to answer and the prober went past it in 20 sweeps.
- A stop that a loop comes back to isn't blamed for loss at its later hop, nor for an outage there unless the target answers on that path.
- The target is taken to be the farthest address that answers on a path, unless that's a loop, or the prober goes on past its answers to hops that never answer, in 20 sweeps or in half of them.
- Probes aimed past a target count as its own, in its row, its graphs and its delay. But it's judged only after 20 sweeps, and blamed only if the probes aimed at its own hop show the trouble too.
- Silent stops at the same place in the tree are drawn as one. A silent stop is never the one that's blamed, and may belong to the zone on either side. A healthy path through it doesn't rule it out, since it may be another router on that path.
- A plain "No trouble found." needs every target to have been judged. If only some have, the headline says so.
- Going unprobed, a loop and a dead end are lapses. A period with one is an incident and is never calm, and its other trouble is told first.
- A target went unprobed if at least 3, and at least 5%, of its sweeps in the period end at a lost probe short of it. That counts the sweeps on its earlier paths too. No stop is blamed for it. The stop that's named is the farthest that answered in half of those sweeps, or in any if it's known to ignore probes. A saved explanation doesn't call the loss past that stop harmless.
- A path loops if its last stop's address also answers at an earlier hop, with another address between. That's told once the path has had 20 answered or lost probes at its end. Each address has the zone where it's first reached.
- A target is no longer reached if it answered on an earlier path, and on this one has lost 20 probes and answered none. Only a sweep's farthest probe counts toward the 20. A target that has never answered is only said not to answer.
- A loop or a dead end is judged on its path's whole life, and told in every period that has a sweep on that path. If the path was left before the period's end, it's told in the past tense.
- A stop needs 20 answered or lost probes in the period to be judged, and loss needs 3 lost probes to be trouble.
- One set of probes is clearly worse than another if it's at least twice as bad, and 3 standard errors apart. To rule out a stop, or to blame a second one, it takes more the more stops are troubled, since one of them may just be unlucky.
- A stop that has been seen to ignore probes isn't blamed for loss again on that path. The stop after it is. The same goes for delay, at a stop that has been seen to answer late while a later one was prompt. A habit is learned from any stretch of the path's life that shows it, but not from probes that the later stop wasn't sent.
- A later stop's replies clear a stop however few they are, and wherever in the period they came. It isn't blamed then, and isn't marked "or here" for loss if it ignores probes, but its zone stays open until the probes rule that out.
- A stop is ruled out only by probes from the same time as the troubled ones: its own, or if it neglects probes, those of another path through it. For delay, that path mustn't be newer than the troubled one.
- In ruling a stop out, and in measuring steady loss, a probe counts as lost if it was left out of a sweep. Another path speaks only for troubled probes that it has one of its own beside: for each of its probes, the one that was sent with it, or else the best since its last.
- Trouble at the last stop that answers is reported as "may begin", since nothing confirms it. A target that answers probes aimed past it doesn't confirm itself.
- A later stop is blamed as well if the trouble gets clearly worse there.
- Trouble on several paths is told as one fault if it may begin at a stop that they share, and none is clearly worse. The path that places it best gives the zone, and the explanation says if a second fault farther on is possible.
- Busy and idle probes are compared within the period. If the home was busy throughout, trouble on its line is "in the home or at the provider". So is loss that comes when it's busy but brings no delay. Nor is the home blamed alone if its idle probes are too few to judge and aren't normal, or if another stop outside the home stays normal while it's busy.
- A busy home is blamed alone only if the delay began within three sweeps of the load, before or after, or ended that close to the load's end. One such moment in the period is enough. The change has to hold for most of the five replies on each side. A reply is late for this from 30 ms of extra delay, or from halfway between the idle and busy averages if that's less.
- The first hop is always the home's, and the next one outside the home is the provider's. With no `network home` line, the home also has the 192.168 addresses that follow the first hop, unless they're named as the provider's. With no `network provider` line, the provider has the private and carrier NAT addresses after those, and the /16 (or for IPv6 the /32) of the first public one.
- A calm period has no trouble, outage or lapse, reaches some target, and doesn't overlap the incident. One on the same paths is preferred, then one with no slight trouble, and then the nearest earlier one, or else the nearest later one, in steps of a quarter of its length. If it reaches an end of the log, it's cut short there, and its true length is given. A stop is compared only if it was reached by the same addresses.
- An outage is 3 or more sweeps in a row that lose every probe from some hop through the target, where at least two of those stops answered in the sweep before, on the same path. A period with even one of its sweeps has it.
- An outage begins past the last stop that answered meanwhile, and no later than the next that was probed, and is neither silent nor known to ignore probes. It's also past any stop that 98% of another target's sweeps got to meanwhile, unless that stop is silent. If that leaves no stop, it's no outage.
- An answer at the edge of an outage rules no stop out if its probe went before the first sweep's farthest one, or after the last sweep's. Nor do those in the first and last two sweeps, if a stop that isn't known to ignore probes was dark for the other 3 or more.
- An outage on the home's own line is "in the home or at the provider" if the home was busy throughout.
- An outage past a lossy stop is part of that loss if its probes had a 1 in 100,000 chance of all being lost to it. That goes by the loss in the list's periods that it began in, whatever period is shown, or by the shown one's own if that's no longer. It has to begin between that loss's first and last lost probes. A period with only such outages is said to have slight loss, and isn't calm.
- Loss past a lossy stop has to be more clearly worse, the smaller the share of that stop's periods that show it.
- If a period's loss shows only past an outage's stop, and that stop is no suspect, the outage is told too. If the loss is nothing but such outages, the headline leaves it out.
- Overlapping outages that may begin at a shared stop are one. It has the zones of them all, but for any that another narrows down.
- Other incidents are the trouble and lapses in the 2-minute periods that end every 30 seconds from the log's first line, where a path of 20 sweeps or more was left, and at the log's end.
- The same symptom or lapse, returning within 5 minutes, is one incident if it may begin at the same stop, reached by the same addresses. There has to be one stop where all of it may begin, so vague trouble doesn't join two faults that are known to be apart.
- Loss is listed as just its outages if none of its periods would be trouble had their probes been answered. Otherwise, outages within it that may begin at its stop are part of it.
- A row of loss is found and placed without the probes that were lost in outages. An outage lengthens it only if it may begin at that row's stop or sooner, and the row is then judged on all its probes.
- An incident is judged over its whole span, with a minute more on each side, on the same path, for comparing busy with idle. If that doesn't show it, its worst period's verdict is used.
- A row of loss that lasts 10 minutes or more, and is under 5% as a whole at the stop that its worst period blames or the farthest one where all of it may begin, is judged with loss over 2% counting as trouble. A stop then counts as ignoring probes if it steadily loses clearly more than a later one that's normal. A stop that's known to ignore probes still isn't blamed, even if chance gave it that habit. This makes no new rows.
- A row of loss doesn't rule out an earlier stop whose steady loss has a 1 in 100,000 chance or more of giving the loss that the row was judged on. Nor does it rule out one before that whose steady loss isn't clearly better.
- A stop's steady loss is measured on the log's whole 2-minute blocks, from 15 minutes before what's judged to 15 minutes after, without outages. The best third of them count, and each next best that isn't clearly worse than those so far. If the stop is silent, is known to ignore probes and loses 5% or more, or is clearly worse than a later one, the nearest later stop that's none of those stands in, but not the blamed stop or one past it.
- A period's loss is put down to steady loss in the same way, or else to its own stop's, if that's under 5% and could have given it. If two stops have steady loss, it's put down to the later one if that one's is clearly worse, and the period lost at least that much. Such a period is only part of a row that may begin at that stop. If it overlaps a fault that may begin at one of its stops but rules that one out, it's left out, and otherwise it has a row of its own. An outage that rules that stop out isn't part of the row.
- An incident runs from the first sweep that shows it to the last. For loss or delay, that's a probe in its periods that's lost, or 30 ms late, at the blamed stop. Its length includes both end seconds. It's perhaps continuing if it ends in the log's last 30 seconds.
- A period judges a target if the last stop of the path that it ends with has answered at some time, and has 20 answered or lost probes in the period. That covers every second that begins in the period. A log with no probes counts as not judged.
- If over 3 targets have unjudged time, the list has one line for them all, with the longest time.
- From an ordinary period, `[` goes to the last incident that began before its end, and `]` to the first that began at or after its start. Nothing is later than the live end.
- An incident that's shown keeps up with its row until it's frozen. It's compared with a calm period of 2 minutes, whatever its own length.
- `c`, `e` and `s` freeze the period first. In the list, `s` freezes nothing. If a file's name is taken, a number is added to it.
- With one target shown, trouble has to show in its own probes. A stop keeps the zone and the habits that it has in the whole tree, and isn't blamed if the whole tree clears it. Other paths can still rule a stop out, and whether a busy home is the cause goes by every target's probes.
- One target's all-clear is "No trouble found on the way to" it, since rule 7 covers every target. If other paths go on past its last stop, which isn't normal, and their trouble may begin on the way to it, the headline says that instead.
- One target's outages are those that cut it off, placed by its own probes and by those of others that went dark no later on its path. An outage at a stop on its path is told even if only other targets' sweeps caught it.
- One target gets the calm period that all would get, so it has none if another target is never calm.
- `t` is refused while a period is frozen. If the log is replaced meanwhile, the incident keeps its target, and all are shown once it's released.
- `[` and `]` show a listed incident, so they return to all targets. A target that's chosen there stays chosen in ordinary periods. The row's words may name its other targets and their stops.
