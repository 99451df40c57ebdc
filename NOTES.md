# Notes

## Open questions
- **Does a lapse on an earlier path spoil the period?** We say so: a period is no all-clear if a target went unprobed, looped or met a dead end anywhere in it, even though its path has changed since. Loss and delay on an earlier path still aren't told. The alternative is to judge only the path that the period ends with.
- **May probes aimed past a target get it blamed?** We say not by themselves, because of rule 4. A prober that tries 30 hops in an outage would make one second at the provider read as 18% loss farther away. So a target's row can show more loss than its verdict allows for. The alternative is to blame it on all of its probes.

## Rules that must always hold
1. Every probe is counted exactly once, as answered, lost or still waiting.
2. A stop that ignores probes is never blamed for loss when later stops answer normally.
3. A changed path starts separate statistics.
4. Trouble is placed in the home, at the provider or farther away only when the probes rule out the other zones. If they can't, it says so.
5. A frozen incident doesn't change, however the log grows.
6. Saving an explanation never overwrites a file.
7. "No trouble found." is never said of a period in which a target went unprobed, looped or was no longer reached.

## Other rules
- Time is the log's own, in UTC. If the log stops, its last probes stay waiting.
- If the log's clock jumps back more than 5 seconds, time carries on from where it was. If it returns within 5 seconds, the lines between were only written late, and the return takes no time. Any other jump forward counts as an hour at most.
- A single line that's over 5 seconds ahead of the lines on both sides of it takes no time and loses no probe. Its event still counts: a reply at the earlier line's time, and a probe at the later one's. While it's the log's last line it's believed, so a probe that's shown as lost can go back to waiting. It stays believed if it sends a probe whose id would otherwise still be in use.
- A line is read once its newline arrives. A bad line, one over 4,096 bytes, or a probe whose id is still in use is skipped, and the screen and explanations say so.
- A late, repeated or unknown reply is counted as a stray, and changes no probe.
- A longer copy of the log is read on from where the last one ended. Any other new contents, such as after a rotation, replace the history. A frozen incident is still compared and explained from its own log, until it's released.
- The tree shows each target's path as of the period's end. Probes on its earlier paths count toward no stop, even the ones that both paths share. Move back in time to see them.
- An address that moves to a hop that was silent is a change of path too. But if the only news is that the target answers at a later hop while its own is silent, it takes 10 such sweeps in a row, and the new path starts at the first. A sweep in which it doesn't answer at all ends the row. A target that answers at an earlier hop has moved at once.
- The target is taken to be the farthest address that answers on a path, unless that's a loop, or the prober goes on past its answers to hops that never answer, in 20 sweeps or in half of them.
- Probes aimed past a target count as its own, in its row, its graphs and its delay. But it's judged only after 20 sweeps, and blamed only if the probes aimed at its own hop show the trouble too.
- Silent stops at the same place in the tree are drawn as one. A silent stop is never the one that's blamed, and may belong to the zone on either side. A healthy path through it doesn't rule it out, since it may be another router on that path.
- A plain "No trouble found." needs every target to have been judged. If only some have, the headline says so.
- Going unprobed, a loop and a dead end are lapses. A period with one is an incident and is never calm, and its other trouble is told first.
- A target went unprobed if at least 3, and at least 5%, of its sweeps in the period end at a lost probe short of it. That counts the sweeps on its earlier paths too. No stop is blamed for it. The stop that's named is the farthest that answered in half of those sweeps, or in any if it's known to ignore probes. A saved explanation doesn't call the loss past that stop harmless.
- A path loops if its last stop's address also answers at an earlier hop, with another address between. That's told once the path has had 20 answered or lost probes at its end. Each address has the zone where it's first reached.
- A target is no longer reached if it answered on an earlier path, and on this one has lost 20 probes and answered none. Only a sweep's farthest probe counts toward the 20. A target that has never answered is only said not to answer.
- A loop or a dead end is judged on its path's whole life, and told in every period that has a sweep on that path. If the path was left before the period's end, it's told in the past tense, and `[` and `]` go to a period that ends on it instead.
- A stop needs 20 answered or lost probes in the period to be judged, and loss needs 3 lost probes to be trouble.
- One set of probes is clearly worse than another if it's at least twice as bad, and 3 standard errors apart. To rule out a stop, or to blame a second one, it takes more the more stops are troubled, since one of them may just be unlucky.
- A stop that has been seen to ignore probes isn't blamed for loss again on that path. The stop after it is. The same goes for delay, at a stop that has been seen to answer late while a later one was prompt. A habit is learned from any stretch of the path's life that shows it, but not from probes that the later stop wasn't sent.
- A later stop's replies clear a stop however few they are, and wherever in the period they came. It isn't blamed then, and isn't marked "or here" for loss if it ignores probes, but its zone stays open until the probes rule that out.
- A stop is ruled out only by probes from the same time as the troubled ones: its own, or if it neglects probes, those of another path through it. For delay, that path mustn't be newer than the troubled one.
- Trouble at the last stop that answers is reported as "may begin", since nothing confirms it. A target that answers probes aimed past it doesn't confirm itself.
- A later stop is blamed as well if the trouble gets clearly worse there.
- Trouble on several paths is told as one fault if it may begin at a stop that they share, and none is clearly worse. The path that places it best gives the zone, and the explanation says if a second fault farther on is possible.
- Busy and idle probes are compared within the period. If the home was busy throughout, trouble on its line is "in the home or at the provider". So is loss that comes when it's busy but brings no delay. Nor is the home blamed alone if its idle probes are too few to judge and aren't normal, or if another stop outside the home stays normal while it's busy.
- A busy home is blamed alone only if the delay began within three sweeps of the load, before or after, or ended that close to the load's end. One such moment in the period is enough. The change has to hold for most of the five replies on each side. A reply is late for this from 30 ms of extra delay, or from halfway between the idle and busy averages if that's less.
- The first hop is always the home's, and the next one outside the home is the provider's. With no `network home` line, the home also has the 192.168 addresses that follow the first hop, unless they're named as the provider's. With no `network provider` line, the provider has the private and carrier NAT addresses after those, and the /16 (or for IPv6 the /32) of the first public one.
- A calm period has no trouble or lapse, reaches some target, and doesn't overlap the incident. One on the same paths is preferred, then one with no slight trouble, and then the nearest earlier one, or else the nearest later one, in steps of a quarter of its length. If it reaches an end of the log, it's cut short there, and its true length is given. A stop is compared only if it was reached by the same addresses.
- `[` and `]` look at a period every quarter of its length, and at each one that ends where a target left a path. That one may hang over the start of the log, and then `←` can't move it.
- `c`, `e` and `s` freeze the period first. If an explanation's name is taken, a number is added to it.
