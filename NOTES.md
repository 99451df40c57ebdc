# Notes

## Open questions
- **What does a probe log look like?** SPEC.md doesn't say, so README.md defines a format. Logs from real routers will need converting to it, or a new src/entries.stet.
- **When is a probe lost?** We say after 5 seconds with no reply, by the log's clock. A later reply doesn't bring it back.
- **How much loss or delay is trouble?** The limits in README.md are our choice, and haven't been tried on real customers' logs.
- **Does the prober keep to one path?** Every change of path starts separate statistics, even a change back. If a load balancer spreads one target's probes over several paths, that target never gathers enough probes to be judged.

## Rules that must always hold
1. Every probe is counted exactly once, as answered, lost or still waiting.
2. A stop that ignores probes is never blamed for loss when later stops answer normally.
3. A changed path starts separate statistics.
4. Trouble that's placed in the home, at the provider or farther away really begins there. If the probes can't tell, it says so.
5. A frozen incident doesn't change, however the log grows.
6. Saving an explanation never overwrites a file.
