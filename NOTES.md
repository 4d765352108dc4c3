# Notes

## Open questions
- **The spec gives no numbers.** The ones in src/policy.stet are guesses that suit visual estimates. Are they the ones that the network wants?
- **Is a fade a surprise?** The title says outburst, and the text says surprise. Both directions open cases, and each notice says which it is.
- **Who may confirm?** Anyone who reports, listed or not. Observers are told apart only by their codes, so whoever fills the inbox has to vouch for those.
- **How do requests reach people?** The spec names no channel, so they're files in an outbox, for a mailer to take.

## Rules that must always hold
1. Nothing is announced unless two different observers made agreeing measurements within the time window.
2. "Too faint to see" is only a limit. It's never taken for a measurement.
3. An old observation never gets anybody asked to look.
4. Nobody gets more requests in a night than their allowance.
5. I'm only asked to look when it's dark here, the star is up, and my equipment can reach it.
6. One surprise opens one case, however many people report it, and it's announced at most once.
7. Every report is archived exactly once, even after a crash, and old notebooks never hold up tonight's.
