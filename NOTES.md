# Notes

## Open questions
- **Should a reading that's out of reach count against an outburst?** It does, like any faint reading. So a slip of 25.0 and a second observer's 13.0 refute an outburst at 10.0, which ends its requests. The strictest reading of rule 9 would ignore the 25.0, but also a true "<17" from an unlisted telescope.
- **Should timeouts pause while replies wait for a backlog?** They don't. A reply waits like any of tonight's reports, so if that takes over 30 seconds, its request can time out or its case can lapse meanwhile.

## Rules that must always hold
1. Nothing is announced unless two different observers made agreeing measurements within the time window, and one of those is itself surprising.
2. "Too faint to see" is only a limit. It's never taken for a measurement.
3. An old observation never gets anybody asked to look.
4. Nobody gets more requests in a night than their allowance.
5. I'm only asked to look when it's dark here, the star is up, and my equipment reaches the surprise that the request quotes.
6. One surprise opens one case, however many people report it, and it's announced at most once.
7. Every report is archived exactly once, even after a crash.
8. Tonight's report is never judged without the recent uploads that were already waiting, and it still goes ahead of old notebooks.
9. A reading that nobody's equipment could check never stops the requests about one that somebody's could. It takes a second observer's report to end that case.

## Other rules
### Reports
- Anyone may report and confirm, listed or not. Observers are told apart only by their codes, and whoever fills the inbox vouches for those.
- Names are ASCII letters, digits, spaces and `+-._`, and begin with a letter or digit. Case and extra spaces are ignored, so mu Cep and MU Cep need different names, such as miu Cep.
- A magnitude is from -30 to 30, with at most three decimals. Blank lines and headers are skipped.
- Lines end with LF or CR LF, and not with CR alone. One that's over 256 KB goes to rejected.txt in parts, and the log counts each part.
- A report of an unlisted star, or one dated over 5 minutes ahead, is archived and not screened.
- A report that's sent twice is archived twice and screened once. A correction doesn't withdraw the report that it corrects.
- An upload is screened when all of it has been read. Uploads are read side by side, and then archived one at a time.
- Uploads with a report from the last 24 hours in their first or last 8 KB are read first, then those with one from the last 30 days. A sighting deeper in a file waits for that file's turn.
- Any upload that has a report from the last 24 hours waits for the recent ones, whichever stars they're about. It may also wait for one that came just after it, but not for a file that has to stay in the inbox.
- An upload with nothing from the last 24 hours is screened and archived along with the next one that has, or when the backlog that it came in has been read.
- Hidden files, links, other names, unreadable files and files known to be open for writing stay in the inbox.

### Ranges and surprises
- The recent range leaves out the last 24 hours. Each end is the furthest that two different observers reached, and limits count toward the faint end alone.
- An earlier outburst counts toward the range, so another within 30 days is no surprise unless it's 1 magnitude brighter.
- With measurements from fewer than three observers, the listed range is used, widened by whatever two observers reached.
- A report is compared with the range once, when it arrives. History that comes later opens no case.
- A limit at least 1 magnitude fainter than the range opens a case for a fade.
- A star can have one open case in each direction. When another surprise replaces the case's own, the case takes the range that it was compared with. In a tie, the case keeps the one that it has.
- A surprise that's out of reach still opens a case, counts as a reply, and can be half of an announcement. A limit's reach goes by its number.
- Reach is judged by the list that's in use when a surprise is screened. So editing the list doesn't change a case's surprise until the next one comes.
- After an announcement, the star gets no new case in that direction for 7 days.

### Requests and outcomes
- A measurement is unusual if it's at least 0.5 magnitudes outside the range. Two that are under 1 magnitude outside it neither confirm nor refute a case by themselves. One that's 12 to 24 hours old can confirm a case, but can't open one or count as a reply.
- A measurement that isn't unusual counts against a case. So does a limit against an outburst, if the observer would have seen an unusual star.
- Any new, fresh report of the star from someone who was asked is their reply.
- A surprise has to be under 12 hours old when it's screened. Its case may go on asking until it's 24 hours old.
- Equipment has to reach 0.5 magnitudes fainter than the surprise.
- Nobody is asked about a case twice in 24 hours, or if they've reported on the star since the case's surprise.
- Those with the fewest requests tonight are asked first, in the list's order, and the oldest case chooses first. If nobody suits, the case waits.
- An observer's allowance is renewed in the middle of their daylight.
- A request that a crash held up is dropped if its `reply_by` or its night has passed, or its observer may no longer be asked. That leaves a gap in the outbox's numbers, and it still counts as asked.

### Running it
- The two lists are read at startup. A star that's taken off the list gets no more requests.
- The inbox is checked every second, and cases at least every 30 seconds.
- A case lapses if the worker's clock is set back to over 5 minutes before its surprise.
- After a restart, uploads that were still waiting to be archived are screened again.
- An upload that was interrupted is taken back out of the archive and filed again. So only move or edit archive.csv and rejected.txt while the worker is stopped and work/filing/ is empty.
