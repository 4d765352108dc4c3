# Notes

## Rules that must always hold
1. Nothing is announced unless two different observers made agreeing measurements within the time window, and one of those is itself surprising.
2. "Too faint to see" is only a limit. It's never taken for a measurement.
3. An old observation never gets anybody asked to look.
4. Nobody gets more requests in a night than their allowance.
5. I'm only asked to look when it's dark here, the star is up, and my equipment reaches the surprise that the request quotes.
6. One surprise opens one case, however many people report it, and it's announced at most once.
7. Every report is archived exactly once, even after a crash.
8. Tonight's report is never judged without the recent uploads that were already waiting, and it still goes ahead of old notebooks.
9. A reading that nobody's equipment could check never by itself stops the requests about one that somebody's could. It takes a second observer's report to end that case.
10. For a star and direction, announcements and endings alternate: each event ends once, before the next is announced, even after a crash.
11. However late they arrive, reports dated up to an event's end never get it announced again, or get anybody asked about it.
12. One observer alone can never make an event return, and a limit is never its peak.
13. Any range that a listed star is judged by lies inside its listed range or takes in all of it. So coming back to its quiet level from a range outside it is never a surprise.
14. A real surprise still opens a case, whether it's beyond a widened range or, when the star has no event running, a jump within the listed one.
15. Nobody is asked about a case when they've reported on the star, under either of their codes, since its surprise.
16. Every report is archived under the code that it was sent under.
17. The last 7 days' readings of an outburst or fade, 0.5 magnitudes or more outside the listed range, never carry the recent range beyond it.
18. While an event runs, a reading inside the listed range opens no case. If it's dated over 24 hours after the announcement, it never keeps the event running.
19. A run with `--once` ends, unless uploads keep arriving. It waits while another program has archive.csv or rejected.txt locked, and notices still go out meanwhile.

## Other rules
### Reports
- Anyone may report and confirm, listed or not. Observers are told apart by their codes, and whoever fills the inbox vouches for those.
- A listed observer's two codes are one observer, in every rule that counts observers, so nobody's camera confirms their own sighting. The list in use says whose a code is, also for reports and requests from before it was edited.
- Names are ASCII letters, digits, spaces and `+-._`, and begin with a letter or digit. Case and extra spaces are ignored, so mu Cep and MU Cep need different names, such as miu Cep.
- A magnitude is from -30 to 30, with at most three decimals. Blank lines and headers are skipped.
- Lines end with LF or CR LF, and not with CR alone. One that's over 256 KB goes to rejected.txt in parts, and the log counts each part.
- A report of an unlisted star, or one dated over 5 minutes ahead, is archived and not screened.
- A report that's sent twice is archived twice and screened once. A correction doesn't withdraw the report that it corrects.
- An upload is screened when all of it has been read. Uploads are read side by side, and then archived one at a time.
- Uploads with a report from the last 24 hours in their first or last 8 KB are read first, then those with one from the last 30 days. A sighting deeper in a file waits for that file's turn.
- Any upload that has a report from the last 24 hours waits for the recent ones, whichever stars they're about. It may also wait for one that came just after it, but not for a file that has to stay in the inbox.
- While an upload that has been read waits for others, all its reports already count toward ranges and returns.
- An upload with nothing from the last 24 hours is screened and archived along with the next one that has, or when the backlog that it came in has been read.
- Hidden files, symbolic links, other names, unreadable files and files known to be open for writing stay in the inbox.

### Ranges and surprises
- The recent range leaves out the last 24 hours. Each end is the furthest that two different observers reached, and limits count toward the faint end alone.
- What's over is left out too, whether or not it was announced. A measurement at least 0.5 magnitudes outside the listed range, or a limit that far on the faint side, is over once two different observers each have a later-dated report that would count against such a case by the listed range. That goes by the last 30 days' reports, including tonight's.
- Such a measurement or limit is also treated as over while it's over 24 hours and at most 7 days old.
- If two observers have reports that are over, or fewer than three have measurements in the rest, the listed range is used, widened by whatever two observers reached in the rest.
- A report is compared with the range once, when it arrives. History that comes later opens no case, and changes no case's range.
- A limit at least 1 magnitude fainter than the range opens a case for a fade.
- A star can have one open case in each direction. When another surprise replaces the case's own, the case takes the range that it was compared with. In a tie, the case keeps the one that it has.
- A surprise that's out of reach still opens a case, counts as a reply, and can be half of an announcement. A limit's reach goes by its number.
- Reach is judged by the list that's in use when a surprise is screened. So editing the list doesn't change a case's surprise until the next one comes.

### Requests and outcomes
- A measurement is unusual if it's at least 0.5 magnitudes outside the range. Two that are under 1 magnitude outside it neither confirm nor refute a case by themselves. One that's 12 to 24 hours old can confirm a case, but can't open one or count as a reply.
- A measurement that isn't unusual counts against a case. So does a limit against an outburst, if the observer would have seen an unusual star. A reading that's out of reach counts like any other.
- Whether a new case is already refuted goes by its surprise once all the reports that came with it have been screened. A case that stays open gets its lapse later, even if nobody could be asked about it.
- Any new, fresh report of the star from someone who was asked is their reply, under either of their codes. An edit to the list doesn't make a reply of one that has already been screened.
- A surprise has to be under 12 hours old when it's screened. Its case may go on asking until it's 24 hours old.
- Equipment has to reach 0.5 magnitudes fainter than the surprise.
- Nobody is asked about a case twice in 24 hours, or if they've reported on the star since the case's surprise.
- Those with the fewest requests tonight are asked first, in the list's order, and the oldest case chooses first. If nobody suits, the case waits.
- An observer's allowance is renewed in the middle of their daylight.
- A request that went to what is now somebody's second code counts as one to them, for its case and for their allowance.
- A request that a crash held up is dropped if its `reply_by` or its night has passed, if its observer may no longer be asked, or if it's to what is now a second code. That leaves a gap in the outbox's numbers, and it still counts as asked.

### Events
- An announcement starts an event, with its case's number, direction and range. While it runs, its star gets no new case in that direction, and surprises in the other are judged by its stretched range. It asks nobody to look.
- A case that's already open in the other direction has its own range stretched too, from the next check, and it stays so after the event.
- Stretching goes by the list in use, or if the star has been taken off it, by the last list that had it.
- A sighting is a measurement at least 0.5 magnitudes outside the event's range, or for a fade such a limit, dated from 24 hours before the announcement. A report shows the star back if it's a measurement that isn't beyond that end at all, or for an outburst such a limit. For a report that's dated over 24 hours after the announcement, both go by the stretched range. Both count up to 30 days late.
- An event has `returned` when two different observers' reports from the last 30 days show the star back, both dated over 5 minutes after the announcement, with no sighting between them or at either's time. It ends at the second's date, the earliest that will do. That's noticed before the fresh reports that come with them are screened.
- An event is `lost` when its latest sighting is over 7 days old, and ends 7 days after that sighting. That's decided before new reports are taken in, and time alone brings it.
- An ending sums up all the sightings dated up to the end, however long ago, and is never revised.
- Afterwards, a report dated up to the end is never a surprise, half of an announcement or a sighting in that direction. It can still be a reply.
- A report that's dated after the end, but was screened while the event still ran, opens no case. It can be half of the next announcement.
- Of the notices that are given together, those of cases that ran out, or that an edit to a list has settled, come first, then `lost` events, then `returned` ones, and then the rest.
- An announcement from before events were followed keeps its 7 days with no new case in that direction, and gets no ending.

### Running it
- The two lists are read at startup. A star that's taken off the list gets no more requests.
- The range of each open case and running event is widened as a recent one is, by the list in use, if its star is still listed. That's done at the first check after startup, before anything is judged, and a later edit to the list doesn't undo it.
- A widened or stretched case keeps its surprise, and goes on asking until it ends. If that reading is no longer unusual, it counts against the case.
- An event whose range is widened or stretched at startup may be `lost` at once, or failing that have `returned` by the reports already held. Its ending counts the announced pair and any sightings that were already over 30 days old. The rest go by the new range.
- If an edit makes two observers of one, the reports already held may end a case or make an event return, at the first check after startup.
- If an edit makes one observer of an announced pair, the announcement stands and its event runs on. Unless somebody else has measured that event, its peak is the furthest that both codes reached.
- Of the sightings that it had forgotten, a version without second codes kept only the two furthest codes'. If those turn out to be one observer's, the peak goes by the other observers' reports that were still held.
- The inbox is checked every second, and cases and events at least every 30 seconds. Timeouts don't pause for a backlog.
- A case lapses if the worker's clock is set back to over 5 minutes before its surprise.
- After a restart, uploads that were still waiting to be archived are screened again.
- A hard link to archive.csv or rejected.txt becomes an ordinary upload if that file is moved away or replaced. One that an earlier version had already taken is removed, and none of it is archived again.
- If archive.csv and rejected.txt are the same file, the worker exits with 1 when it comes to archive an upload.
- An upload that was interrupted is taken back out of the archive and filed again. So only move or edit archive.csv and rejected.txt while the worker is stopped and work/filing/ is empty.
