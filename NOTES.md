# Notes

## Rules that must always hold
The list in use says who counts as one observer. README.md has the known limits.

1. Nothing is announced unless two different observers made agreeing measurements within the time window, and one of those is itself surprising.
2. "Too faint to see" is only a limit. It's never taken for a measurement.
3. An old observation never gets anybody asked to look.
4. Nobody gets more requests in a night than their allowance.
5. I'm only asked to look when it's dark here, the star is up, and my equipment reaches the surprise that the request quotes.
6. One surprise opens one case, however many people report it, and it's announced at most once. After an event is lost, a later report can be a new surprise.
7. Every report is archived exactly once, even after a crash. The one exception is a second upload that's a hard link to an interrupted one, which the restart deletes.
8. Tonight's report is never judged without the uploads that were already waiting and have a recent report at either end, and it goes ahead of old notebooks.
9. A reading that nobody's equipment could check never by itself stops the requests about one that somebody's could. It takes a second observer's report to end that case.
10. For a star and direction, announcements and endings alternate: each event ends once, before the next is announced, even after a crash.
11. However late they arrive, reports dated up to an event's end never get it announced again, or get anybody asked about it.
12. One observer alone can never make an event return, and a limit is never its peak.
13. Any range that a listed star is judged by lies inside its listed range or takes in all of it. So coming back to its quiet level from a range outside it is never a surprise.
14. A surprise opens or joins a case, unless an announced event in its direction hides it. That includes one beyond a widened range and, when the star has no event running, a jump within the listed one.
15. Nobody is asked about a case once a report of the star that they've made since its surprise, under either of their codes, has been screened.
16. Every report is archived under the code that it was sent under.
17. The last 7 days' readings of an outburst or fade, 0.5 magnitudes or more outside the listed range, never carry the recent range beyond it.
18. While an event runs, a reading inside the listed range opens no case. If it's dated over 24 hours after the announcement, it never keeps the event running.
19. A run with `--once` ends, unless uploads keep arriving. It waits while another program has archive.csv or rejected.txt locked, and notices still go out meanwhile.

## Other rules
### Reports and lists
- Anyone may report and confirm, listed or not. Whoever fills the inbox vouches for the codes.
- Names and codes are ASCII letters, digits, spaces and `+-._`, and begin with a letter or digit. Case and extra spaces are ignored, so mu Cep and MU Cep need different names, such as miu Cep.
- A magnitude is from -30 to 30, with at most three decimals. Blank lines are skipped, and so is the usual header, wherever it is.
- Lines end with LF or CR LF, and not with CR alone. One that's over 256 KB goes to rejected.txt in parts, and the log counts each part.
- A report of an unlisted star, or one dated over 5 minutes ahead, is archived and not screened.
- A report that's sent again is archived again, but is screened only once. A correction doesn't withdraw the report that it corrects.
- A list is wrong if a name or a code is invalid, or is given twice in any column. So is observers.csv if a heading has the letters of `second_code` but another spelling, such as `Second Code`. The message quotes what's wrong.

### The inbox
- An upload is screened when all of it has been read. Uploads are read side by side, and then archived one at a time.
- Uploads with a report from the last 24 hours in their first or last 8 KB are read first, and then those with one from the last 30 days there.
- An upload that has a report from the last 24 hours waits for both those kinds, whichever stars they're about, and meanwhile its reports already count toward ranges and returns. It may also wait for one that came just after it, but later ones can't put it off for ever, and nor can a file that has to stay in the inbox.
- Any other upload is screened and archived along with the next one of tonight's, or when the backlog that it came in has been read.
- The worker doesn't take hidden files, symbolic links, other names, unreadable files or files known to be open for writing.
- Nor does it take a hard link to archive.csv or rejected.txt, which it logs, until that file is moved away or replaced. One that an earlier version had already taken is removed, and none of it is archived again. To send the archive again, copy it.

### Ranges
- A reading is *unusual* if it's at least 0.5 magnitudes outside a range. A limit can only be so on the faint side. A measurement that isn't unusual *counts against* an outburst or a fade, and so does a limit against an outburst, if the observer would have seen an unusual star.
- The recent range leaves out the last 24 hours. Each end is the furthest that two different observers reached, and limits count toward the faint end alone.
- It also leaves out a reading that's unusual by the listed range, until that's 7 days old, and for good once it's *over*. It's over when two observers each have a later-dated report that counts against it by the listed range, even tonight's, whether or not it was announced.
- The listed range is used, extended by whatever two observers reached in the rest, if fewer than three have measurements there, or if two have readings that are over or are left out between their first and seventh days.
- A range that reaches outside the listed one at either end is *widened* to take in all of it. That goes for the recent range, and at startup for those of open cases and running events.
- While an event runs, ranges are *stretched* to take in the whole listed one, even from inside it. The event's stretched range judges surprises in the other direction, and its own reports that are dated over 24 hours after the announcement. A case that's open in the other direction has its own range stretched.
- Widening and stretching go by the list in use, and an event whose star has been taken off it goes by the last list that had it. Neither a later edit nor the event's end undoes them. A case keeps its surprise and goes on asking, though that reading may now count against it.

### Cases
- A report is compared with the range once, when it's screened. History that comes later opens no case, and changes no case's range.
- A limit that's at least 1 magnitude fainter than the range is a surprise, for a fade.
- A star can have one open case in each direction. The case's own surprise is the latest that's *in reach*, or failing that the latest, and it brings the range that it was compared with. In a tie, the case keeps the one that it has.
- In reach means that some listed observer's equipment goes 0.5 magnitudes fainter than the measurement or limit, whatever their sky or allowance. That's judged as each surprise is screened.
- Two unusual measurements that are under 1 magnitude outside the range neither confirm nor refute a case by themselves. A report that's 12 to 24 hours old can help to do either.
- A case is refuted by two observers' reports that count against it, dated since its surprise. If it could be announced too, it's announced.
- A new case that's already refuted, once all the reports that came with it have been screened, gets no notice, so case numbers can have gaps. Any other case gets its lapse, even if nobody could be asked about it.

### Requests
- Any new report of the star that's under 12 hours old, from somebody who was asked, is their reply, under either of their codes.
- Nobody is asked about a case twice in 24 hours, unless the clock is set back.
- Those with the fewest requests tonight are asked first, in the list's order, and the oldest case chooses first. If nobody suits, the case waits.
- An observer's allowance is renewed in the middle of their daylight.
- A request that a crash held up is dropped if its `reply_by` or its night has passed, if its observer may no longer be asked, or if it's to what is now a second code. That leaves a gap in the outbox's numbers, and it still counts as asked.

### Events
- An event keeps its case's number, direction and range.
- A *sighting* is a reading that's unusual in the event's direction, dated from 24 hours before the announcement. A report shows the star *back* if it's a measurement that isn't beyond that end at all, or for an outburst such a limit. Both count up to 30 days late.
- An event has `returned` when two observers' reports show the star back, both dated over 5 minutes after the announcement, with no sighting between them or at either's time. It ends at the second's date, the earliest that will do. That's noticed before the fresh reports that come with them are screened.
- Whether an event is `lost` is decided before new reports are taken in, and time alone brings it. It ends 7 days after its latest sighting.
- An ending sums up all the sightings dated up to the end, however long ago, and is never revised. Its peak is the furthest that two observers' measurements reached.
- Afterwards, a report dated up to the end is never a surprise, half of an announcement or a sighting in that direction. One that's dated later, but was screened while the event ran, opens no case, though it can be half of the next announcement.
- An announcement by a version that didn't follow events allows no new case in its direction for 7 days, and gets no ending.

### Edits to the lists
- A star that's taken off the list gets no more requests.
- The list in use says whose a code is, also for earlier reports and requests, and for allowances. But an edit doesn't make a reply of a report that has already been screened.
- At the first check after startup, a wider range or a change of codes may end a case or an event, by the reports already held. Such an ending counts the announced pair and any sightings that were already over 30 days old, and the rest go by the new range.
- If an edit makes one observer of an announced pair, the event runs on. Unless somebody else has measured it, its peak is the furthest that both codes reached.
- Of the sightings that it had forgotten, a version without second codes kept only the two furthest codes'. If those turn out to be one observer's, the peak goes by the other observers' reports that were still held.

### Running it
- The inbox is checked every second, and cases and events at least every 30 seconds, even during a backlog.
- Of the notices that are given together, those of cases that ran out, or that an edit to a list has settled, come first. Then come `lost` events, then `returned` ones, and then the rest, oldest case first.
- A case lapses if the worker's clock is set back to over 5 minutes before its surprise.
- After a restart, uploads that were still waiting to be archived are screened again, and one that was interrupted is taken back out of the archive and filed again. So only move or edit archive.csv and rejected.txt while the worker is stopped and work/filing/ is empty.
- If archive.csv and rejected.txt are the same file, the worker exits with 1 when it comes to archive an upload.
- At startup, the saved state is checked against its checksum and the desk's claims about its data. A version from before stretched ranges can't open it.
