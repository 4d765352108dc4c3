# Reviews

## 2027-01-08, of ed03587
I found one bug, in an unusual use of the inbox. The examples list Z Cam at 12.5 to 13.8, and ANN-CCD as ANN's second code.

### Bug: an archive that's hard-linked into the inbox grows without end
**Input.** The archive is "in the format of an upload", and sending it again is how to give a newly listed star its history (question 3). This one has 10,000 reports:

    cp -r example tmp/net && mkdir tmp/net/inbox
    yes a,b,2020-01-01T00:00:00Z,1 | head -10000 > tmp/net/inbox/old.csv
    tmp/main tmp/net --once
    ln tmp/net/archive.csv tmp/net/inbox/again.csv
    timeout 2 tmp/main tmp/net --once

**Right answer.** The run ends, with each of the upload's reports archived once (rule 7), or with the link left in the inbox, as NOTES.md says of links. A copy of a 20,000-line archive takes 0.03 s, and a hard link to one of 5,000 works too.

**What it did.** It added to archive.csv until it was killed. One of 540 KB reached 284 MB in 5 s, so it would fill the disk. A restart did the same again, and an upload that came later wasn't archived.

### For the owner to decide
Each of these follows the written rules, or is a gap that README.md or NOTES.md names. I saw each happen. The worst come first.

1. **Should a late return bring back the surprises that its event hid?** An outburst is announced on the 7th, and last seen on the 12th. On the 18th, Joe and Kim send 10.4 and 10.5. Ten minutes later come Hal's 13.0 of the 14th and Ivy's 13.1 of the 15th. Subscribers hear `returned` while the star is in a new outburst, which is never announced, even after more pairs on the 19th and 20th. So the order of two uploads decides whether an outburst is announced.
2. **Should an outburst that was never announced count toward the range while it lasts?** Two observers' 10.4 and 10.5, sent 13 hours late, bring no notice. Once they're 25 hours old, neither does a fresh pair at that level.
3. **Should a newly listed star get its archived history?** Three observers saw 10.0 five days ago, before the star was listed. After it's listed, tonight's 10.0 and 10.1 are announced as an outburst. The same happens if the three are in the middle of an old notebook.
4. **Should a column that's nearly `second_code` be refused?** One headed `Second_Code`, `second code` or `second-code` is ignored with no warning, and ANN's 10.4 and ANN-CCD's 10.5 are announced as two observers'. `Reach` for `reach` exits with 2.
5. **Should taking somebody off the list make two observers of them?** With a case open on those two reports, remove ANN's line and restart. Her own pair is announced, with no new report.
6. **Should a correction withdraw a slip?** Gus sends 10.4, and then 13.4 for the same time. With Bob's 13.3, the case is refuted. Hal's 10.5 is then announced at once, as confirmed by Gus's 10.4.
7. **Should quiet reports keep an event running?** From a range of 12.5 to 12.5, 13.5 and 13.6 are announced as a fade on the 7th. Reports of 13.0 and 13.1 on the 13th keep it running, so a real fade to 15.3 and 15.4 on the 19th brings no notice.
8. **Should a short stop lose an event?** README.md warns of stops of over 7 days, but two hours can do it. The last sighting is at 20:55 on the 7th, and the worker is stopped from 20:00 to 22:00 on the 14th. The event is `lost`, though a sighting from 20:30 is in the inbox.
9. **Does rule 15 cover reports that haven't been screened?** It has no exception, but ANN was asked about Gus's 10.4 after ANN-CCD had reported, when that report was dated 6 minutes ahead, was in the middle of an old notebook, or was held behind 3,000,000 recent lines.
10. **Do the two limits on slips still stand?** If only somebody in daylight reaches 18.5, Hal's slip of 18.0 stops all requests about Gus's 15.0. And a slip of 25.0 is one of the two reports that refute an outburst.
11. **Should these two losses bring a warning?** An upload is lost if another is renamed over it before it's taken. A line that's added to archive.csv by hand is removed at the next start, if a SIGTERM had interrupted an upload's filing. The documents warn of both, but the program says nothing.

### What else I tried, and found right
- **Rules:** the edges of a surprise and of agreement, limits, and two codes in a reply, a confirmation, a return and a peak. A case that the build before second codes had saved was answered and confirmed under one.
- **Lists:** blank, quoted, repeated and invalid second codes, wrong cells, empty files, CR LF and byte-order marks.
- **Uploads:** the years 0 and 9999, leap seconds, odd numbers, names that are long or aren't UTF-8, and pipes, folders and symbolic links in the inbox. A symbolic link that takes the archive, a list or a subfolder out of the folder stops the worker, with a message.
- **Restarts while busy:** three senders and 500 kills or signals. All 14,252 reports were archived once, under their own codes. No notice was repeated, no allowance was passed, and nobody confirmed their own surprise.
- **Size:** 2,000,000 bad lines, or 25 MB of commas or quotes, took under 1 s. Very many open cases are slow, though I doubt that a network has them: a run took 4 s with 10,000 cases and 1,000 observers, and 33 s with 100,000 cases and 4.
