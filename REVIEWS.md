# Reviews

## 2027-01-08, of 8fadc16
This looks where the review below didn't. The code hasn't changed since, and that review's bug is still there. Hard-linking rejected.txt into the inbox does the same: 0.9 MB became 455 MB in 1 s.

I found three more bugs, all small. The examples list Z Cam at 12.5 to 13.8 and R CrB at 5.8 to 6.3. ANN, BOB, CY, DEE and EVE suit both, with allowances of 3. What needs the clock to move was run through the real `main` on a simulated machine, and the rest through the built program.

### Bug 1: a restart deletes a file from the inbox if it's a hard link to an interrupted upload
**Input.** A sender writes under another name, and uses `ln` so as not to replace anybody's upload. The worker is stopped while it reads:

    cp -r example tmp/net && mkdir tmp/net/inbox
    yes a,b,2020-01-01T00:00:00Z,1 | head -5000000 > tmp/net/inbox/notebook.txt
    ln tmp/net/inbox/notebook.txt tmp/net/inbox/notebook.csv
    timeout 0.2 tmp/main tmp/net --once
    tmp/main tmp/net --once

**Right answer.** notebook.txt is still there, since other names "stay in the inbox" (NOTES.md). It is, if the first run isn't stopped.

**What it did.** The second run deleted it, and said nothing. Its reports were archived, so what's lost is the sender's own file. A second upload that's linked to the same file is deleted too, and isn't archived: 5,000,000 reports were archived with the stop, and 10,000,000 without. NOTES.md says that a report that's sent twice is archived twice.

### Bug 2: once a surprise is refuted, each further report of it opens a case
**Input.** Four uploads of Z Cam, each followed by a run:

1. Gus's `<15`, dated 40 minutes ago.
2. Ann's 13 and Bob's 13, dated 10 minutes ago. Case 1 lapses as `refuted`.
3. Hal's `<15`, dated the same as Gus's.
4. Ivy's `<15`, dated the same as Gus's.

**Right answer.** One case and one lapse: "One surprise opens one case, however many people report it" (rule 6).

**What it did.** It opened cases 2 and 3, and at once put a `refuted` lapse for each in the outbox, though nobody had heard of either. One observer's run of 10.4s does the same, with a case and a lapse for each upload of frames from before the refutation. README.md's "No surprise is missed" has no exception for this, so that sentence and rule 6 can't both stand.

### Bug 3: setting the clock back asks somebody twice about one case
**Input.** Gus's 10.4 is dated an hour ago, and ANN, BOB and CY are asked. A minute later, the worker's clock is set back by 10 minutes.

**Right answer.** No new request. "Nobody is asked about a case twice in 24 hours" (NOTES.md), and three replies are still awaited. The owner has allowed that a case may lapse when the clock is set back, but this one stays open.

**What it did.** It at once asked DEE, EVE and ANN about case 1. So five people were waited for, and ANN had two requests a minute apart. It happens with `--once` and without.

### For the owner to decide
Each of these follows the written rules, and I saw each happen. The worst come first.

1. **Should the end of an outburst be announced as a fade, depending on how two reports arrive?** Three observers saw 12.5, 12.6 and 12.7, and then an outburst is announced. Five days later Gus sends 13.7, which is inside the listed range, and three people are asked about a fade. Hal's 13.7 then brings `returned`, and an announcement of that fade. Reports of 13.3 keep it running, so a real fade to 15.3 and 15.4 is missed 20 days later. If the two 13.7s come in one upload, there's only `returned`, and the real fade is announced.
2. **Should a steady fade be noticed?** Three observers follow R CrB every night from 6.0 to 14.0, at 0.4 magnitudes a night. There's no notice at all, since the range follows the star down.
3. **Should a case's own reports hide it on the next night?** Gus and Hal promptly send `<10` for R CrB, and nobody replies to the requests. Their 10.5 and 10.6, 25 hours later, bring only the old case's lapse, since the limits have joined the range. So do 10.0 and 10.1 of Z Cam, after a first night of 10.8 and 10.1.
4. **Should one faulty camera be able to use up everybody's allowance?** Gus sends 10.4 every 20 minutes, and each is refuted. Each opens a case and asks three people. After 80 minutes all five allowances are spent, and nobody is asked about Hal's 8.0 of R CrB.
5. **Should one run with the clock far ahead be recoverable?** An outburst is announced, and is then `lost` in a run that's dated a year ahead. With the clock put right, the star is seen back 2 days after the announcement, and a new outburst 3 days after that is never announced, since the lost event's end is still to come.
6. **Should an outburst be announced when it's already been seen to be over?** One upload has 10.4 and 10.5 from 11 hours ago, and two observers' 13.0 from 10 minutes ago. It's announced, and those two don't count toward its return.
7. **Should an upload whose header has the columns in another order be refused?** Under `star,observer,time,reading`, only the header is rejected, and for its time. The pair below it is archived as Z CAM's reports of the stars GUS and HAL, and isn't screened.

### What else I tried, and found right
- **Old folders:** five earlier versions, back to the first, were each killed while archiving, with a case open and an announcement made. I also put a request back as if a crash had held it up. This version sent it, took a reply, confirmed the case, and archived the right number of reports.
- **Uploads:** 400,000 randomly damaged lines brought no panic, and their archive, sent again, was archived byte for byte. 1,500 names with control characters or bytes that aren't UTF-8 were each archived once, under 60 kills. So were 2,500,000 lines that a sender appended to five files in the inbox as the worker ran, by their count.
- **Failing calls:** an archive that's a folder, or that reaches a limit on file size, gives exit 1, and the next run loses and repeats nothing. While another program locks the archive, requests and announcements still go out. A state that a kill left half written is cleared away.
- **Restarts:** the oldest case still chooses first, and a report that's timed to the microsecond is still known as a repeat.
- **Starting:** the folder as `.`, `..` or a link, the option first, and `nohup`. Dark hours such as `24:00` or `19:00+09:00`, repeated columns, missing headers and stray quotes in a list all exit with 2.
- **Size:** 60,000 one-line uploads took under a minute, whether old, recent or tonight's. That's about six times as long as 10,000.

## 2027-01-08, of ed03587
I found one bug, in an unusual use of the inbox. The examples list Z Cam at 12.5 to 13.8, and ANN-CCD as ANN's second code.

### Bug: an archive that's hard-linked into the inbox grows without end
**Input.** The archive is "in the format of an upload", and sending it again is how to give a newly listed star its history (question 3). This one has 10,000 reports:

    cp -r example tmp/net && mkdir tmp/net/inbox
    yes a,b,2020-01-01T00:00:00Z,1 | head -10000 > tmp/net/inbox/old.csv
    tmp/main tmp/net --once
    ln tmp/net/archive.csv tmp/net/inbox/again.csv
    timeout 2 tmp/main tmp/net --once

**Right answer.** The run ends, with each of the upload's reports archived once (rule 7), or with the link left in the inbox, as NOTES.md says of links. A copy of a 20,000-line archive takes 0.03 s, and a hard link to one of 5,000 works too.

**What it did.** It added to archive.csv until it was killed. One of 540 KB reached 284 MB in 5 s, so it would fill the disk. A restart did the same again, and an upload that came later wasn't archived.

### For the owner to decide
Each of these follows the written rules, or is a gap that README.md or NOTES.md names. I saw each happen. The worst come first.

1. **Should a late return bring back the surprises that its event hid?** An outburst is announced on the 7th, and last seen on the 12th. On the 18th, Joe and Kim send 10.4 and 10.5. Ten minutes later come Hal's 13.0 of the 14th and Ivy's 13.1 of the 15th. Subscribers hear `returned` while the star is in a new outburst, which is never announced, even after more pairs on the 19th and 20th. So the order of two uploads decides whether an outburst is announced.
2. **Should an outburst that was never announced count toward the range while it lasts?** Two observers' 10.4 and 10.5, sent 13 hours late, bring no notice. Once they're 25 hours old, neither does a fresh pair at that level.
3. **Should a newly listed star get its archived history?** Three observers saw 10.0 five days ago, before the star was listed. After it's listed, tonight's 10.0 and 10.1 are announced as an outburst. The same happens if the three are in the middle of an old notebook.
4. **Should a column that's nearly `second_code` be refused?** One headed `Second_Code`, `second code` or `second-code` is ignored with no warning, and ANN's 10.4 and ANN-CCD's 10.5 are announced as two observers'. `Reach` for `reach` exits with 2.
5. **Should taking somebody off the list make two observers of them?** With a case open on those two reports, remove ANN's line and restart. Her own pair is announced, with no new report.
6. **Should a correction withdraw a slip?** Gus sends 10.4, and then 13.4 for the same time. With Bob's 13.3, the case is refuted. Hal's 10.5 is then announced at once, as confirmed by Gus's 10.4.
7. **Should quiet reports keep an event running?** From a range of 12.5 to 12.5, 13.5 and 13.6 are announced as a fade on the 7th. Reports of 13.0 and 13.1 on the 13th keep it running, so a real fade to 15.3 and 15.4 on the 19th brings no notice.
8. **Should a short stop lose an event?** README.md warns of stops of over 7 days, but two hours can do it. The last sighting is at 20:55 on the 7th, and the worker is stopped from 20:00 to 22:00 on the 14th. The event is `lost`, though a sighting from 20:30 is in the inbox.
9. **Does rule 15 cover reports that haven't been screened?** It has no exception, but ANN was asked about Gus's 10.4 after ANN-CCD had reported, when that report was dated 6 minutes ahead, was in the middle of an old notebook, or was held behind 3,000,000 recent lines.
10. **Do the two limits on slips still stand?** If only somebody in daylight reaches 18.5, Hal's slip of 18.0 stops all requests about Gus's 15.0. And a slip of 25.0 is one of the two reports that refute an outburst.
11. **Should these two losses bring a warning?** An upload is lost if another is renamed over it before it's taken. A line that's added to archive.csv by hand is removed at the next start, if a SIGTERM had interrupted an upload's filing. The documents warn of both, but the program says nothing.

### What else I tried, and found right
- **Rules:** the edges of a surprise and of agreement, limits, and two codes in a reply, a confirmation, a return and a peak. A case that the build before second codes had saved was answered and confirmed under one.
- **Lists:** blank, quoted, repeated and invalid second codes, wrong cells, empty files, CR LF and byte-order marks.
- **Uploads:** the years 0 and 9999, leap seconds, odd numbers, names that are long or aren't UTF-8, and pipes, folders and symbolic links in the inbox. A symbolic link that takes the archive, a list or a subfolder out of the folder stops the worker, with a message.
- **Restarts while busy:** three senders and 500 kills or signals. All 14,252 reports were archived once, under their own codes. No notice was repeated, no allowance was passed, and nobody confirmed their own surprise.
- **Size:** 2,000,000 bad lines, or 25 MB of commas or quotes, took under 1 s. Very many open cases are slow, though I doubt that a network has them: a run took 4 s with 10,000 cases and 1,000 observers, and 33 s with 100,000 cases and 4.
