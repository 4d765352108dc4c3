# Star outburst confirmation
A worker that screens brightness estimates against each star's recent range, asks a few well-placed observers to confirm a surprise, announces it once two of them agree, and says when it's over. Every report is archived. It reads uploads, follows cases and fills the archive at the same time, so years of notebooks don't hold up tonight's sightings.

## Try it
    stet build -o tmp/outburst
    cp -r example tmp/net && mkdir tmp/net/inbox
    echo "gus,Z Cam,$(date -u +%FT%TZ),10.4" > tmp/net/inbox/first.csv
    tmp/outburst tmp/net --once     # asks whoever is in the dark
    echo "ann,Z Cam,$(date -u +%FT%TZ),10.6" > tmp/net/inbox/reply.csv
    tmp/outburst tmp/net --once     # announces the outburst
    cat tmp/net/outbox/*.json tmp/net/archive.csv

Without `--once` it runs until it's stopped. It exits with 2 for a wrong option or list, and with 1 if the disk fails or another worker has the folder. After any stop or crash, just start it again.

## The folder
| Name | What it holds |
|-|-|
| stars.csv | The stars to screen: position in degrees, and range of magnitudes when quiet |
| observers.csv | Who may be asked: place in degrees north and east, dark hours in UTC, the faintest magnitude that they can measure, requests per night, and optionally a second code |
| inbox/ | Uploads, named `*.csv`. Write each under another name, and when it's complete, rename it to a name that isn't in use |
| outbox/ | A numbered JSON file for each `request`, `announcement`, `lapse` and `ending`. A mailer should send and remove the `*.json` files |
| archive.csv | Every report, in the format of an upload |
| rejected.txt | Each line that couldn't be read, with the reason |
| work/ | The worker's own state |

**A hard link to archive.csv or rejected.txt is left in the inbox,** with a line in the log, and none of it is taken. To send the archive again, copy it. Other hard links are uploads like any other.

An upload has lines of `observer,star,time,reading`. A time looks like `2027-01-07T21:30:00Z`, or has an offset. A reading is a magnitude (`10.4`), a limit for a star that was too faint to see (`<14.2`), or `unable`. To reply to a request, send a report.

## Second codes
An observer who reports under two codes, such as ANN by eye and ANN-CCD by camera, can list the other in the column `second_code` of observers.csv. An empty cell means that they have none, and the column may be left out.

    code,latitude,longitude,dark_from,dark_until,reach,allowance,second_code
    ANN,52.2,0.1,19:00,05:00,14.5,3,ANN-CCD
    BOB,48.1,11.6,18:00,04:30,12.0,2,

- **Requests go to the first code,** and a report under either is a reply. Nobody is asked about a case if they've reported on the star under either since its surprise.
- **A report keeps the code that it was sent under,** in the archive and in notices.
- **The two codes are still one observer.** ANN-CCD can open a case, and confirm anybody's surprise but ANN's. The two also count once toward a lapse, a return, a range or a peak.
- **The list in use says whose a code is,** even for earlier reports, though those don't become replies.

A second code is spelled like any other, with case and extra spaces ignored. If it isn't a valid name, is anybody's first code or is given twice, the worker names it and exits with 2.

The heading has to be spelled `second_code`. If another heading in observers.csv has the same letters, ignoring case, as `Second_Code` and `second code` do, the worker quotes it and exits with 2. **Other unknown columns are ignored,** in both lists, so one headed `2nd code` gives nobody a second code.

## How it decides
- **Tonight's reports wait for the last 30 days' uploads** that were already there when theirs was found, however many or long those are, so that the range is right. Uploads that keep arriving can slow them, but can't put them off for ever.
- **They go ahead of older notebooks,** however many are waiting. The worker tells uploads apart by the times in each file's first and last 8 KB, or 200 lines or so. So recent reports in the middle of an old notebook aren't waited for, and may be missing from the range.
- **A surprise** is an observation under 12 hours old that's at least 1 magnitude outside the star's range over the last 30 days. It opens a case, for an outburst or a fade.
- **A range that reaches outside the listed one** at either end, by any amount, is widened to take in all of it, so that going back to quiet is no surprise. For a star that's listed at 12.5 to 13.8, 10.0 to 10.0 becomes 10.0 to 13.8. A range inside the listed one, ends included, stays as it is. At startup, the ranges of open cases and running events are widened in the same way.
- **A case's surprise** is the one that its requests quote. It's the latest that's *in reach*, or failing that the latest. In reach means that some listed observer's equipment goes 0.5 magnitudes fainter, whatever their sky or allowance. So a slip such as 25.0 doesn't displace a real 15.0. A slip that's in reach can't be told from the truth, so it still chooses the equipment.
- **Three observers at a time are asked,** if it's dark for them, the star is 20° up and their equipment reaches the surprise. A reply, or 45 minutes without one, brings in the next.
- **An announcement** needs two observers' measurements from the last 24 hours, within 0.5 magnitudes of each other, and at least one of them 1 magnitude outside the range.
- **A case lapses** when two observers have since seen nothing unusual, or 24 hours after its surprise's date. One that would be refuted as soon as it opened gives no notice, so case numbers can have gaps. One that would be announced at once still is.
- **An announcement starts an event.** While that runs, the star gets no new case in that direction. It has `returned` when two observers have seen the star back in its range, with no sighting of the event between them. It's `lost` after 7 days with no sighting.
- **An event's range is *stretched* to take in the whole listed range,** for any surprise in the other direction, and for reports that are dated over 24 hours after the announcement. So quiet readings open no case while it runs, and after its first day quiet measurements show the star back. With no event running, a jump within the listed range still opens a case.
- **A stop of over 7 days loses every event,** even if its sightings are waiting in the inbox. One that's still surprising is then announced again.
- **What's over leaves the range,** whether or not it was announced, so that it doesn't hide the next one. That goes by the listed range, so **stars.csv should give a star's quiet range.** Outbursts inside the listed range still hide each other.
- **The range doesn't follow a steady change.** A reading that's 0.5 magnitudes or more outside the listed range stays out of the recent one for 7 days. **A slow enough change is still missed,** such as a fade of 0.1 magnitudes a night, since it never gets 1 magnitude beyond where it was a week before.

An ending sums up its event, and is never revised. Its peak is the furthest that two observers' measurements reached.

    {"type":"ending","about":{"case":1,"star":"Z CAM","kind":"outburst"},"reason":"returned","first_seen":"2027-01-07T20:50:00.000Z","last_seen":"2027-01-12T20:00:00.000Z","ended":"2027-01-14T20:00:00.000Z","peak":"10.1"}

The numbers are in src/policy.stet, and NOTES.md has the finer rules.

## Known limits
- If a star's listed range takes in its outbursts, they can hide each other. One may be `returned` on its second day, and its real end may be announced as a fade.
- A slow enough change is missed, such as a fade of 0.1 magnitudes a night.
- A slip that somebody's equipment could check can't be told from the truth, so it decides who is asked. One faulty camera can spend everybody's allowance.
- An outburst that has already been seen to be over is still announced. A late return doesn't reopen the surprises that its event hid.
- A newly listed star gets no history from the archive. Taking somebody off the list makes two observers of their codes.
- Recent reports in the middle of an old notebook aren't waited for, so they may be missing from a range. Somebody can be asked to look while their own report is still waiting to be screened.
- An upload's columns go by their order, whatever its header says. A list's unknown columns are ignored, so one headed `2nd code` gives nobody a second code.
- A stop of over 7 days loses every event, even if its sightings are waiting in the inbox, and one that's still surprising is then announced again. Even a short stop can lose an event, if it spans the seventh day after the last sighting.
- Setting the clock back can ask somebody twice about a case. A run with the clock far ahead loses running events, and hides the next ones for up to 7 days after their last sightings.
- A restart in the middle of an upload deletes any other name in the inbox that's a hard link to it.

## What's proved
These are proved of the *desk*, the code that makes the decisions, unless it crashes or hangs. It works in steps, such as taking in reports and *reviewing* the open cases. Most rules are proved of one step, and that the steps are joined up rightly is only tested.

Cases:
- **No surprise is missed.** A listed star's report that's new, under 12 hours old and 1 magnitude outside the range opens or joins a case, though a new one may be refuted at once, with no notice. During an event in the other direction, that goes by the event's stretched range. A limit is never taken as a sign of an outburst. There are three exceptions, each for one star and direction:
  - An event is running.
  - The report is dated up to the last event's end.
  - A version that didn't follow events made an announcement in the last 7 days.
- **A listed star's report is kept for 30 days** from its date, unless that's over 5 minutes ahead.
- **Coming back to quiet is never a surprise,** from a range that reaches outside the listed one. Any range that a listed star is judged by, even a saved one, lies inside its listed range or takes in all of it. Widening goes no further than that needs, except that an open case's range is stretched while its star has an event running.
- **While an event runs, a reading inside the listed range opens no case,** and becomes no case's surprise. If it's dated over 24 hours after the announcement, it's no sighting, so it doesn't keep the event from being lost.
- **A new outburst or fade doesn't carry the recent range with it.** An end that's beyond the listed range comes from a reading that's over 7 days old, or under 0.5 magnitudes outside it.
- **A surprise that's out of reach never displaces one that's in reach.** A new surprise replaces the case's own if it alone is in reach, or if it's later and both or neither are. Any other surprise leaves the case's surprise and range as they were. The three exceptions above apply here too.
- **An observation over 12 hours old never opens a case or becomes its surprise,** and every request is about an open case's surprise. Such an observation can still help to confirm or refute a case.
- **A review gives each case the notices that it's due.** It lapses if its surprise is over 24 hours old. Otherwise it's announced if any two measurements would do, and failing that, it lapses if two observers have since seen nothing unusual. If it stays open, it asks until three replies are awaited, or nobody is left who may be asked.
- **A case that's refuted as soon as it opens gets no lapse.** It's closed before the review, and no other case is.
- **A case ends once.** After its announcement or lapse, it gets no more requests, announcements or lapses. One that has run out of time lapses before any new report is screened. A star has at most one open case in each direction, and none there while an event runs.

Announcements and events:
- **An announcement** rests on two reported measurements, never limits, of the star that it names. They have different codes, which the list doesn't give to one observer. They're within 0.5 magnitudes of each other, and dated in the last 24 hours or at most 5 minutes ahead. Both are at least 0.5 magnitudes outside the case's range, in the direction that's announced, and one is at least 1 magnitude outside it.
- **Announcements and endings alternate,** for each star and direction. Each announcement starts an event with its case's number and range, and an ending names the event that was running.
- **An event stays ended.** No later request quotes a report that's dated up to its end, for that star and direction, and no later announcement rests on one.
- **It takes two observers to make an event return,** with no sighting between their reports. It's proved that this takes two different codes. That it goes by the list's second codes is only tested.
- **When an event is checked,** its earliest return is found, and it's lost just if its latest sighting is over 7 days old. Both go by the reports that the desk has been given, and not by those still in the inbox.
- **A peak is never a limit.**

Requests:
- **Allowances hold.** Every request is counted against its observer's night, and none takes the count past their allowance. One stretch of dark hours is one night, and no code is listed twice, in either column.
- **A request only goes to a listed observer** in their dark hours, for whom the star's altitude is 20° or more, and whose equipment reaches 0.5 magnitudes fainter than the surprise.
- **Nobody is asked once the desk has kept their report** of the star, under either code, dated since the surprise. They can still be asked if it's waiting to be screened, or was only archived, as one dated over 5 minutes ahead is.

It's also proved that the worker hands on exactly the desk's notices to be written, that it saves its state before they appear in the outbox, and that the desk's task does no other work on the disk.

## What's only tested
The proofs trust the clock, the reading of reports and lists, the rest of how a star's recent range is worked out, and its altitude. They cover the moment when a notice is decided, so one that a crash holds up can go out later. That a held request is first checked again, against the lists and the sky, is tested.
- **How the desk's steps are joined:** that each is given all the reports, the lists in use and the right time, and that reports are taken in before anybody is asked.
- **The desk's other choices:** working out the range and what's over, that a recent range is no wider than the rules give, that only a surprising report opens a case or replaces its surprise, recording requests and replies on their case, who is asked first, and when allowances are renewed. For events, it's when they're checked, remembering their announced pair and sightings over 30 days old, and that an ending's first and last dates and its peak are those of all its sightings. For these and the joins, src/model.tests compares every notice with a plain model's, over random months with three stars and eight observers around the world, over events that outlast the 30 days of reports, and over edits to a star's listed range or to the second codes.
- **Altitudes, and reading and writing files,** by examples and generated input.
- **That each report is archived once and each notice is written once,** under simulated kills, power cuts and disk failures. Other tests check that a report is archived under its own code, keep reports, events, widened ranges and allowances across restarts, and open states from before events, before second codes and before stretched ranges. An earlier version can't open this one's state.
- **That a run with `--once` ends** when archive.csv or rejected.txt is linked into the inbox or the worker's own folders.
- **That tonight's reports wait for the recent uploads,** over generated arrivals and restarts, and that a stream of later uploads doesn't put them off. An upload that's still waiting counts in full toward ranges and returns.
- **That they go ahead of old notebooks,** whether one long one or thousands of short ones, and that time alone brings a review.

At startup, the saved state is checked against its checksum and the desk's claims about its data.

## Speed
This is how long a fresh pair of measurements took to be announced. None of these runs used over 10 MB.

| Old notebooks | If it came with them | If it came as they were read | Until all were archived |
|-|-|-|-|
| 1 of 5,000,000 lines | 0.02 s | 0.01 s | 3 s |
| 1,000 of 5,000 lines | 0.04 s | 0.02 s | 4 s |
| 10,000 of 100 lines | 0.15 s | 0.02 s | 8 s |

The last 30 days' reports cost more, since they're held in memory and saved with each change. With a million of one star, the worker took 490 MB, and a fresh pair took 0.7 s. A pair that came with that million waited for it to be read, which took 1.2 s as one upload and 5.5 s as 10,000. Ending an event of that star took 0.5 s.
