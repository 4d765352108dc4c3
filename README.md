# Star outburst confirmation
Amateur astronomers send in estimates of how bright stars are. This program watches those reports for a star that has suddenly brightened, which is an *outburst*, or dimmed, which is a *fade*. It asks a few well-placed observers to look, announces the change once two observers agree, and later says when it's over. It archives every report, and years of old notebooks don't hold up tonight's sightings.

The program is a worker that looks after one folder. Reports arrive as files in the folder's inbox, and notices appear as files in its outbox, for a mailer to send.

## Try it
Run these commands from the top of the project. Gus sees Z Cam two magnitudes brighter than usual, and Ann then confirms it.

    stet build -o tmp/outburst
    cp -r example tmp/net && mkdir tmp/net/inbox
    echo "gus,Z Cam,$(date -u +%FT%TZ),10.4" > tmp/net/inbox/first.csv
    tmp/outburst tmp/net --once
    echo "ann,Z Cam,$(date -u +%FT%TZ),10.6" > tmp/net/inbox/reply.csv
    tmp/outburst tmp/net --once
    cat tmp/net/outbox/*.json tmp/net/archive.csv

The first run asks whichever of the example's observers are in the dark at the time. The second announces the outburst, and logs this line:

    case 1 (Z CAM outburst): confirmed by GUS at 10.4 and ANN at 10.6

With `--once` the worker handles what's waiting and exits, and without it, it runs until it's stopped. It exits with 2 if an option or a list is wrong. It exits with 1 if the disk fails, its saved state is damaged or another worker has the folder. After any stop or crash, just start it again.

## The folder
You write the two lists and fill the inbox, and the worker makes the rest.

| Name | What it holds |
|-|-|
| stars.csv | The stars to watch |
| observers.csv | The observers who may be asked to look |
| inbox/ | Uploads of reports, named `*.csv` |
| outbox/ | A numbered JSON file for each notice. A mailer should send and remove the `*.json` files |
| archive.csv | Every report, in the format of an upload |
| rejected.txt | Each line that couldn't be read, with the reason |
| work/ | The worker's own state |

### The two lists
Each list begins with a line that names its columns, as those in example/ do. The worker reads them when it starts, so restart it after an edit. Brightness is given in magnitudes, and a smaller magnitude is brighter.

| Column of stars.csv | What it gives |
|-|-|
| `name` | The star's name, such as `Z Cam` |
| `ra`, `dec` | Its right ascension and declination, both in degrees |
| `brightest`, `faintest` | Its *listed range*, which should be the magnitudes that it keeps to when it's quiet |

| Column of observers.csv | What it gives |
|-|-|
| `code` | The code that the observer reports under, and that requests go to |
| `latitude`, `longitude` | Their place, in degrees north and east |
| `dark_from`, `dark_until` | Their dark hours in UTC, such as `19:00` and `05:00` |
| `reach` | The faintest magnitude that their equipment can measure |
| `allowance` | The most requests that they'll take in one night |
| `second_code` | Another code of theirs, such as `ANN-CCD` for a camera. The two count as one observer. The cell may be empty, and the column may be left out |

### Uploads
An upload has one report on each line, and its header is optional. A reading is a measured magnitude, a *limit* such as `<14.2` for a star that was too faint to see, or `unable`. To reply to a request, an observer just sends a report.

    observer,star,time,reading
    gus,Z Cam,2027-01-07T20:50:00Z,10.4
    bob,U Gem,2027-01-07T22:05:00+01:00,<14.2
    cy,Z Cam,2027-01-07T21:10:00Z,unable

Write each upload under another name, and when it's complete, rename it to a `.csv` name that isn't in use.

### Notices
A request asks one observer to look at a star, and quotes the report that was a surprise.

    {"type":"request","about":{"case":1,"star":"Z CAM","kind":"outburst"},"to":"ANN","surprise":{"observer":"GUS","star":"Z CAM","at":"2027-01-07T20:50:00.000Z","reading":"10.4"},"reply_by":"2027-01-07T21:45:00.000Z"}

An announcement quotes the two measurements that agree.

    {"type":"announcement","about":{"case":1,"star":"Z CAM","kind":"outburst"},"measurements":{"first":{"observer":"GUS","star":"Z CAM","at":"2027-01-07T20:50:00.000Z","reading":"10.4"},"second":{"observer":"ANN","star":"Z CAM","at":"2027-01-07T21:15:00.000Z","reading":"10.6"}}}

A lapse says that a surprise was `refuted` or went `unconfirmed`. An ending says that an announced star has `returned` or has been `lost`, and sums up what was seen.

    {"type":"lapse","about":{"case":2,"star":"U GEM","kind":"fade"},"reason":"refuted"}
    {"type":"ending","about":{"case":1,"star":"Z CAM","kind":"outburst"},"reason":"returned","first_seen":"2027-01-07T20:50:00.000Z","last_seen":"2027-01-12T20:00:00.000Z","ended":"2027-01-14T20:00:00.000Z","peak":"10.1"}

## How it decides
1. A star's *recent range* comes from its last 30 days of reports, or from its listed range if there are too few. A report is a *surprise* if it's under 12 hours old and at least 1 magnitude outside that range. A surprise opens a *case*, for an outburst or a fade.
2. The case asks three observers at a time. It has to be dark for them, the star has to be 20° up, and their equipment has to reach 0.5 magnitudes fainter than the surprise. A reply, or 45 minutes without one, brings in the next observer.
3. The case is announced when two observers' measurements from the last 24 hours are within 0.5 magnitudes of each other, and at least one of them is 1 magnitude outside the range. It lapses if two observers have since seen nothing unusual, or if 24 hours pass after its surprise.
4. An announcement starts an *event*, during which the star gets no new case in that direction. The event has returned once two observers have seen the star back in its range, and it's lost after 7 days with no sighting.

NOTES.md has the finer rules, and the numbers are in src/policy.stet.

## Known limits
- If a star's listed range takes in its outbursts, they can hide each other. One may be `returned` on its second day, and its real end may be announced as a fade.
- A slow enough change is missed, such as a fade of 0.1 magnitudes a night.
- A slip that somebody's equipment could check can't be told from the truth, so it decides who is asked. One faulty camera can spend everybody's allowance.
- An outburst that has already been seen to be over is still announced. A late return doesn't reopen the surprises that its event hid.
- A newly listed star gets no history from the archive. Taking somebody off the list makes two observers of their codes.
- Recent reports in the middle of an old notebook aren't waited for, so they may be missing from a range. Somebody can be asked to look while their own report is still waiting to be screened.
- An upload's columns go by their order, whatever its header says. A list's unknown columns are ignored, so one headed `2nd code` gives nobody a second code.
- A stop of over 7 days loses every event, even if its sightings are waiting in the inbox, and one that's still surprising is then announced again. Even a short stop can lose an event, if it spans the seventh day after the last sighting.
- Setting the clock back can ask somebody twice about a case. A run with the clock far ahead loses running events, and hides the next ones for up to 7 days after their last sightings.
- A restart in the middle of an upload deletes any other name in the inbox that's a hard link to it.

## What's proved
The decisions are made by the *desk*, in src/desk.stet and src/desk/. It works in steps, such as screening reports, closing cases and asking observers. `stet prove` proves the rules below, so long as the desk doesn't crash or hang. Most are proved of one step, and that the steps are joined up rightly is only tested.

- **An announcement rests on two observers.** It quotes two measurements of its star, never limits, under codes that the list doesn't give to one person. They're within 0.5 magnitudes of each other, and are dated in the last 24 hours or at most 5 minutes ahead. Both are at least 0.5 magnitudes outside the case's range, and one is at least 1 magnitude outside it.
- **A listed star's surprise opens or joins a case,** unless it's a repeat or belongs to an announced event. It belongs to one if that's still running in its direction or ended at or after its date, or if a version that didn't follow events announced one in the last 7 days. During an event in the other direction, a surprise goes by that event's range, stretched to take in the listed one. A limit is never taken for a sign of an outburst.
- **A listed star's report is kept for 30 days** from its date, unless that's over 5 minutes ahead.
- **An old observation never opens a case** or becomes its surprise, and every request is about an open case's surprise. A reading that nobody's equipment could check never displaces a surprise that somebody's could.
- **A case gets the announcement or lapse that it's due,** and then no more requests, announcements or lapses. One that's refuted as soon as it opens gets no notice.
- **Nobody exceeds their allowance for the night.** A request only goes to a listed observer whose dark hours, sky and equipment suit it, and never once the desk has kept a report of the star that they made since the surprise. A case asks until three replies are awaited, or nobody is left who may be asked.
- **Announcements and endings alternate** for each star and direction, and no later request or announcement rests on a report that's dated up to an event's end. When an event is checked against the reports that the desk has, its earliest return is found, and it's lost just if its latest sighting is over 7 days old. A return takes two different codes, and a peak is never a limit.
- **Going back to quiet is never a surprise** from a range that reaches outside the listed one. While an event runs, a reading inside the listed range opens no case, and one that's dated after the event's first day doesn't keep it running.
- **The recent range doesn't follow a new outburst or fade.** An end that's beyond the listed range comes from a reading that's over 7 days old, or under 0.5 magnitudes outside it.
- **The worker hands on exactly the desk's notices** to be written, and saves its state before they appear in the outbox.

## What's only tested
The proofs trust the clock, the reading of reports and lists, the rest of how a recent range is worked out, and a star's altitude. They cover the moment when a notice is decided, though a crash can make it go out later. `stet test --scripts` tests the following.

- **The desk as a whole** is compared with a plain model in src/model.tests, notice by notice, over random months and edits to the lists. That covers how its steps are joined, the recent range, that only a surprise opens a case, replies, who is asked first, when allowances are renewed, that a return goes by the second codes, and an ending's dates and peak.
- **Each report is archived once and each notice is written once,** under simulated kills, power cuts and disk failures. A request that a crash held up is checked again before it goes out.
- **Restarts keep** reports, cases, events and allowances, and the states of earlier versions still open.
- **Tonight's reports wait for the recent uploads** that came before them, and go ahead of old notebooks. A run with `--once` ends even if the archive is linked into the inbox.
- **Altitudes and the files' formats** are tested by examples and generated input.

Each module's tests are beside it in src/. Those of a whole run are in src/scenarios/, by subject, and the scripts in test/ try the built program on large inputs.

## Speed
This table shows how long a fresh pair of measurements took to be announced. None of these runs used over 10 MB.

| Old notebooks | If it came with them | If it came as they were read | Until all were archived |
|-|-|-|-|
| 1 of 5,000,000 lines | 0.02 s | 0.01 s | 3 s |
| 1,000 of 5,000 lines | 0.04 s | 0.02 s | 4 s |
| 10,000 of 100 lines | 0.15 s | 0.02 s | 8 s |

The last 30 days' reports cost more, since they're held in memory and saved with each change. With a million of one star, the worker took 490 MB, and a fresh pair took 0.7 s. A pair that came with that million waited for it to be read, which took 1.2 s as one upload and 5.5 s as 10,000. Ending an event of that star took 0.5 s.
