# Star outburst confirmation
A worker that screens brightness estimates against each star's recent range, asks a few well-placed observers to confirm a surprise, and announces it once two of them agree. Every report is archived. It reads uploads, follows cases and fills the archive at the same time, so years of notebooks don't hold up tonight's sightings.

## Try it
    stet build -o tmp/outburst
    cp -r example tmp/net && mkdir tmp/net/inbox
    echo "gus,Z Cam,$(date -u +%FT%TZ),10.4" > tmp/net/inbox/first.csv
    tmp/outburst tmp/net --once     # asks whoever is in the dark
    echo "ann,Z Cam,$(date -u +%FT%TZ),10.6" > tmp/net/inbox/reply.csv
    tmp/outburst tmp/net --once     # announces the outburst
    cat tmp/net/outbox/*.json tmp/net/archive.csv

Without `--once` it runs until it's stopped. It exits with 2 for a wrong option or list, and with 1 if the disk fails or another worker has the folder. After any stop or crash, just start it again.

## The folder
| Name | What it holds |
|-|-|
| stars.csv | The stars to screen: position in degrees, and usual range of magnitudes |
| observers.csv | Who may be asked: place in degrees north and east, dark hours in UTC, the faintest magnitude that they can measure, and requests per night |
| inbox/ | Uploads, named `*.csv`. Write each under another name, and rename it when it's complete |
| outbox/ | A numbered JSON file for each `request`, `announcement` and `lapse`. A mailer should send and remove the `*.json` files |
| archive.csv | Every report, in the format of an upload |
| rejected.txt | Each line that couldn't be read, with the reason |
| work/ | The worker's own state |

An upload has lines of `observer,star,time,reading`. A time looks like `2027-01-07T21:30:00Z`, or has an offset. A reading is a magnitude (`10.4`), a limit for a star that was too faint to see (`<14.2`), or `unable`. To reply to a request, send a report.

## How it decides
- **A surprise** is an observation under 12 hours old that's at least 1 magnitude outside the star's range over the last 30 days. It opens a case, for an outburst or a fade.
- **Three observers at a time are asked,** if it's dark for them, the star is 20° up and their equipment reaches it. A reply, or 45 minutes without one, brings in the next.
- **An announcement** needs two observers' measurements from the last 24 hours, both unusual and within 0.5 magnitudes of each other.
- **A case lapses** when two observers have since seen nothing unusual, or 24 hours after its latest surprise.

The numbers are in src/policy.stet, and NOTES.md has the finer rules.

## What's proved
These are proved of the code that makes the decisions:
- An announcement rests on two measurements, never limits, from the reports that are kept for that star. They're by different observers, within 0.5 magnitudes, and dated in the last 24 hours or at most 5 minutes ahead. The search for such a pair misses none among the measurements that count as support.
- A limit is never taken as a sign of an outburst.
- Receiving observations over 12 hours old changes no case. Mixed with fresh ones, they never become a case's surprise. Every request is about an open case's surprise.
- Every request is counted against its observer's night, and none takes the count past their allowance. One stretch of dark hours is one night. This assumes that nobody is listed twice, which is checked at startup.
- A request only goes to a listed observer who passes the test of darkness, altitude and equipment. That test itself is only tested.

It's also proved that a commit saves the state before it publishes its notices.

The rest is only tested: reading files and keeping each report under its star, that requests and announcements do go out when they're due, the recent range, what counts as a surprise or as support, replies, timeouts and lapses, one case and one announcement for each surprise, and fresh uploads going first. Simulated kills, power cuts and disk failures test that each report is archived once and each notice is given once. Other tests keep allowances across restarts.

Five million old reports took 3 s and 13 MB, while a fresh one that came with them was handled in 30 ms. The last 30 days' reports are held in memory and saved with each change, and a million of those took 335 MB.
