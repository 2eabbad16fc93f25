# Reviews

## 2027-01-08, at cd76a7d
Two bugs, both small. I saw no lost data, no panic, no overspending with a right clock, and no bug in `extend`.

I ran the built program against a fake host, database and app, on real sockets and in real time. I tried slow, hanging and endless replies, over 16 MB of counts (plain and gzipped), odd user agents, addresses with queries and trailing slashes, a month's turn and a second worker. For the commands, I tried odd names, times and zones, clock changes, the year 9999, files that were cut short or linked, a failed write, 200 extensions at once, and 150 rounds of killing them. Wrong clocks ran in the simulator, and whole days through the planner and the worker's decision alone.

### Bugs
1. **Awake hours that only just fit are promised, and then dropped once the app has been woken for them.**
   - Input: default settings, no visitors, and a host that reports each minute, with 51 minutes left. At 13:54 on a Friday, with the worker running, `awake lab --days fri --from 14:00 --to 14:30 --until 2027-01-08`.
   - Right answer: the app stays awake from 14:00 to 14:30. `awake` gave no warning, the calendar said `Awake hours: 30 min planned of 30 min`, and nothing unforeseen happened afterward. NOTES.md's rule 6 says that the calendar never promises minutes that the worker would refuse to spend.
   - What it did: it sent requests at 13:57 and 14:16 and none between, so the app slept from 14:12 to 14:16. The log didn't say so. At 14:01 the calendar said `0 min planned of 29 min` and warned that the allowance couldn't cover them, with 47 minutes left. With 53 minutes it slept for 2 minutes, and with 54 it stayed awake.
   - It also takes the end of a longer period. With 501 to 503 minutes left, the planner promised all of 09:00 to 17:00, and the app was asleep from 16:37 for up to 3 minutes, or for 23 if the host reported hourly.
2. **A database or an app that hangs is only tried every second minute.**
   - Input: a demonstration at 13:58, and a database that takes the connection and never answers. An app that does so gives the same.
   - Right answer: a try at 13:55, 13:56, 13:57 and so on. NOTES.md says that while the database won't wake, "the worker tries again each minute".
   - What it did: it tried at 13:55:15, 13:57:15, 13:59:15 and 14:01:15, and did nothing for a whole minute after each timeout.
   - One such hang can make a demonstration start cold. For one at 14:20, the try at 14:17:15 hung and the next came at 14:19:15. The database then took 20 seconds and the app 40, so the app was up at 14:20:15.

### For the owner to decide
README.md or NOTES.md names each of these gaps. I tried them, and each can hurt.
- **A last-minute extension is confirmed, and the app can still fall asleep.** With `SLEEP_AFTER_MINUTES=5`, I extended a viva 30 seconds before its end. The app was then without a request for 5 minutes 20 seconds, since the next turn came after the old end and the database took 20 seconds. That's just when `extend` is likeliest to be used, and it says nothing of it.
- **Once visitors have used reserved minutes, the demonstration that's under way gets nothing.** With 65 minutes left and two demonstrations of 30, the first got no request until I canceled the second, ten hours away. The calendar warned.
- **An old report stops a demonstration and its extension.** With a 10-hour-old report and 300 minutes really left, nothing was sent and `extend --minutes 5` was refused. The plan leaves no room for that either: with a report every 6 hours, it spent 484 of 600 minutes, and a 15-minute demonstration then got no request.
- **A demonstration that's extended over the month's turn stops until the host reports on the new month.** With a report 7 minutes late, there was no request for 8 minutes. `extend`'s caveat only says that the allowance isn't known yet, and the log blames the unreserved minutes.
- **A damaged history.json or usage.json keeps the worker from starting,** even during a demonstration and although the host could supply both again. A damaged usage.json stops `extend` too.
- **One bad user agent in the host's counts stops all counting from that day on.** A null does it, and so does a byte that isn't UTF-8, which a stranger could send if the host passes it on. The calendar warned, and nothing was learned or planned.
- **A wrong clock still costs.** After the clock stood still for 6 hours, a restarted worker with a silent host sent 3 requests on an allowance that was already spent. With a clock 5 minutes behind, the request after a visitor came 17 minutes later, in a demonstration.
