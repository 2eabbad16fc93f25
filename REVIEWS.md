# Reviews

## 2027-01-08, second review, at 817ab4c
Three more bugs, none of them grave. I saw no lost data, no panic, and no request that overspent. The code hasn't changed since the review below, so its two bugs still stand.

I looked where that review didn't: the learned plan, the first count of five weeks, and a setting that changes between runs. I ran the built program against a fake host, database and app, on real sockets and in real time. I also tried the release build over https, idle connections that the host closes, 103 and 204 answers, odd numbers and dates in reports, odd tokens, secrets in addresses, markup in a name, a worker frozen for 100 seconds, and one data folder inside another. Those were all fine. Whole months ran through the history, the planner and the worker's decision alone, with a new plan each minute.

### Bugs
1. **After the host hangs briefly, counting the visits can take over an hour, where 4 seconds would do.**
   - Input: a first run, with default settings. `/requests` hangs for the first 115 seconds, and then answers any request, even for a whole day, in 0.1 seconds. The app has had a visitor every 5 minutes, and lately every minute. A demonstration is reserved for 14:37 to 15:37.
   - Right answer: the counts catch up within a minute or two of the host's recovery. With no hang, the five weeks take 35 requests.
   - What it did: it asked for one minute at a time, ten times a second. After 18 minutes and 10,595 requests it had counted 7 of the 35 days, so the whole would take about 85 minutes. A hang of 90 seconds cost 8 minutes and 4,588 requests. The log said nothing once the host had recovered.
   - Meanwhile it sent a keep-awake request at 14:46, although the host had been ready to report the visitors for 11 minutes (against NOTES.md's rule 5). `calendar` warned that the counts were behind. I stopped the worker and started it again, and it caught up within 15 seconds.
2. **Correcting `SLEEP_AFTER_MINUTES` leaves too little room for visitors, with no warning.**
   - Input: five weeks of scattered visits, one every 400 minutes on average, and 125 hours left on 8 January. Run the worker for two seconds with the default of 15. Stop it, set the host's real value of 60 for every command, and run it again.
   - Right answer: what a new data folder gives for the same host and setting: `Planned awake: 5 h 30 min`, `Left for visitors at other times: 107 h 51 min`, and 24 slow starts. NOTES.md says that the plan leaves room for 125% of the visitors' expected running time, and defines a slow start by this setting.
   - What it did: `Planned awake: 38 h`, `Left for visitors at other times: 23 h 41 min`, and 26 slow starts. Going from 15 to 30 left 20 h 47 min for visitors, in place of 44 h 48 min.
   - Replanning usually makes up for it. But in 1 of 30 simulated months, the app slept through all of a 45-minute demonstration on the last day, which it didn't with the setting right from the start.
3. **A learned half hour is promised and woken for, and then dropped in its second minute, though the allowance can pay for it.**
   - Input: default settings in UTC, and 333 minutes left at 14:36 on Friday 8 January, from a host that reports each minute. There was one visit at 15:35 on each of the last four Fridays, and one at 09:05 on each of the last three Mondays. No visitor comes today.
   - Right answer: the app stays awake from 15:00 to 16:00. The calendar showed `##` there from 14:36 until 15:00:30, with no warning, and nothing unforeseen happened (rule 6).
   - What it did: it woke the app at 14:57. At 15:01 the calendar dropped 15:00 and planned 16:00 in its place. The next request was at 15:27, so the app slept from 15:12 to 15:27. The 16:00 half hour was later dropped too. With 327 minutes left, the requests were the same.
   - This isn't bug 1 below, since there were about 15 minutes to spare. It does follow NOTES.md's "Part of one is only planned if every better one is", so that line and rule 6 disagree. In ten simulated months of 30 to 100 hours, the app slept in 3 to 7 half hours a month that were still planned 3 minutes before they began. That count doesn't tell the two bugs apart.

### For the owner to decide
I tried each of these, and each can hurt.
- **Only the log says that waking is failing.** With a database that answered 401, the app got no request during a demonstration. `calendar` and the page gave no warning, and `calendar` called all the awake hours planned. Just after the worker was stopped, `calendar` said the same, and `extend` confirmed with no caveat.
- **A command that's run from another folder is confirmed, and the worker never sees it.** `DATA` defaults to `data` in the current folder, and any command makes that. `quiet` said `Saved`, and `reserve` only added that the allowance wasn't known yet.
- **The plan can spend so much that ordinary visitors then take a demonstration's minutes.** With 60 hours, default settings and steady, scattered visits, 4 of 30 simulated months ran past the allowance. In one, the app slept for 8 minutes of a demonstration on the last day. Without the plan, that month used 34 hours.
- **Back-to-back demonstrations each hold their own 21 extra minutes.** With 240 minutes left, the eighth of a row of 10-minute demonstrations was refused as 26 minutes short. All eight would run the app for at most 101.
- **Deleting the data folder lets a second worker start beside the first.** Both then ran on the new folder.

## 2027-01-08, at cd76a7d
Two bugs, both small. I saw no lost data, no panic, no overspending with a right clock, and no bug in `extend`.

I ran the built program against a fake host, database and app, on real sockets and in real time. I tried slow, hanging and endless replies, over 16 MB of counts (plain and gzipped), odd user agents, addresses with queries and trailing slashes, a month's turn and a second worker. For the commands, I tried odd names, times and zones, clock changes, the year 9999, files that were cut short or linked, a failed write, 200 extensions at once, and 150 rounds of killing them. Wrong clocks ran in the simulator, and whole days through the planner and the worker's decision alone.

### Bugs
1. **Awake hours that only just fit are promised, and then dropped once the app has been woken for them.**
   - Input: default settings, no visitors, and a host that reports each minute, with 51 minutes left. At 13:54 on a Friday, with the worker running, `awake lab --days fri --from 14:00 --to 14:30 --until 2027-01-08`.
   - Right answer: the app stays awake from 14:00 to 14:30. `awake` gave no warning, the calendar said `Awake hours: 30 min planned of 30 min`, and nothing unforeseen happened afterward. NOTES.md's rule 6 says that the calendar never promises minutes that the worker would refuse to spend.
   - What it did: it sent requests at 13:57 and 14:16 and none between, so the app slept from 14:12 to 14:16. The log didn't say so. At 14:01 the calendar said `0 min planned of 29 min` and warned that the allowance couldn't cover them, with 47 minutes left. With 53 minutes it slept for 2 minutes, and with 54 it stayed awake.
   - It also takes the end of a longer period. With 501 to 503 minutes left, the planner promised all of 09:00 to 17:00, and the app was asleep from 16:37 for up to 3 minutes, or for 23 if the host reported hourly.
2. **A database or an app that hangs is only tried every second minute.**
   - Input: a demonstration at 13:58, and a database that takes the connection and never answers. An app that does so gives the same.
   - Right answer: a try at 13:55, 13:56, 13:57 and so on. NOTES.md says that while the database won't wake, "the worker tries again each minute".
   - What it did: it tried at 13:55:15, 13:57:15, 13:59:15 and 14:01:15, and did nothing for a whole minute after each timeout.
   - One such hang can make a demonstration start cold. For one at 14:20, the try at 14:17:15 hung and the next came at 14:19:15. The database then took 20 seconds and the app 40, so the app was up at 14:20:15.

### For the owner to decide
README.md or NOTES.md names each of these gaps. I tried them, and each can hurt.
- **A last-minute extension is confirmed, and the app can still fall asleep.** With `SLEEP_AFTER_MINUTES=5`, I extended a viva 30 seconds before its end. The app was then without a request for 5 minutes 20 seconds, since the next turn came after the old end and the database took 20 seconds. That's just when `extend` is likeliest to be used, and it says nothing of it.
- **Once visitors have used reserved minutes, the demonstration that's under way gets nothing.** With 65 minutes left and two demonstrations of 30, the first got no request until I canceled the second, ten hours away. The calendar warned.
- **An old report stops a demonstration and its extension.** With a 10-hour-old report and 300 minutes really left, nothing was sent and `extend --minutes 5` was refused. The plan leaves no room for that either: with a report every 6 hours, it spent 484 of 600 minutes, and a 15-minute demonstration then got no request.
- **A demonstration that's extended over the month's turn stops until the host reports on the new month.** With a report 7 minutes late, there was no request for 8 minutes. `extend`'s caveat only says that the allowance isn't known yet, and the log blames the unreserved minutes.
- **A damaged history.json or usage.json keeps the worker from starting,** even during a demonstration and although the host could supply both again. A damaged usage.json stops `extend` too.
- **One bad user agent in the host's counts stops all counting from that day on.** A null does it, and so does a byte that isn't UTF-8, which a stranger could send if the host passes it on. The calendar warned, and nothing was learned or planned.
- **A wrong clock still costs.** After the clock stood still for 6 hours, a restarted worker with a silent host sent 3 requests on an allowance that was already spent. With a clock 5 minutes behind, the request after a visitor came 17 minutes later, in a demonstration.
