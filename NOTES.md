# Notes

## Open questions
- Should `calendar` and the page always agree? `calendar` plans afresh from the promise that the worker saved with its page, so it can be one plan ahead, and show a later learned half hour that the page doesn't have yet. That's left as it is, since no rule forbids it.

## Rules that must always hold
1. No keep-awake request is sent if its running time would exceed what's left of my allowance, and a demonstration's minutes are never planned or spent by the worker for anything else. That goes for my awake hours, for a period that's being kept and for trying again too.
2. While my demonstrations fit in what's left, each gets every request that it needs, whatever my hours are.
3. In my quiet hours, nothing is woken except for a demonstration.
4. No keep-awake request is sent while real visitors are keeping my app awake.
5. The worker's own requests never count as visitors.
6. My app is only woken once its database has answered.
7. The worker only takes my app to be awake because of its request, or logs that it is, after a 2xx.
8. `reserve`, `extend` and the calendar never promise me minutes that the worker would refuse to spend. A half hour that's still planned when it's time to wake my app for it stays planned to its end, and awake hours that got no warning are kept whole. Only visitors, a change to my demonstrations, hours or settings, a silent host, or a report that's old or takes away more minutes than the app ran may undo either.
9. The calendar warns me if it leaves out one of README.md's wanted minutes, or is drawn from counts that are over an hour behind. No warning hides another.
10. Reserving, extending or canceling one demonstration leaves my others as they were, and no two overlap.
11. An extended demonstration keeps its name and its start, and ends exactly as much later as I asked. That's only confirmed once it's saved.
12. The plan never rests on visits that are known to have been counted under another `SLEEP_AFTER_MINUTES`.

## Other rules

### The allowance
- A request is costed at `SLEEP_AFTER_MINUTES` plus 3 minutes. The database's own hours aren't counted, and running time is never worked out from the request counts.
- A demonstration holds its own minutes, 3 before, and the cost of one request after. A month pays in full for a request in its last minute, so that cost is held even where it runs past the month's end.
- Nothing is sent without a usage report for the current month, or while the schedule can't be read, and the calendar's page says so.
- A usage report is refused if its period is longer than 32 days, even if it's a saved one.
- Once a report is over an hour old, `reserve` and the calendar warn if the demonstrations would need a newer one by the time that one of them starts.
- A clock that falls behind gives no extra minutes once the worker has noticed, and it saves that for the other commands. It notices when a report is ahead of the clock, or when the clock is set back while it runs. Setting it back doesn't make the last request seem newer.

### The commands
- A demonstration's name is taken until it's over.
- A demonstration in a month with no report yet is accepted with a caveat, unless the app has to be woken for it this month and that doesn't fit.
- `extend` has `reserve`'s messages. The whole longer demonstration has to fit, even if the added minutes are all in next month. It goes by the time when it gets its turn at the schedule.
- The refusals of `extend` come in this order: no such name, over 44640 minutes in all, an end after 9999, another demonstration's minutes, the allowance.
- A local time that a clock change skips or repeats needs an offset.
- Days are given in lower case, and times with two digits for the hour.
- An entry of hours is gone once the clock will show no more of its minutes. So a last period that the clocks skip doesn't count, and one that they repeat lasts through the repeat.

### The plan
- The plan leaves room for 125% of the running time expected from visitors, and for three more visits while a demonstration is ahead. It stops in time for the app to be asleep when the month ends.
- The wanted minutes of one half hour are taken together, even if a demonstration divides them, and each unbroken run pays for waking and falling asleep.
- Once every wanted minute is planned, the other half hours are ranked by slow starts avoided for each extra minute. Part of one is only newly planned if every better one is. Until there has been a visitor, none of them is planned.
- A planned half hour is settled 4 minutes before it begins, and then comes before every other learned one. It still gives way to demonstrations, to quiet and awake hours, and to the room for visitors.
- While the app is running for one of the worker's requests, the plan pays for the rest of that request, and not for the minutes of waking that have passed. During a planned half hour, the app is taken to have just had a request.
- The half hours of the plan and the grid are UTC's. In a zone such as Nepal's, awake and quiet hours still hold to the minute, but the allowance can run out at a quarter past. There a cell shows `#` if any of its minutes is planned, and `q` if its first is quiet.

### Visits
- Every user agent but the worker's is a visitor, including a crawler's.
- The pattern comes from the last five weeks, and recent weeks count for more. Minutes that the host no longer has count as quiet. So does the time since a forgotten visit, until the next visitor, so that only a visitor makes the room for them grow.
- A visit counts once the half hours that it kept the app awake in are over, so it can undo a promise that was made since.
- Only the worker replaces visits that were counted under another `SLEEP_AFTER_MINUTES`. A history that doesn't give its setting is taken to have the current one, and a promise that was made under another is ignored.
- However long the host has hung, the counts catch up within two minutes and 100 requests once it answers in 0.1 seconds.
- A slow start counts as avoided if the last visitor was more than `SLEEP_AFTER_MINUTES` earlier, and the worker's last request was less than that, in an earlier minute. A request that it saw fail is left out, even if the host counted it.

### The worker
- The app is woken 3 minutes before a period, or as soon after that as quiet hours allow, and again when it's 3 minutes from sleep. Visits are known a minute or so late, so a request can closely follow a visitor.
- A worker that has just started waits at most 10 seconds for the host before its first turn, so that turn may not know of a recent visitor.
- The other turns are at 15 seconds past each minute, and at once after a try that ran into another minute. So a database or an app that won't wake is tried in each minute, one try at a time.
- Only one worker can use a data folder. SIGINT and SIGTERM stop it with exit code 0.

### Warnings and damaged files
- The summary gives one verdict on the allowance, the first that applies: the report is on another month, the demonstrations don't fit, they need a newer report, or visitors may use up the rest.
- The warning about the weekly hours comes between the one about visit counts and that verdict. The one about counts is also on the page while the worker can't plan.
- A damaged file is reported and left alone, except that a running worker goes on saving its own usage, history and promise. A damaged promise stops nothing, and the plan is made without it.
- While the saved hours can't be read, `calendar` and the four commands for hours exit with 1.
- If a damaged report, history or schedule stops `awake` from checking the allowance, it still saves and exits with 0, and says so on standard error.
