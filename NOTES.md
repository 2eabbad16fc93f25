# Notes

## Open questions
None.

## Rules that must always hold
1. Minutes that I reserved for a demonstration are never planned or spent by the worker for anything else.
2. No keep-awake request is sent if the running time that it causes would exceed what's left of my allowance.
3. The worker's own requests never count as visitors.
4. My app is only woken once its database has answered.
5. No keep-awake request is sent while real visitors are keeping my app awake.
6. `reserve`, `extend` and the calendar never promise me minutes that the worker would refuse to spend.
7. While my demonstrations fit in what's left, each gets every request that it needs.
8. Reserving, extending or canceling one demonstration leaves my others as they were, and no two overlap.
9. The worker only takes my app to be awake because of its request, or logs that it is, after a 2xx.
10. Trying again never overspends my allowance or takes another demonstration's minutes.
11. A calendar that's drawn from counts over an hour behind always says so, and no warning hides another.
12. In my quiet hours, nothing is woken except for a demonstration.
13. My hours never take a demonstration's minutes or requests, or overspend my allowance.
14. Every wanted minute is planned, or the calendar warns me. The wanted minutes are this month's remaining awake minutes, except quiet ones, a demonstration's own, and those at the month's end that no plan uses.
15. An extended demonstration keeps its name and its start, and ends exactly as much later as I asked.
16. An extension is only confirmed once it's saved.
17. The plan never rests on visits that are known to have been counted under another `SLEEP_AFTER_MINUTES`.
18. A half hour that's still planned when it's time to wake my app for it stays planned to its end, and awake hours that were promised with no warning are kept whole. Only visitors, a change to my demonstrations, hours or settings, a silent host, or a report that's old or takes away more minutes than the app ran may undo either.
19. Keeping a period never overspends my allowance or takes a demonstration's minutes.

## Other rules
- The host, or an adapter in front of it, serves README.md's two routes. Running time is never worked out from the request counts.
- An old usage report can stop a reservation, even one that's days away, and can refuse a demonstration minutes that are really there. No month's allowance is assumed.
- Visitors can spend a demonstration's minutes. If the demonstrations no longer all fit, the earlier ones suffer, since a later one's minutes are never spent on them.
- While the database won't wake, the app isn't woken, even for a demonstration. The worker tries again each minute.
- A restarted worker trusts its saved report while the host is silent, so that a demonstration survives both.
- Visits aren't redated for a clock that's behind the host's.
- The summary gives one verdict on the allowance, the first that applies: the report is on another month, the demonstrations don't fit, they need a newer report, or visitors may use up the rest. The warnings about visit counts and about the weekly hours are separate, and come before it in that order. The one about counts is also on the page while the worker can't plan.
- A request is costed at `SLEEP_AFTER_MINUTES` plus 3 minutes. The database's own hours aren't counted.
- Nothing is sent without a usage report for the current month, or while the schedule can't be read, and the calendar's page says so. While the host is silent, what's left is taken to shrink by a minute each minute, by `reserve` and the calendar too.
- Once a report is over an hour old, `reserve` and the calendar warn if the demonstrations would need a newer one by the time that one of them starts.
- A usage report is refused if it's over a minute ahead of this machine's clock, or its period is longer than 32 days. That goes for a saved report too.
- A clock that falls behind gives no extra minutes once the worker has noticed, and it saves that for the other commands. It notices when a report is ahead of the clock, or when the clock is set back while it runs. Setting it back doesn't make the last request seem newer.
- The app is woken 3 minutes before a period, or as soon after that as quiet hours allow, and again when it's 3 minutes from sleep. Visits are known a minute or so late, so a request can closely follow a visitor.
- A worker that has just started waits at most 10 seconds for the host before its first turn, so that turn may not know of a recent visitor. The other turns are at 15 seconds past each minute, and at once after a try that ran into another minute, so a retry can come in less than a minute. There's only one try at a time.
- A demonstration holds its own minutes, 3 before, and the cost of one request after. A month pays in full for a request in its last minute, so that cost is held even where it runs past the month's end.
- `reserve` takes the app to have just had a request, so the cost of one can't be reserved, apart from minutes that a demonstration holds anyway.
- A name is taken until its demonstration is over. One that doesn't fit in what's left of this month is refused. One in a month with no report yet is accepted with a caveat, unless the app has to be woken for it this month and that doesn't fit.
- `extend` never runs into the next demonstration, or past what the allowance can pay for. Both are refused with `reserve`'s messages. The whole longer demonstration has to fit, as if it were reserved again, even if the added minutes are all in next month.
- `extend` judges the longer demonstration as `reserve` would, with the same caveats. Its refusals come in this order: no such name, over 44640 minutes in all, an end after 23:59 UTC on the last day of 9999, another demonstration's minutes, the allowance. It goes by the time when it gets its turn at the schedule.
- A local time that a clock change skips or repeats needs an offset.
- Demonstrations outrank quiet hours, which outrank awake hours, which outrank the learned pattern.
- Wanted minutes are planned earliest first, up to the first half hour that doesn't fit. Those of one half hour are taken together, even if a demonstration divides them, and each unbroken run pays for waking and falling asleep.
- Once every wanted minute is planned, the other half hours are ranked by slow starts avoided for each extra minute. Part of one is only newly planned if every better one is. Until there has been a visitor, none of them is planned.
- A planned half hour is settled 4 minutes before it begins, and then comes before every other learned one. If something unforeseen happens, it still gives way to demonstrations, to quiet and awake hours, and to the room for visitors.
- While the app is running for one of the worker's requests, the plan pays for the rest of that request, and not for the minutes of waking that have passed. During a planned half hour, the app is taken to have just had a request.
- The half hours of the plan and the grid are UTC's. In a zone such as Nepal's, awake and quiet hours still hold to the minute, but the allowance can run out at a quarter past. There a cell shows `#` if any of its minutes is planned, and `q` if its first is quiet.
- An entry is gone once the clock will show no more of its minutes. So a last period that the clocks skip doesn't count, and one that they repeat lasts through the repeat.
- Days are given in lower case, and times with two digits for the hour.
- If a damaged report, history or schedule stops `awake` from checking the allowance, it still saves and exits with 0, and says so on standard error.
- While the saved hours can't be read, the worker takes every minute to be quiet, so demonstrations go on. Its page says so. `calendar` and the four commands for hours exit with 1.
- The log calls every request for the plan one for "likely visitors", even in awake hours.
- The plan leaves room for 125% of the running time expected from visitors, and for three more visits while a demonstration is ahead. It stops in time for the app to be asleep when the month ends.
- The pattern comes from the last five weeks, and recent weeks count for more. Minutes that the host no longer has count as quiet. So does the time since a forgotten visit, until the next visitor, so that only a visitor makes the room for them grow. A visit counts once the half hours that it kept the app awake in are over, so it can undo a promise that was made since.
- Visits that were counted under another `SLEEP_AFTER_MINUTES` are treated as never counted. Only the worker replaces them, and once it has caught up, the plan and the slow starts are a new folder's. A history that doesn't give its setting is taken to have the current one.
- However long the host has hung, the counts catch up within two minutes and 100 requests once it answers in 0.1 seconds. One that can't serve a day at once is asked for less, and is counted in full.
- Every user agent but the worker's is a visitor, including a crawler's.
- A slow start counts as avoided if the last visitor was more than `SLEEP_AFTER_MINUTES` earlier, and the worker's last request was less than that, in an earlier minute. A request that it saw fail is left out, even if the host counted it.
- Only one worker can use a data folder. SIGINT and SIGTERM stop it with exit code 0. A damaged file is reported and left alone, except that a running worker goes on saving its own usage, history and promise. A damaged promise stops nothing, and the plan is made without it.
