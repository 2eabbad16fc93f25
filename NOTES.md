# Notes

## Open questions
- **Should failed requests be remembered across a restart?** They aren't saved, and the host's counts have no status. So if the worker stops before a failed request has been counted, and the host then counts it, the calendar can call a slow start avoided that wasn't. It changes no request and no line of the log.

## Rules that must always hold
1. Minutes that I reserved for a demonstration are never planned or spent by the worker for anything else.
2. No keep-awake request is sent if the running time that it causes would exceed what's left of my allowance.
3. The worker's own requests never count as visitors.
4. My app is only woken once its database has answered.
5. No keep-awake request is sent while real visitors are keeping my app awake.
6. `reserve` and the calendar never promise me minutes that the worker would refuse to spend.
7. While my demonstrations fit in what's left, each gets every request that it needs.
8. Reserving or canceling one demonstration leaves my others as they were, and no two overlap.
9. The worker only takes my app to be awake because of its request, or logs that it is, after a 2xx.
10. Trying again never overspends my allowance or takes another demonstration's minutes.
11. A calendar that's drawn from counts over an hour behind always says so, and no warning hides another.

## Other rules
- The host, or an adapter in front of it, serves README.md's two routes. Running time is never worked out from the request counts.
- An old usage report can stop a reservation, even one that's days away, and can refuse a demonstration minutes that are really there. No month's allowance is assumed.
- Visitors can spend a demonstration's minutes. If the demonstrations no longer all fit, the earlier ones suffer, since a later one's minutes are never spent on them.
- While the database won't wake, the app isn't woken, even for a demonstration. The worker tries again each minute.
- A restarted worker trusts its saved report while the host is silent, so that a demonstration survives both.
- Visits aren't redated for a clock that's behind the host's.
- The summary gives one verdict on the allowance, the first that applies: the report is on another month, the demonstrations don't fit, they need a newer report, or visitors may use up the rest. The warning about visit counts is separate, and is also on the page while the worker can't plan.
- A request is costed at `SLEEP_AFTER_MINUTES` plus 3 minutes. The database's own hours aren't counted.
- Nothing is sent without a usage report for the current month, or while the schedule can't be read, and the calendar's page says so. While the host is silent, what's left is taken to shrink by a minute each minute, by `reserve` and the calendar too.
- Once a report is over an hour old, `reserve` and the calendar warn if the demonstrations would need a newer one by the time that one of them starts.
- A usage report is refused if it's over a minute ahead of this machine's clock, or its period is longer than 32 days. That goes for a saved report too.
- A clock that falls behind gives no extra minutes once the worker has noticed, and it saves that for the other commands. It notices when a report is ahead of the clock, or when the clock is set back while it runs. Setting it back doesn't make the last request seem newer.
- The app is woken 3 minutes before a period, and again when it's 3 minutes from sleep. Visits are known a minute or so late, so a request can closely follow a visitor.
- A worker that has just started waits at most 10 seconds for the host before its first turn, so that turn may not know of a recent visitor. The other turns are at 15 seconds past each minute, so its first retry can come in less than a minute.
- A demonstration holds its own minutes, 3 before, and the cost of one request after. A month pays in full for a request in its last minute, so that cost is held even where it runs past the month's end.
- `reserve` takes the app to have just had a request, so the cost of one can't be reserved, apart from minutes that a demonstration holds anyway.
- A name is taken until its demonstration is over. One that doesn't fit in what's left of this month is refused. One in a month with no report yet is accepted with a caveat, unless the app has to be woken for it this month and that doesn't fit.
- A local time that a clock change skips or repeats needs an offset.
- The plan is made of half hours, ranked by slow starts avoided for each extra minute. Part of a half hour is only planned if every better one is. Until there has been a visitor, nothing is planned but demonstrations.
- The plan leaves room for 125% of the running time expected from visitors, and for three more visits while a demonstration is ahead. It stops in time for the app to be asleep when the month ends.
- The pattern comes from the last five weeks, and recent weeks count for more. Minutes that the host no longer has count as quiet.
- Every user agent but the worker's is a visitor, including a crawler's.
- A slow start counts as avoided if the last visitor was more than `SLEEP_AFTER_MINUTES` earlier, and the worker's last request was less than that, in an earlier minute. A request that it saw fail is left out, even if the host counted it.
- Only one worker can use a data folder. SIGINT and SIGTERM stop it with exit code 0. A damaged file is reported and left alone, except that a running worker goes on saving its own usage and history.
