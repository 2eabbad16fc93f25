# Notes

## Open questions
- **Which host?** The spec names none, so the worker polls a small API of two routes, which README.md describes. A real host needs an adapter that serves them.
- **Visitors can spend a demonstration's minutes.** The worker can't turn them away. It leaves room for the visitors that it expects, and the calendar warns when the reservations no longer fit.
- **Which demonstration suffers if they no longer all fit?** "Never planned for anything else" is taken to include other demonstrations, so the earlier one is cut short and the later one stays whole.
- **Should the app be kept awake when its database won't wake?** It isn't, even for a demonstration. The worker tries again each minute.

## Rules that must always hold
1. Minutes that I reserved for a demonstration are never planned or spent by the worker for anything else.
2. No keep-awake request is sent if the running time that it causes would exceed what's left of my allowance.
3. The worker's own requests never count as visitors.
4. My app is only woken once its database has answered.
5. No keep-awake request is sent while real visitors are keeping my app awake.
