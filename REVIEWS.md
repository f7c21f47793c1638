# Reviews

## 2027-01-06, at d2acc4d: no bug found

Tried on the built program, with Postgres 15 on four cores. The large tables were loaded by SQL.

- **Races and crashes.** Two runs of 3,000 random revisions, from 16 callers to two copies, with four
  `kill -9`s each and retries under an `Idempotency-Key`. Homes sat on areas' edges, and prices on
  budgets and bands' edges. Inboxes, alerts, marks, results, counts and paged histories all agreed with
  a separate model. No revision was lost or repeated, and no draft showed.
- **Odd input.** NULs, quotes and half a surrogate pair in text, a feature called `null`, reordered
  features, half a location, an area of the whole world, and extreme prices, ids and `?after=`s.
- **Strangers and repeats.** Another agent's listing, a reused key, 30 twins under one key, 120 searches
  at once against the quota, and two admins who replace each other's tokens at once.
- **An upgrade.** A database from before marks (e61fdd4) gave the right history, without its draft.

### For the owner to decide

The documents name each of these gaps, but the first two are worse than their figures suggested.

1. **A very popular home holds up everyone's writes, and then can't be sold.** With 300,000 buyers whose
   areas have 200 corners, marking it `sold` took 18 s, and another buyer's mark waited 17 s. With
   800,000 it got 503 after 30 s, saved nothing, and stayed for sale. README.md put that limit well over
   a million buyers, and now has this figure too.
2. **A page of results can take seconds, even with fresh statistics,** where README.md said 0.3 s at
   most (now corrected). Among 300,000 listings, a third of them in one city, 50 searches of that city
   for a rare feature took 7 to 9 s just after a restart, and usually 0.2 s later. 50 searches of an
   area with no homes took about 2 s every time. While one buyer sent 200 of those, 60 at a time and
   within their rate, 70 got 504, and another buyer waited 6 s for a price history.
3. **A history can show what a home sold for.** List at 480,000, send `{"status":"sold","price":431000}`,
   and put it back at 480,000. Every buyer reads 480,000, 431,000 and 480,000, which looks like a cut
   that was never offered. This is NOTES.md's second open question.
4. **An admin can keep access after their token is replaced,** by first issuing one for account 1. Their
   own then got 401, and that one still added an admin. No route lists the accounts or their tokens, so
   the API gives no way to find what they've left behind.
5. **A copy from before marks keeps serving after an upgrade, and loses alerts.** A rise that it saved got
   200, gave the watcher no alert, and gave an entry to a buyer who had dismissed the home. README.md
   says to stop such copies, but nothing enforces that.

These limits, which the owner has accepted, are as NOTES.md says. A cut from 305,000 to 301,000 counted
0, with five budgets of 302,000. Among six buyers, two questions placed one budget in its band. Edits
to a withdrawn home took 0.4 ms longer up to a lone buyer's band than above it.
