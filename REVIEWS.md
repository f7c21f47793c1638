# Reviews

## 2027-01-06, at d2acc4d: no bug found

Tried on the built program, with Postgres 15 on four cores. The large tables were loaded by SQL.

- **Races and crashes.** Two runs of 3,000 random revisions, from 16 callers to two copies, with four
  `kill -9`s each and retries under an `Idempotency-Key`. Homes sat on areas' edges, and prices on
  budgets and bands' edges. Inboxes, alerts, marks, results, counts and paged histories all agreed with
  a separate model. No revision was lost or repeated, and no draft showed.
- **Odd input.** NULs, quotes and half a surrogate pair in text, a feature called `null`, reordered
  features, half a location, an area of the whole world, and extreme prices, ids and `?after=`s.
- **Strangers and repeats.** Another agent's listing, a reused key, 30 twins under one key, 120 searches
  at once against the quota, and two admins who replace each other's tokens at once.
- **An upgrade.** A database from before marks (e61fdd4) gave the right history, without its draft.

### For the owner to decide

The documents name each of these gaps, but the first two are worse than their figures suggested.

1. **A very popular home holds up everyone's writes, and then can't be sold.** With 300,000 buyers whose
   areas have 200 corners, marking it `sold` took 18 s, and another buyer's mark waited 17 s. With
   800,000 it got 503 after 30 s, saved nothing, and stayed for sale. README.md put that limit well over
   a million buyers, and now has this figure too.
2. **A page of results can take seconds, even with fresh statistics,** where README.md said 0.3 s at
   most (now corrected). Among 300,000 listings, a third of them in one city, 50 searches of that city
   for a rare feature took 7 to 9 s just after a restart, and usually 0.2 s later. 50 searches of an
   area with no homes took about 2 s every time. While one buyer sent 200 of those, 60 at a time and
   within their rate, 70 got 504, and another buyer waited 6 s for a price history.
3. **A history can show what a home sold for.** List at 480,000, send `{"status":"sold","price":431000}`,
   and put it back at 480,000. Every buyer reads 480,000, 431,000 and 480,000, which looks like a cut
   that was never offered. This is NOTES.md's second open question.
4. **An admin can keep access after their token is replaced,** by first issuing one for account 1. Their
   own then got 401, and that one still added an admin. No route lists the accounts or their tokens, so
   the API gives no way to find what they've left behind.
5. **A copy from before marks keeps serving after an upgrade, and loses alerts.** A rise that it saved got
   200, gave the watcher no alert, and gave an entry to a buyer who had dismissed the home. README.md
   says to stop such copies, but nothing enforces that.

These limits, which the owner has accepted, are as NOTES.md says. A cut from 305,000 to 301,000 counted
0, with five budgets of 302,000. Among six buyers, two questions placed one budget in its band. Edits
to a withdrawn home took 0.4 ms longer up to a lone buyer's band than above it.

## 2027-01-07, at 93b1413: one bug

Tried on the built program, with Postgres 15 on four cores, looking where the last review didn't.

### Bug: many edits to a few listings make `GET /marks` take seconds, and then fail

- **Input, through the API alone.** In a new database, list 100 homes, and have a buyer watch each. Add
  20 more listings, and keep sending each its own unchanged body by `PATCH`, as a feed that syncs would.
  Stop at about 140,000 edits, which took 20 agents seven minutes. The buyer then sends `GET /marks`.
- **Input, larger, with the edits loaded by SQL.** 500 listings with one change each, and a buyer who
  watches the first 100. Then 3 million changes to 20 other listings in turn, and `vacuum analyze`.
  That's 20 homes sent once a minute for 15 weeks, or one client that's stuck in a loop for 17 hours
  within its rate.
- **The right answer** is the page of 100 marks in milliseconds, as it was before the edits (6 ms). None
  of them was to a home that this buyer marked. README.md says that a page takes 3 to 20 ms even with
  100,000 marks, and its other figures allow for 3 million changes, and for a home with a million.
- **What it did.** The first took 5 to 7 s, and the second got **504 after 30 s, every time**. Neither
  was better after a restart, or once the edits had stopped, and the statistics were fresh. In the second:
  - A buyer with only ten marks waited 5 s for them.
  - While one buyer had 20 such requests open, **another waited 28 s for an empty inbox**.
  - `PUT /marks/1` took 0.6 s, and that's a write that others wait for.
- **When it shows.** It needs a few listings to have nearly all the changes, so it's a small service that's
  at risk. With a million edits, a page took 17 s where they were to one listing among 300, and 15 s
  where they were to 50 among 150. It took under 10 ms for one among 1,000, and for 100 among 200. In the
  first input it began suddenly, between 62,000 and 87,000 edits.

### For the owner to decide

- **Unchanged edits are kept for good, and can slow a buyer's alerts.** NOTES.md accepts that every edit
  is kept. But after a million, to 20, 200 or 2,000 other listings, `GET /alerts` took about 0.2 s for a
  buyer with about 50 alerts, where their inbox took 4 ms.

### What held

- **Revisions and queries.** `null`, empty, repeated, misspelt and wrongly typed fields in a `PATCH` or a
  `POST`, repeated and empty query parameters, and a `next` from another agent or another route.
- **Geometry.** Homes at the poles and on either side of the 180th meridian, half the world as an area,
  and areas a millionth of a degree wide. Inboxes agreed with results, read one to a page.
- **The database.** 122 connections were killed during 1,200 revisions with retries, and no change, entry
  or alert was lost or repeated. A dump and restore gave the same replies. Defaults of repeatable read,
  few float digits, and another time zone and date style changed nothing.
- **A frozen copy.** With a busy copy stopped by SIGSTOP, edits on another waited 3 s, and then succeeded.
- **Starting.** Four copies at once, on an empty database and on one from the first release (dc719e0),
  whose inbox and `Idempotency-Key` carried over, and whose history was right.
- **Repeats and floods.** One key used by two buyers, and repeats after the search or the mark was deleted,
  which brought neither back and showed no draft. A token was replaced in under 30 ms while its own writes
  flooded in, and the rate limit held across cores.
