# Notes

## Rules that must always hold
1. A change to a listing that takes the home into my results, or out of them, gives me exactly one inbox
   entry, however many of my searches it fits, and even if the server crashes or others are writing at
   the same time. Any other edit gives me none.
2. I'm never offered a home that's over my limit, short of rooms, missing a feature that I require,
   outside my area or off the market.
3. An agent never sees my name, my searches or my marks, and no other buyer sees my searches, marks,
   inbox or alerts. Of an agent's replies, my searches and dismissals affect only the counts for price
   cuts, and my watching affects none.
4. A count for a cut is how many buyers would be told of a cut between the two prices in the reply, which
   are the agent's rounded up to multiples of 5,000. Each buyer counts once, and asking changes nothing.
   - It's the same wherever a budget is in its band of 5,000, such as 300,000 to 304,999. So the real cut
     may reach more buyers or fewer, but only by those with a budget that the rounding passed over.
   - With an audience of five or more when the agent asks, they get the count, even if it's 0, 1 or 2.
     README.md says who is in the audience, and the agent is never told its size.
   - With fewer, the agent gets the same replies whatever the budgets are. If the home is for sale, every
     question about a cut gets `null`, and no budget affects the trips to the database that answer it.
5. Nobody else can change my listings.
6. Once an admin is told that my token is replaced, nothing more is saved under the old one. A write that
   was on its way gets 401, though a read that was may still be answered.
7. Once an admin's token is replaced, nothing that they did with it lets them act as an admin. Tokens
   that an older version issued are the exception (README.md, Upgrading).
8. However many writes another account has sent, it has one place in the queue for the turn. Its waiting
   writes still hold database connections, so while I wait for one of those, a few more may go ahead of
   mine: usually under 5, and up to 11 when measured.
9. While I watch a home, I get exactly one alert for each change that cuts or raises its price while it's
   for sale, takes it off the market or puts it back, and for no other. They come in order, even if the
   server crashes or others are writing at the same time.
10. While I've dismissed a home, it's never in my results, I get no new entry or alert about it, and I'm
    not counted for it.
11. No buyer sees an edit that I make while my listing stays off the market, until I put it back with
    that edit in it.
12. A home's price history has only prices at which it was for sale, in order, and never the same one
    twice in a row. While the home is for sale, it ends at the price that the home has now.
13. Reading a price history changes nothing, and shows me nothing of any other buyer. It's the same for
    every buyer who may ask.
14. However often other homes are edited, my marks, alerts, inbox and price histories come back promptly.

## Other rules

**Accounts and requests**
- An account has one role, and a route for another role gets 403, even for an admin. Someone else's search
  or listing gets 404.
- ADMIN_TOKEN signs in as account 1, and only changing the setting ends it. A token that's issued for
  account 1 is separate, and only issuing another ends that. The two share their `Idempotency-Key`s, so
  either gets the first reply if it repeats the other's request.
- A buyer or an agent may send 50 requests a second to each copy of the server, in bursts of up to
  1,000, and gets 429 past that. A body may have 64 KiB.
- A name has up to 100 characters, and an address up to 300. One that's sent gets 400 with its `field` if
  it's longer, is empty, has a NUL or is all blanks. Only space, tab, line feed and carriage return count
  as blanks. Any other is kept exactly as sent.

**Searches and listings**
- A price is a whole number from 1 to 10^12, in one currency. A price that equals the limit fits.
- A search's room counts are minimums. Rooms are whole numbers up to 1,000, so there are no half baths.
- A feature is any tag of 1 to 40 of a-z, 0-9 and `_`. A search or a listing has up to 100.
- An area has 3 to 200 corners, not all in line. Its edges are straight in latitude and longitude, and
  none may span over 180 degrees, so an area across the 180th meridian takes two searches.
- Coordinates are rounded to a millionth of a degree.
- A buyer may keep 50 searches, and gets 409 past that.
- A page of results ends early once it has read 10,000 nearby homes. It may then be short or empty,
  and still have a `next`.
- Asking about a price above the listing's gets 400, whatever its audience. A question about a home
  that's off the market reads no searches.

**Entries, alerts and marks**
- A match is the buyer's, not a search's. A home that leaves one of their searches and enters another,
  or starts to fit a second one, makes no entry.
- Saving, changing or deleting a search or a mark shows in the results at once, and neither makes nor
  removes an entry or an alert. So a home can leave with no entry for entering, or enter with none for
  having left.
- An entry or an alert shows the listing as that change left it, even if it says `left`. Clearing the
  inbox leaves the alerts alone, and clearing those leaves the inbox.
- Changes' numbers rise, and their times are in the same order. An entry, an alert and a history's item
  have their change's `number` and `at`, so a buyer sees gaps. `?after=` may be any number.
- A mark lasts until its buyer changes or removes it, whatever happens to the listing or their searches,
  and applies to every change that's saved after it.
- Marking a home that's off the market gets 404, unless the buyer has a mark on it. So once they remove
  that mark, they can't set another until the home is back.
