# Notes

## Open questions for the owner
- **Should a name or an address of only other white space, such as no-break spaces, be refused too?**
  It isn't. "Spaces, tabs and line breaks" was taken as space, tab, line feed and carriage return.

## Rules that must always hold
1. I'm told of every home that enters or leaves my results when its listing changes, even if the
   server crashes or others are writing at the same time.
2. One change to a listing gives me one inbox entry at most, however many of my searches it fits.
3. An edit that leaves a home in my results, or out of them, gives me no entry.
4. I'm never offered a home that's over my limit, short of rooms, missing a feature that I require,
   outside my area or off the market.
5. An agent never sees my name, my searches or my marks, and no other buyer sees my searches, marks,
   inbox or alerts. Of an agent's replies, my searches and dismissals affect only the counts for price
   cuts, and those are the same wherever my budget is in its band of 5,000, such as 300,000 to 304,999.
   My watching affects none.
6. With an audience of five or more (rule 10), I get a count for a price cut, even if it's 0, 1 or 2.
   It's the number of buyers who'd be told of a cut between the two prices in the reply, which are
   mine rounded up to multiples of 5,000. Each counts once, and asking changes nothing. If either
   price was rounded, my real cut may reach more or fewer, but only by buyers with a budget that the
   rounding passed over.
7. Nobody else can change my listings.
8. Once the admin is told that my token is replaced, nothing more is saved under the old one. A write
   that was on its way gets 401, though a read that was may still be answered.
9. However many writes another account has sent, it has one place in the queue for the turn. Its
   waiting writes still hold database connections, so while I wait for one of those, a few more may
   go ahead of mine: usually under 5, and up to 11 when measured.
10. While fewer than five buyers are looking for a home, its agent gets the same replies whatever my
    budget is. If it's for sale, every question about a cut gets `null`, and no budget affects the
    trips to the database that answer it. The buyers who are looking, its audience, are those with one
    search that has its area, rooms and features, and who haven't dismissed it, at the moment when the
    agent asks. Each counts once, whatever their budget, and the agent isn't told how many there are.
11. While I watch a home, I get exactly one alert for each change that cuts or raises its price while
    it's for sale, takes it off the market or puts it back, and for no other. They come in order, even
    if the server crashes or others are writing at the same time.
12. While I've dismissed a home, it's never in my results, I get no new entry or alert about it, and
    I'm not counted for it.
13. No buyer sees an edit that I make while my listing stays off the market, until I put it back with
    that edit in it.
14. A home's price history is in order, and while the home is for sale, it ends at the price that it
    has now. Two items in a row never have the same price.
15. Reading a price history changes nothing, and shows me nothing of any other buyer. It's the same for
    every buyer who may ask.
16. However often other homes are edited, my marks, alerts, inbox and price histories come back promptly.
17. Every price in a home's history is one at which it was for sale.
18. Once an admin's token is replaced, nothing that they did with it lets them act as an admin. So only
    ADMIN_TOKEN itself may add an admin, or issue a token for an admin's account other than the caller's
    own. README.md gives the limit for tokens from before this rule.

## Other rules
- A match is the buyer's, not a search's. A home that leaves one of their searches and enters another,
  or starts to fit a second one, makes no entry.
- Saving, changing or deleting a search makes no entry. The homes that fit are in the results at once.
- An admin makes every account. There's no sign-up.
- An account has one role. An admin can't use the buyers' or the agents' routes, but can issue a token
  for any buyer or agent.
- ADMIN_TOKEN signs in as account 1, and only changing the setting ends it. A token that's issued for
  account 1 is separate, and only issuing another ends that. The two share their `Idempotency-Key`s, so
  either gets the first reply if it repeats the other's request.
- Someone else's search or listing gets 404, and a route for another role gets 403.
- A price is a whole number from 1 to 10^12, in one currency. A price that equals the limit fits.
- A name or an address that's sent gets 400 with its `field` if it's empty, has a NUL, or has only
  spaces, tabs and line breaks. Any other is kept exactly as sent. A blank one that's already saved
  still shows, and stays through any edit that doesn't send that field.
- A search's room counts are minimums. Rooms are whole numbers up to 1,000, so there are no half baths.
- A feature is any tag of 1 to 40 of a-z, 0-9 and `_`. A search or a listing has up to 100.
- An area has 3 to 200 corners, not all in line. Its edges are straight in latitude and longitude, and
  none may span over 180 degrees, so an area across the 180th meridian takes two searches.
- A home on an area's edge is inside it, and so is one that the outline goes round twice. One that it
  goes round once each way is in a hole, and outside.
- Coordinates are rounded to a millionth of a degree.
- A listing is never deleted. Marking it `withdrawn` or `sold` takes it out of everyone's results, and
  it can be put back.
- An entry shows the listing as that change left it, even if it says `left`. It stays until the buyer
  clears it, even if they delete the search. Entries' numbers rise, with gaps, and their times are in
  the same order.
- A home that was in a buyer's results when they saved the search can leave with no entry for entering.
- A buyer has one mark at most on a listing. It lasts until they change or remove it, whatever happens
  to the listing or their searches, and applies to every change that's saved after it.
- Setting, changing or removing a mark neither makes nor removes an entry or an alert. So a home that's
  no longer dismissed can leave with no entry for entering, or enter with none for having left.
- Any home that's for sale can be marked. One that's off the market gets 404, unless the buyer has a
  mark on it. So once they remove that mark, they can't set another until the home is back.
- A mark shows a home that's off the market as left by the change that last took it off.
- An alert shows the listing as that change left it, and has the `number` and `at` of any entry for the
  same change. Its `old_price` is the last price at which the home was for sale before. It stays until
  the buyer clears their alerts, which leaves the inbox alone, as clearing that does the alerts.
- A home that comes back on the market at its history's last price adds no item. A listing that's added
  off the market starts at the price at which it's first for sale.
- A history is in the order of its numbers. Its `?after=` may be any number, not just an item's.
- Asking about a price above the listing's gets 400, whatever its audience. A cut to a home that's off
  the market counts 0, and reads no searches.
- A page of results ends early once it has read 10,000 nearby homes. It may then be short or empty,
  and still have a `next`.
- A buyer may keep 50 searches, and gets 409 past that. Marks and listings have no quota.
- A buyer or an agent may send 50 requests a second to each copy of the server, in bursts of up to
  1,000, and gets 429 past that. A body may have 64 KiB.

## Known limits, which the owner accepts
- Bands are 5,000 wide, so a cut inside one counts 0, whoever it would reach, as 305,000 to 301,000 does.
- With an audience of five or more, counts show which bands hold budgets, though not whose. An agent
  who compares counts across edits or over time may still single one out.
- Replies aren't padded and inboxes don't lag, so the time that an edit takes may show a lone buyer's
  band. Saving an entry takes about 0.06 ms, so very many timed edits might show the budget itself.
- Beyond the limits above there's no quota and no expiry. Every edit is kept for good, entries and
  alerts stay until they're cleared, and a flood of costly `/results` can slow others by a few seconds.
  An admin can stop an account that misbehaves by replacing its token.
- A home that hundreds of thousands of buyers want holds up other writes, and may be too slow to change
  at all (README.md, Size).
- Nothing stops an older copy of the server that's left running through an upgrade, and it keeps to its
  older rules.
