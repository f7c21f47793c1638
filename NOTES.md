# Notes

## Open questions for the owner
- **How sharp may the count for a price cut be?** An agent who gets exact counts for any price can
  find one buyer's budget to the dollar in about 20 questions, by halving. The spec says that they
  never see a budget, so the safer rule was chosen: both prices are rounded up to a multiple of
  5,000, and the reply says which two it compared. A count of 1 still shows that some unnamed buyer's
  limit is in one such band. Should the bands be wider, or small counts be withheld too?
- **Is a match a buyer's, or a search's?** It's taken to be the buyer's. A home that leaves one of
  their searches and enters another, or starts to fit a second one, was in their results and still
  is, so it makes no entry.
- **Should saving a search fill the inbox?** It doesn't, and nor does changing or deleting one. The
  homes that already fit are in the buyer's results at once, and the inbox is for what agents do.
- **Who makes accounts?** The spec has no sign-up, so an admin adds buyers and agents.

## Rules that must always hold
1. I'm told of every home that enters or leaves my results when its listing changes, even if the
   server crashes or others are writing at the same time.
2. One change to a listing gives me one inbox entry at most, however many of my searches it fits.
3. An edit that leaves a home in my results, or out of them, gives me no entry.
4. I'm never offered a home that's over my limit, short of rooms, missing a feature that I require,
   outside my area or off the market.
5. An agent never learns my name or my budget, and no other buyer sees my searches or my inbox.
6. The count that I get for a price cut is the number of buyers who'd be told of that cut. Each
   counts once, and asking changes nothing.
7. Nobody else can change my listings.
