# Notes

## Rules that must always hold
1. No sponsor is committed beyond their cap, to the cent. Their matches for the gifts up to any
   point never exceed their cap at that point.
2. Nobody jumps the queue: matching money goes to eligible gifts in the order that they arrived,
   and what a failed gift releases goes to the next ones, on either side of a pledge.
3. The final matches are the same whichever payments clear first. `--thank-within` changes none of
   them, and none of the studio's figures.
4. A donor is told of a match, even in an early thank-you, only once their own payment has cleared
   and no pending payment can change that match.
5. Money that the studio is told is certain is never taken back.
6. Each gift and each pledge counts once, in its place, even after a crash and a replay. A pledge
   that was refused stays refused.
7. A pledge never changes what an earlier gift gets, however the payments end.
8. Each cleared gift is thanked once, even if it has no match and even after a crash, and a failed
   gift never is. A run never exits with 0 or 1 while a thank-you is still waiting.
9. Every try of a thank-you has the same key and words. In new appeals, two thank-yous have the same
   key just if they're for the very same donation.
10. Thank-you messages are never started faster than the pace that was set. With `--strict-pace`,
    they never go out faster either: none starts while another is under way, or less than a pace
    after it ended.
11. Gifts whose calls keep failing never starve the others, nor the other way round.
12. Under a newer program, an appeal that's already begun keeps every match and every key, and the
    words of every thank-you that has been worded.

## Other rules
These are the ones that neither SPEC.md nor README.md gives.

**The input**
- The order of arrival is the order of the feed's lines. `given_at` only decides an offer's hour.
- A gift is 1 cent to 100 million, and a cap is at most 10 billion, all in one currency.
- A line that's invalid, or that uses an id for a different gift, is logged and passed over. A line
  with a `pledge` and `"id": null` is a bad donation. Blank lines and a donation's unknown fields
  are ignored.
- The sponsors' file is refused if it has an unknown field or lists a name twice. Its names may
  otherwise be as alike as they please, so a pledge names a sponsor exactly.
- Two donations, or two pledges, are the same if they say the same, however the JSON is laid out. A
  null is a field left out, an offer's default is the same as writing it, and `given_at` counts as
  an instant, to the microsecond. The order of offers and the spelling of regions do count, also in
  the sponsors' file at a restart.
- A pledge that was refused for want of money or offers needs a new id to be sent again unchanged.
- A pledge that an earlier program refused as a bad donation left no trace, so in a replay it's
  taken as new, behind the gifts that the appeal already has.

**Matches and payments**
- A gift gets a match from every sponsor whose conditions it meets. One with no region meets no
  regional offer.
- The feed decides that a gift is a first one. If it marks two from one donor, both count.
- The first `cleared` or `failed` stands, so there are no refunds or chargebacks.
- Nothing else ends a payment: not an error, a 404 or any length of time, since a deadline would
  make the matches depend on timing. So the run never ends if the payment service never hears of a
  gift.
- Certain money can include a match that no donor has been told of yet, when the sponsor pays it
  either way and only the gift that gets it is in doubt.

**Thank-yous**
- An early thank-you joins the other messages when its time is up. If the worker stops before it's
  worded, the next run treats the gift like any that's held up. Once it's worded, the next run tries
  it again with no new wait, whatever its options are, since the service may already have it.
- A thank-you that gets a 422 is logged and isn't sent again. The gift keeps its matches.
- Once only refused thank-yous are left, no new try starts, but the run waits for any that's under
  way. If that's accepted it counts as sent, and after another kind of error the run goes on.
- Every run waits one pace before its first message.
- A rehearsal that feeds the show's very donations to the real message service uses up their keys.

**Calls**
- A try ends when the worker stops waiting for it, even if the service is still at work on it after
  a timeout or a kill. So a service that always takes over 10 s settles nothing.
- A pending payment, or a call that goes wrong, is tried again after 1 s, doubling up to 30 s, for
  as long as the run lasts.
- A service's time is shared by what each call takes of it. That's its length divided by
  `--max-calls`, but for a message at least one pace. With `--strict-pace` it's its length and a
  pace.
- Only a Retry-After on an error that's tried again counts.
- At most five failed calls a minute are logged: three for payments, and two for messages.
- A restart may forget a pause, and starts the limits on the studio's totals and on the log afresh.

**The folder and the report**
- Only one worker can use a folder at a time.
- The report is for a spreadsheet, so an id or a name that could run as a formula gets a `'` in
  front, and the gift `-abc` is listed as `'-abc`.
