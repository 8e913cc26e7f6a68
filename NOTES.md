# Notes

## Open questions about the spec
- May a new gift's call pass first tries that were waiting before it? The ticket on failing calls
  gives retries a third of a service's time, and also has a gift that comes 200 s after 300 timeouts
  wait only 10 s. With that share, their first tries aren't over by then. So for now it may, while
  those are in doubt, as README.md describes.

## Rules that must always hold
1. No sponsor is committed beyond their cap, to the cent. Their matches for the gifts up to any
   point never exceed their cap at that point, whichever payments clear first.
2. Nobody jumps the queue: matching money goes to eligible gifts in the order that they arrived,
   and what a failed gift releases goes to the next ones, on either side of a pledge.
3. The final matches are the same whichever payments clear first.
4. A donor is told of a match only once their own payment has cleared, and no pending payment can
   change the match. That goes for each sponsor's match in an early thank-you too.
5. Money that the studio is told is certain is never taken back.
6. Each gift is counted once, and each cleared gift is thanked once, even after a crash. Every try
   of its thank-you has the same key and words, even under a newer program.
7. Thank-you messages are never started faster than the pace that was set. With `--strict-pace`,
   they never go out faster either: none starts while another is under way, or less than a pace
   after it ended.
8. An appeal that's already begun keeps every match under a newer program.
9. A run never exits with 0 or 1 while a cleared gift's thank-you is still waiting.
10. A pledge never changes what an earlier gift gets, however the payments end.
11. Each pledge counts once, in its place, even after a crash and a replay. One that was refused
    stays refused.
12. `--thank-within` changes no gift's matches, and none of the studio's figures.
13. In new appeals, two thank-yous have the same key just if they're for the very same donation.
14. Gifts whose calls keep failing never starve the others, nor the other way round.

## Other rules
- The order of arrival is the order of the feed's lines. `given_at` only decides an offer's hour.
- A gift gets a match from every sponsor whose conditions it meets. If a cap runs out partway
  through a gift, that gift gets what's left, to the cent.
- Sponsors join, add money or change their offers only by a pledge in the feed. A cap never goes
  down, and the sponsors' file stays the one that the appeal began with.
- Two pledges are the same if they say the same, however the JSON is laid out. A null is a field
  left out, and an offer's default is the same as writing it, but the order of offers and the
  spelling of regions count.
- Two donations are the same if their six fields are, however the JSON is laid out. `given_at`
  counts as an instant, to the microsecond. So a rehearsal that feeds the show's very donations to
  the real message service uses up their keys.
- A line with a `pledge` and `"id": null` is refused as a bad donation.
- A pledge that was refused for want of money or offers needs a new id to be sent again unchanged.
- A pledge names a sponsor exactly. A near miss is refused in an earlier appeal too, and the names
  in the sponsors' file may still be as alike as they please.
- A pledge that an earlier program refused as a bad donation left no trace, so in a replay it's
  taken as new, behind the gifts that the appeal already has.
- The feed decides that a gift is a first one. If it marks two from one donor, both count.
- The first `cleared` or `failed` stands, so there are no refunds or chargebacks.
- A slow payment is never given up on, since a deadline would make the matches depend on timing. So
  one large gift that the payment service never hears of holds up the thank-you of every later gift
  that could get its money, unless `--thank-within` is given, and the run never ends.
- If several of one sponsor's offers cover a gift, only the most generous applies.
- A gift with no region meets no regional offer.
- A region's spelling is kept as it was written. So a replayed gift, or the sponsors' file at a
  restart, has to spell it just as before.
- A gift is 1 cent to 100 million, and a cap is at most 10 billion, all in one currency.
- A cleared gift gets one message, even if it has no match. That waits until all of its matches are
  final, or until it has been cleared for the time in `--thank-within`, and no longer. A failed gift
  gets none.
- An early thank-you joins the other messages when its time is up, and is worded as its first try
  starts. If the worker stops before that, the next run treats the gift like any that's held up.
- An early thank-you that a run worded but left unsent is tried again by the next run with no new
  wait, whatever that run's options are, since the service may already have it. That goes too for
  one that an earlier program worded as soon as its time was up.
- Certain money can include a match that no donor has been told of yet, when the sponsor pays it
  either way and only the gift that gets it is in doubt.
- A line that's invalid, or that uses an id for a different gift, is logged and passed over. Blank
  lines and a donation's unknown fields are ignored, but an unknown field among the sponsors is
  refused, and so is a name that's listed twice.
- A call that takes over 10 s has gone wrong, so a service that's always that slow settles nothing.
- A pending payment, or a call that goes wrong, is tried again after 1 s, doubling up to 30 s, for
  as long as the run lasts. An error or a 404 never fails a payment. At most five such errors a
  minute are logged: three for payments, and two for messages.
- A service's time is shared by what each call takes of it. That's its length divided by
  `--max-calls`, but for a message at least one pace. With `--strict-pace` it's its length and a
  pace.
- A call is *lone* if no other call but retries is waiting or under way.
- A run doesn't know what went wrong in an earlier one, so its first try of a call is never a retry.
- Once only refused thank-yous are left, no new try starts, but the run waits for any that's under
  way. If that's accepted it counts as sent, and after another kind of error the run goes on.
- A try ends when the worker stops waiting for it, even if the service is still at work on it after
  a timeout or a kill. Every run waits one pace before its first message.
- Only a Retry-After on an error that's tried again counts, and a restart may forget its pause.
- The limits on the studio's totals and on logged errors count within one run.
- A thank-you that gets a 422 is logged and isn't sent again. The gift keeps its matches.
- Only one worker can use a folder at a time.
- A journal that has lost its end isn't refused, since it looks like one from a crash. So `report`
  on a copy that was cut short shows an earlier state, with no warning.
- The report is for a spreadsheet, so an id or a name that could run as a formula gets a `'` in
  front, and the gift `-abc` is listed as `'-abc`.
