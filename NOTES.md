# Notes

## Open questions about the spec
SPEC.md is a short brief. These are the answers that the program takes for now.

- **Can several sponsors match one gift?** Yes. Each sponsor's promise stands by itself, so a gift
  gets a match from every sponsor whose conditions it meets.
- **What if a cap runs out partway through a gift?** That gift gets what's left, to the cent.
- **Who decides that a gift is a first one?** The donation feed, which knows the donor's history.
  If it marks two gifts from one donor as first, both count.
- **Can a payment be refunded or charged back?** Not here. The first `cleared` or `failed` stands.
- **When is a slow payment given up on?** Never, since a deadline would make the matches depend on
  timing. Only the payment service can fail a payment.
- **Can sponsors join or change their terms during an appeal?** No, since that could change a
  match that a donor has been told of.

## Rules that must always hold
1. No sponsor is committed beyond their cap, to the cent.
2. Nobody jumps the queue: matching money goes to eligible gifts in the order that they arrived,
   and what a failed gift releases goes to the next ones.
3. The final matches are the same whichever payments clear first.
4. A donor is told of a match only once their own payment has cleared, and no pending payment can
   change the match.
5. Money that the studio is told is certain is never taken back.
6. Each gift is counted once, and each cleared gift is thanked once, even after a crash.
7. Thank-you messages never go out faster than the pace that was set.

## Other rules
- The order of arrival is the order of the feed's lines. `given_at` only decides an offer's hour.
- If several of one sponsor's offers cover a gift, only the most generous applies.
- Regions are compared without regard to the case of A to Z. A gift with no region meets no regional
  offer.
- A gift is 1 cent to 100 million, and a cap is at most 10 billion, all in one currency.
- A cleared gift gets one message, even if it has no match. That waits until all of its matches are
  final, and no longer. A failed gift gets none.
- Certain money can include a match that no donor has been told of yet, when the sponsor pays it
  either way and only the gift that gets it is in doubt.
- A line that's invalid, or that uses an id for a different gift, is logged and passed over. Blank
  lines and a donation's unknown fields are ignored, but an unknown field among the sponsors is
  refused, and so is a name that's listed twice.
- A pending payment, or a call that goes wrong, is tried again after 1 s, doubling up to 30 s, with
  no end. An error or a 404 never fails a payment. At most five such errors a minute are logged:
  three for payments, and two for messages.
- A Retry-After header on an error that's tried again pauses all calls to that service, for up to
  five minutes. A restart forgets the pause.
- A thank-you that gets a 422 is logged and isn't sent again. The gift keeps its matches.
- Only one worker can use a folder at a time.
