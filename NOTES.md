# Notes

## Open questions about the spec
SPEC.md is a short brief. These are the answers that the program takes for now.

- **Can several sponsors match one gift?** Yes. Each sponsor's promise stands by itself, so a gift
  gets a match from every sponsor whose conditions it meets.
- **What if a cap runs out partway through a gift?** That gift gets what's left, to the cent.
- **Who decides that a gift is a first one?** The donation feed, which knows the donor's history.
  If it marks two gifts from one donor as first, both count.
- **Can a payment be refunded or charged back?** Not here. The first `cleared` or `failed` stands.
- **When is a slow payment given up on?** Never, since a deadline would make the matches depend on
  timing. Only the payment service can fail a payment.
- **Can sponsors join or change their terms during an appeal?** No, since that could change a
  match that a donor has been told of.

## Rules that must always hold
1. No sponsor is committed beyond their cap, to the cent.
2. Nobody jumps the queue: matching money goes to eligible gifts in the order that they arrived,
   and what a failed gift releases goes to the next ones.
3. The final matches are the same whichever payments clear first.
4. A donor is told of a match only once their own payment has cleared, and no pending payment can
   change the match.
5. Money that the studio is told is certain is never taken back.
6. Each gift is counted once, and each cleared gift is thanked once, even after a crash.
7. Thank-you messages never go out faster than the pace that was set.
