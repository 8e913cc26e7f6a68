# Reviews

## 2027-01-09, of 6fb0344
One bug was found, and it's a delay. No wrong match, wrong total or lost gift was seen.

### Bug: payments whose checks time out hold up every new gift for minutes
**Input.** Acme has a cap of 1,000,000,000 and `{}`, and `run` has no options. The feed is a pipe
that stays open, and begins with 300 gifts of 100 cents, h0 to h299. For those ids the payment
service takes 11 s to answer `pending`. For any other it answers `cleared` at once, and every
message gets a 200. After 200 s, when each of the 300 has been tried, one more gift is fed, and
others at 260 s and 320 s.

**The right answer.** Each new gift is checked, counted as certain and thanked within seconds, or
about 10 s if it has to wait for a call to time out. Its own payment is fine, and the cap is ample,
so no stuck payment can change its match. SPEC.md has payments confirmed concurrently through uneven
delays, and 300 is the number that stuck in the owner's rehearsal.

**What it did.** It first asked about each new gift 170 s after its line was fed, all three times.
So the studio's certain total and the thank-yous stay nearly three minutes behind while those
payments are stuck. `--thank-within` can't help, since its time starts at that first answer. With
100 stuck, the waits were 40 to 50 s. There was no wait if the 300 got their `pending` at once, or
with `--max-calls 256`.

### For the owner to decide
README.md or NOTES.md names each of these, and each was seen.
1. **An early thank-you can list no match long after the gift has its full one.** Acme's cap is
   100,000. A gift of 100,000 is pending, and 300 gifts of 100 clear behind it. With
   `--thank-within 1s` and the default pace, the worker learned after 3.4 s that the large one had
   failed, which made all 300 final and fully matched. The messages went on until 34 s, and all 300
   had `"matches":[]`, though about 280 were first sent after that. So those donors never hear of
   their match, where without the option they would have, a few seconds later. Should a message say
   what's matched when it's first sent?
2. **An early thank-you leaves out money that the gift is sure of** (the open question in NOTES.md).
   With a cap of 1000, 700 pending and 600 cleared, the message had `"matches":[]`, while the report
   showed 300 for that gift. It gets at least 300 whatever happens, and the ticket asks for what's
   matched "so far".
3. **A journal that was cut short can let a cap be spent twice.** With a cap of 1000, b was told of
   a match of 1000. The journal was then cut back to the end of its first record, and the next run
   was fed only a new gift c, with no replay. It told c of 1000 too, and exited with 0 and no
   warning. A cut in the middle of a record did the same, but logged a line.
4. **One unknown payment can pause all the others.** When one id kept getting a 404 with
   `Retry-After: 30`, a healthy gift waited 29 s for its first check, and the pause was renewed at
   every try.
5. **Near misses change who gets money, with no warning.** A pledge of money and offers whose
   sponsor's name ended in a zero-width space joined as a second sponsor, who looks the same in the
   report. A gift from `izmir` missed an offer for `İzmir`. Two gifts from one donor that were both
   marked `first_time` both got a first-time match.

### What was tried
All of it used the built program, against stand-in services over HTTP.
- 300 random appeals against a model written for this review, with pledges, repeats, ties, failing
  calls, up to four kills each and options that changed between runs. Every match, message, total
  and exit code agreed.
- Odd lines: times at an offer's edges, regions' spellings, limits on ids and cents, repeated keys,
  nulls, gifts that resemble pledges, byte-order marks, 80 MB lines and 300,000 bad ones.
- Redirects, hang-ups, and malformed or huge answers. A worker that was suspended kept its pace, and
  a studio that stopped reading held up no message.
- A journal cut at each byte, with a bit flipped in each byte, and removed or replaced in use. A
  folder reached by a link or inside another appeal, a second worker, and `report` piped into `run`.
- Over 3,000 reports during rushes and restarts. A few that met a restart exited with 2 and said to
  try again.
- The limits of `--thank-within`, and a journal from the program before it.
- 200,000 gifts and 2,000 pledges behind one stuck payment, which took 31 s to confirm.
