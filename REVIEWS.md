# Reviews

## 2027-01-09, of 6fb0344
One bug was found, and it's a delay. No wrong match, wrong total or lost gift was seen.

### Bug: payments whose checks time out hold up every new gift for minutes
**Input.** Acme has a cap of 1,000,000,000 and `{}`, and `run` has no options. The feed is a pipe
that stays open, and begins with 300 gifts of 100 cents, h0 to h299. For those ids the payment
service takes 11 s to answer `pending`. For any other it answers `cleared` at once, and every
message gets a 200. After 200 s, when each of the 300 has been tried, one more gift is fed, and
others at 260 s and 320 s.

**The right answer.** Each new gift is checked, counted as certain and thanked within seconds, or
about 10 s if it has to wait for a call to time out. Its own payment is fine, and the cap is ample,
so no stuck payment can change its match. SPEC.md has payments confirmed concurrently through uneven
delays, and 300 is the number that stuck in the owner's rehearsal.

**What it did.** It first asked about each new gift 170 s after its line was fed, all three times.
So the studio's certain total and the thank-yous stay nearly three minutes behind while those
payments are stuck. `--thank-within` can't help, since its time starts at that first answer. With
100 stuck, the waits were 40 to 50 s. There was no wait if the 300 got their `pending` at once, or
with `--max-calls 256`.

### For the owner to decide
README.md or NOTES.md names each of these, and each was seen.
1. **An early thank-you can list no match long after the gift has its full one.** Acme's cap is
   100,000. A gift of 100,000 is pending, and 300 gifts of 100 clear behind it. With
   `--thank-within 1s` and the default pace, the worker learned after 3.4 s that the large one had
   failed, which made all 300 final and fully matched. The messages went on until 34 s, and all 300
   had `"matches":[]`, though about 280 were first sent after that. So those donors never hear of
   their match, where without the option they would have, a few seconds later. Should a message say
   what's matched when it's first sent?
2. **An early thank-you leaves out money that the gift is sure of** (the open question in NOTES.md).
   With a cap of 1000, 700 pending and 600 cleared, the message had `"matches":[]`, while the report
   showed 300 for that gift. It gets at least 300 whatever happens, and the ticket asks for what's
   matched "so far".
3. **A journal that was cut short can let a cap be spent twice.** With a cap of 1000, b was told of
   a match of 1000. The journal was then cut back to the end of its first record, and the next run
   was fed only a new gift c, with no replay. It told c of 1000 too, and exited with 0 and no
   warning. A cut in the middle of a record did the same, but logged a line.
4. **One unknown payment can pause all the others.** When one id kept getting a 404 with
   `Retry-After: 30`, a healthy gift waited 29 s for its first check, and the pause was renewed at
   every try.
5. **Near misses change who gets money, with no warning.** A pledge of money and offers whose
   sponsor's name ended in a zero-width space joined as a second sponsor, who looks the same in the
   report. A gift from `izmir` missed an offer for `İzmir`. Two gifts from one donor that were both
   marked `first_time` both got a first-time match.

### What was tried
All of it used the built program, against stand-in services over HTTP.
- 300 random appeals against a model written for this review, with pledges, repeats, ties, failing
  calls, up to four kills each and options that changed between runs. Every match, message, total
  and exit code agreed.
- Odd lines: times at an offer's edges, regions' spellings, limits on ids and cents, repeated keys,
  nulls, gifts that resemble pledges, byte-order marks, 80 MB lines and 300,000 bad ones.
- Redirects, hang-ups, and malformed or huge answers. A worker that was suspended kept its pace, and
  a studio that stopped reading held up no message.
- A journal cut at each byte, with a bit flipped in each byte, and removed or replaced in use. A
  folder reached by a link or inside another appeal, a second worker, and `report` piped into `run`.
- Over 3,000 reports during rushes and restarts. A few that met a restart exited with 2 and said to
  try again.
- The limits of `--thank-within`, and a journal from the program before it.
- 200,000 gifts and 2,000 pledges behind one stuck payment, which took 31 s to confirm.

## 2027-01-09, second review, of d6fc402
The code is the same as above, so that review's findings stand. This one looked where it didn't, and
found one more bug, which is also a delay. No wrong match, wrong total or lost gift was seen.

### Bug: thank-yous that keep failing hold up every other donor's for minutes
**Input.** Acme has a cap of 1,000,000,000 and `{}`, and `run` has `--strict-pace`. Every payment
clears at once. The feed is a pipe that stays open, and begins with 20 gifts of 100 cents, h0 to
h19. The message service takes 11 s to answer for those, as it might if their mail host were down,
and answers any other with a 200 at once. After 220 s, when each of the 20 has been tried, one more
gift is fed.

**The right answer.** The new donor is thanked within seconds, or about 10 s if a try that's under
way has to time out. Their match is final at once, theirs is the only message that hasn't been
tried, and the service has asked for no pause. The last ticket is about not leaving a donor in
silence because of other people's gifts.

**What it did.** It checked the payment at once, but first sent the message 194 s later, and the
same with `--thank-within 1s`. Gifts fed 30 s and 60 s after that one waited as long. It doesn't
take `--strict-pace` or a timeout, if more messages fail. In each row below, the new gift was fed
after 200 to 330 s, which is time enough for every failing message to have had a try.

| Messages that keep failing | Options | The new donor waited |
|-|-|-|
| 20 time out | none | under 1 s |
| 300 time out | none | 172 s |
| 300 get a 400 at once | none | 3 s |
| 1,500 get a 400 at once, or a 503 | none | 164 s |
| 300 get a 400 at once | `--pace 1s` | 330 s |

This is like the first review's bug, but here the payment service is healthy, so test a fix for both.

### For the owner to decide
Each was seen. README.md or NOTES.md gives the rule behind each, but not always what it costs.
1. **A second appeal that reuses a gift's id loses that donor's thank-you, with no warning.** Two
   appeals in separate folders each had a gift `1001`, one from ann and one from bob. Both messages
   had the key `thanks-1001`, so a service that drops repeats, as README.md requires, kept only
   ann's. Both runs exited with 0, and both reports say `sent`. Nothing says that ids must differ
   between appeals, or between a rehearsal and the show.
2. **A spell of 422s loses those thank-yous for good.** The service answered all of 200 messages
   with 422, as it might for a fault in its own setup. Each was logged, and the run exited with 0.
   Once the service was mended, a new run with the same feed sent nothing, and no command resends.
3. **A limit on one recipient pauses every donor.** One gift's message always got a 429 with
   `Retry-After: 3600`. A healthy donor had no message when the trial ended, seven minutes later.
   With five such gifts and `Retry-After: 30`, a healthy donor waited 170 s.
4. **A slip in a pledge's amount can't be taken back.** Acme pledged 50,000 in place of 5,000. Both
   a corrected line and a negative one were refused, though no gift had come in between, and the
   next gift was matched with all 50,000.
5. **A misspelled field in a donation loses its match, with no warning.** With offers for first
   gifts and for `North`, gifts with `"firstTime":true` and `"Region":"North"` got 0, and the run
   exited with 0.
6. **A service that drops a repeat by answering 409 leaves a thanked donor `waiting`.** After one
   lost reply, that run and the next both exited with 4. README.md doesn't say that a repeat has to
   get a 2xx.

### What was tried
All of it used the built program, against stand-in services.
- Failing and slow messages among good ones, as above. Answers that trickle in, pauses that overlap,
  and a service that closes each connection without saying so.
- Service addresses with a path, a query or a password, bad tokens, and HTTPS with a trusted and an
  untrusted certificate.
- Four kinds of signal, closed or full standard streams, a limit on file size that was hit in a rush,
  and few open files. With `--max-calls 256`, 600 gifts took 5 s at a limit of 256 open files, but
  were unfinished after a minute at 64, and the log named the limit.
- 600 kills, each in the first 120 ms of a run, after which all 20,000 gifts were matched and thanked.
  Four workers started at once on a new folder, 40 times, and just one ran each time.
- Each of the journal's two files removed, emptied or zeroed. A folder that also holds a pipe, a
  socket or broken links. The journal is readable only by its owner.
- Ten appeals that 85a6b4e or d053080 began, killed partway and finished by this program. Every
  message agreed with a model of the rules that the appeal began with.
- RFC 3339's odd forms, deep or odd unknown fields, and odd ids and names in the report.
- 100,000 gifts against an offer with 41,000 regions, and against 7,200 offers. Each took 3 s to read.
