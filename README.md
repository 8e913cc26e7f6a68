# matchgift

During a charity's televised appeal, sponsors promise to match gifts, each up to a cap. matchgift
works out who gets that money while the donations pour in. It sets money aside for gifts in the
order that they arrive, confirms their payments, and passes what a failed gift releases to the next
eligible ones. Meanwhile it thanks the donors at a steady pace, and feeds the studio a total that
keeps certain money apart from pending money.

## Try it
From the top of this project, these lines build the program and rehearse a small appeal against
stand-in services:

    stet build
    python3 example/services.py 8400 & sleep 1
    export PAYMENTS_URL=http://127.0.0.1:8400 PAYMENTS_TOKEN=placeholder
    export MESSAGES_URL=http://127.0.0.1:8400 MESSAGES_TOKEN=placeholder
    tmp/main run example/sponsors.json tmp/rehearsal < example/donations.jsonl
    tmp/main report tmp/rehearsal
    kill $!

For a few seconds you see the studio's totals and the messages, and then the report. The second gift
fails, so the money that it held goes to the gifts after it:

    gift,cents,payment,match,thanks,Acme,Borealis
    g1,2500,cleared,final,sent,2500,1250
    g2-declined,9000,failed,final,none,0,0
    g3,5000,cleared,final,sent,5000,4000
    g4,4000,cleared,final,sent,2500,750
    g5,1000,cleared,final,sent,0,0

## Running an appeal
`run SPONSORS FOLDER` reads the sponsors from a file, and a feed of donations and pledges from
standard input. It prints the studio's totals, and keeps the appeal's journal in FOLDER. It ends
when the feed has ended, every payment has settled and every thank-you has been dealt with.

It needs a payment service at PAYMENTS_URL and a message service at MESSAGES_URL. Each is sent its
own token, PAYMENTS_TOKEN or MESSAGES_TOKEN, as a bearer token.

The options may differ from one run of an appeal to the next.

| Option | Default | What it does |
|-|-|-|
| `--pace TIME` | 100ms | Sets the least time between the starts of two messages, from 1ms to 1h. |
| `--strict-pace` | off | Sends one message at a time, and counts the pace from the end of each. |
| `--max-calls N` | 16 | Sets how many calls each service may have at once, from 1 to 256. |
| `--thank-within TIME` | off | Thanks a donor once their gift has been cleared for this long, from 1s to 24h, even if a match isn't final. |

| Exit code | What it means |
|-|-|
| 0 | All went well. |
| 1 | Some lines of the feed were refused, and the rest were handled. |
| 2 | It couldn't start. |
| 3 | It had to stop, because the journal, the input or the output failed. |
| 4 | Thank-yous are left that the message service keeps refusing, whether or not lines were refused too. |

### Stopping and restarting
Stop the worker in any way, and it carries on from its journal when it's run again. Replay the feed
then, from its start or from before the stop, since the last lines may not have been saved. A gift
or a pledge that it already has is counted once. The sponsors' file has to be the one that the
appeal began with, whatever has been pledged since.

Take care with copies of the folder. A journal that's old or was cut short looks like one from a
crash, so it isn't refused, and `report` shows an earlier state with no warning. A run on such a
copy can spend a cap twice, unless the whole feed is replayed in its first order.

### Getting a report
`report FOLDER` prints each gift and its matches in cents, as CSV. A gift's match is `final` once no
pending payment can change it, and `provisional` until then. Its thank-you is `waiting`, `sent` or
`undeliverable`, or `none` if its payment failed.

`pledges FOLDER` prints each pledge that was accepted, in order, as CSV. Its columns are `pledge`,
`sponsor`, `gifts_before` (the gifts that had arrived, failed ones included), `add_cents` (0 if none
was added) and `cap_cents` (the cap just after it).

Both work while the worker runs. If the worker has stopped on a disk error, run it again before you
rely on either, since they may show last entries that never reached the disk.

### The studio's total
The total is a line of JSON, printed when it changes and at most once a second. `certain` is raised
even if every pending payment fails, and `pending` is added if they all clear. Each has `gifts`,
`given_cents`, `matched_cents` and `total_cents`. `sponsors` has each one's `name`, `cap_cents` as
it now stands, `certain_cents` and `pending_cents`.

## The input
### Sponsors
The sponsors' file is a JSON list, as in example/sponsors.json, and may be empty. Each sponsor has a
`name`, a `cap_cents` and `offers`, which share that cap. A gift has to meet all of an offer's
conditions, and `{}` matches every gift one for one. If several of one sponsor's offers cover a
gift, only the most generous applies. If the cap runs out partway through a gift, that gift gets
what's left, to the cent.

| An offer's field | Meaning |
|-|-|
| `percent` | The match, as 1 to 10,000 percent of the gift, rounded down to a cent. The default is 100 |
| `max_cents_per_gift` | The most for one gift |
| `regions` | Only gifts from one of these |
| `first_time_only` | Only gifts that are marked `first_time` |
| `from`, `until` | Only gifts whose `given_at` is at or after `from`, and before `until` |

Two regions are the same if they differ only in the case of any letter, in white space at either
end, or in whether an accented letter is written as one character or two. So `MÜNCHEN` is `München`,
and `GIESSEN` is `Gießen`. Accents, inner spaces and invisible characters, such as a zero-width
space, still count. Case follows Unicode's default rules, which pair `I` with `i`, and don't pair
Turkish `İ` with `i` or `I` with `ı`. So have an offer list `İzmir`, `İZMİR` and `izmir`.

### Donations
A donation is a line of JSON in the feed, as in example/donations.jsonl. It has an `id` of up to 200
letters, digits, hyphens or underscores, a `donor`, `cents` and an RFC 3339 `given_at`. It may have
a `region` and `first_time`, and a null there is the same as leaving the field out.

### Pledges
A sponsor joins, adds money or changes their offers during the show by a pledge. That's a line of
the same feed that has a `pledge` and no `id`:

    {"pledge":"p1","sponsor":"Acme","add_cents":5000000,"offers":[{"percent":200}]}

`pledge` has the form of a gift's id, but the two never clash. `add_cents`, at least 1, raises the
sponsor's cap, and `offers` replaces all their offers. Either may be left out or null, but not both.
A new name joins as a sponsor, and needs both. Sponsors who joined are listed after the others, in
the order of joining, and have 0 in the report for earlier gifts.

A pledge applies only to the gifts that arrive after it, whatever their `given_at`. Each gift is
promised what the offers at its arrival give. It gets that as far as the cap at its arrival allows,
after the matches of all earlier gifts that haven't failed. So unspent money carries forward, and a
gift that went short before a pledge gets none of the new money.

A pledge is refused, with its line number and the reason, if:
- it's malformed, or has an unknown field;
- it would take a cap over 1,000,000,000,000 cents;
- its sponsor is new, and it lacks money or offers;
- its sponsor is new, but the name differs from another sponsor's only in ways that regions ignore;
- a different pledge was accepted with its id.

A refused pledge changes no terms, and a corrected one may reuse its id. It stays refused when it
comes again, also after a restart, and even if its sponsor has joined since.

## Thank-yous
Each cleared gift's donor gets one message. It waits until no pending payment can change any of the
gift's matches, so one payment that never ends can hold up many.

### Thanking early
`--thank-within 10m` sends a thank-you anyway once its gift has been cleared for that long. The time
counts from when the worker learned of that, or from the start of this run if the gift cleared in an
earlier one.
- Such an early thank-you lists the matches that are final when its first try starts, which may be
  none. It leaves out a sponsor whose match could still grow, even if part of that is set aside.
- It has the usual form and key, keeps to the pace, and is retried like any other. Every try says
  the same, also after a restart with or without the option.
- The gift keeps its place and may still gain matching money, but gets no second message. The report
  shows it as `sent` or `undeliverable` even while its match is `provisional`.
- The run still waits for every payment, but never just for this time to pass.

### The pace
`--pace` spaces out the starts of messages. If the message service is slow to accept connections, as
many as `--max-calls` can still reach it together. `--strict-pace` prevents that: only one message
is under way at a time, and each try starts at least a whole pace after the one before it ended, in
an answer, an error or a timeout. It doesn't slow the payment checks.

### Thank-yous that are refused
A 400 or a 409 counts as a refusal. A run doesn't wait for thank-yous that were refused at each of
their last three tries in that run. Once only those are left, it says on standard error how many
there are, and exits with 4. Those gifts keep their matches and stay `waiting` in the report, and
the next run tries them again. Any other error, but for a 422, starts the count again and is retried
without end.

## The services
**The payment service** gets `GET /payments/ID`, and answers `{"status":"pending"}`, `"cleared"` or
`"failed"`.

**The message service** gets `POST /messages`, with a body such as
`{"gift":"g1","donor":"ann@example.org","cents":2500,"matches":[{"sponsor":"Acme","cents":2500}]}`.
It answers with a 2xx, or with a 422 for a donor who can't be reached.

After a lost reply or a crash, a message is sent again with the same `Idempotency-Key`, and the
service has to drop the repeat. It has to answer that repeat with a 2xx too, or a donor who was
thanked stays `waiting`.

The key is `thank-you-` and 64 hex digits, a hash of the whole donation. So two appeals' gifts with
one id have different keys, but an appeal that's rebuilt from its feed has the same ones, and thanks
nobody twice.

### When calls go wrong
A call times out after 10 s. A *retry* is a call whose last try ended in an error or a timeout, so a
check after a `pending` isn't one. While retries and other calls are both due, each kind gets about
half of the service's time, and at least a third. A call is *lone* if nothing but retries is waiting
or under way beside it. However many retries there are, a lone call waits for at most one timeout
and two paces, unless the service has asked for a pause.

Nobody can know that a first try will go wrong, so those can still delay others, and after a restart
every call is a first try again. They go in order, and once one has gone wrong, those that were
waiting are in doubt until one of them goes well. Meanwhile, later calls may pass them. So a gift
that comes once a batch of them keeps failing waits for about one timeout, but one that's among them
waits for its place, while retries take half of the time.

A Retry-After that answers a retry, or comes with a 400, 404 or 409, pauses only that service's
retries. Any other pauses all of its calls, since it may be meant for all. So each gift whose first
try gets a 429 with one, say, can still hold up everybody once in each run. A pause lasts five
minutes at most.

## Appeals that earlier programs began
This program carries on any appeal that an earlier one began, and takes pledges for it too. Such an
appeal keeps these older rules to its end, even for its later gifts:
- If it's from before the present rule for regions, it ignores only the case of A to Z in them. A
  pledge's sponsor is still checked for a near miss by the present rule.
- If it's from before the present keys, its keys are `thanks-` and the gift's id. Don't rebuild such
  an appeal from its feed, since its donors would be thanked again.

Going back to an earlier program may not work. One from before either of those rules can't open an
appeal that was begun under it. One from before pledges can't open a journal that has a pledge, even
a refused one, and one from before `--thank-within` can't open a journal that has an early
thank-you.

## What's proved, and what's tested
These rules are proved for any sponsors, gifts, pledges and order of events. The proofs cover what
the worker decides within one run. Reading its input, carrying out what it decides and recovering
after a restart are only tested, as listed further down.

**Matches**
- A sponsor promises a gift their most generous offer that it meets, rounded down to a cent, by the
  offers that stood when it arrived.
- They never pay more than that. They pay nothing for a gift that meets none of those offers, has
  failed or came before they joined.
- A sponsor's matches up to any gift never come to more than their cap when that gift arrived.
- A gift that hasn't failed gets what it was promised, or what the earlier gifts leave of that cap
  if that's less. So the final matches are the same whichever payments settle first.
- A gift with a new id joins the back of the queue. No two gifts have the same id, and only the very
  same donation counts as a repeat.
- A payment changes only to the outcome that its check reported.

**Pledges**
- A well-formed pledge is accepted just when the rules for pledges above allow. No id is accepted
  twice, and a refused pledge stays refused.
- An accepted pledge changes only its own sponsor's cap and offers, just as it says, and is recorded
  with its place and the new cap. Nothing else changes a cap or an offer.
- A pledge never changes what an earlier gift gets, however the payments end.

**Thank-yous**
- Only a gift that has cleared has a thank-you planned. That happens once, as soon as all of its
  matches are final, or earlier if the worker finds that its `--thank-within` time is up.
- A thank-you lists just the matches that are final when it's written, and those never change. Only
  an early one can leave out money that the gift gets.
- Once all of a gift's matches are final, its thank-you has the same key and words whenever it's
  written.
- Planning or writing one early changes no match and no total.

**The studio's total**
- The totals are the sums of the gifts and the matches.
- No part of the certain total ever goes down, and each sponsor pays their certain money however the
  pending payments end.

**The worker**
- It plans one payment check for each new gift. When it starts, it plans one for each pending gift,
  and plans to send each thank-you that the journal shows as ready but not dealt with.
- After any change to the appeal, or writing a thank-you whose gift isn't final, it saves the
  journal before it queues another call, hands over those words, posts another total or logs a
  refused line. That it saves the right entries is only tested, but they're proved to decode
  unchanged.
- While a service's retries are paused, none is chosen, and that holds back no other call.
- Every try of a message waits for its turn, and `--strict-pace`'s rest is asked for after every
  try, however that ended. How long those waits last is only tested.
- Unless it fails or is stopped, it ends only when the input has ended, every payment has settled
  and each thank-you has been dealt with or has been refused three times in a row.

**Only tested.** The rest is checked by tests, and isn't proved:
- Reading the input and the services' answers, telling a pledge from a donation, the reason that's
  given for a refusal, and writing the JSON, the report and the record of pledges.
- Which spellings name the same region or sponsor, and that an earlier appeal keeps its comparison
  and its matches. The proofs take Unicode's rules for case and accents from the library.
- That what's planned is carried out, so that every payment is checked until it settles, every
  cleared gift's thank-you is sent, and the studio gets the totals in order.
- That an early thank-you is planned just when its time is up, and never without `--thank-within`,
  that it's written as its first try starts, and that it says the same at every try and after a
  restart. That's also tried by killing the real program in a rush of 10,000 gifts, of which 100
  stay pending.
- That different donations have different keys, and that an earlier appeal keeps its keys.
- How a service's time is shared, how long a lone call waits, and which calls pass the doubtful.
- Which answers count as refusals, that the run does end then, and that its exit code says so.
- That messages keep to the pace, also across a restart, and that the HTTP client doesn't send a
  message again by itself when the service hangs up.
- That with `--strict-pace` only one message is under way, and the rest after it is a whole pace.
- The other limits: `--max-calls` for each service, a total at most once a second, the delays
  between tries, which calls a Retry-After pauses and for how long, and how many errors are logged.
- That the work for each gift grows only in proportion to the number of sponsors and pledges.
- That the journal gets the right entries, and a restart stands by all that was announced, so that
  each pledge keeps its place or its refusal. This is tried with simulated kills, power cuts and
  failing disks and networks, against a simple model on generated appeals, and by killing the real
  program in a rush of 10,000 gifts and 300 pledges.

That a payment is settled only once is checked at run time. Dropping a message that's sent again is
left to the message service.

## Speed and memory
The appeal is kept in memory. Against a local service that answered at once, a million gifts with 20
sponsors took under half a minute to confirm, and 2.1 GB while nearly all of their thank-yous were
waiting with 20 matches each. With one sponsor they took 24 s, and 27 s with 500 pledges of money
among them. A sponsor who joins costs about as much from then on as one in the file, so with 300 of
those they took 41 s and 1.8 GB. With 20 sponsors and `--thank-within 1s`, a million gifts that were
all held up by one payment took 14 s, and 0.7 GB while their thank-yous waited for their words.

## Working on the code
src/appeals.stet holds the rules of matching, and src/journal.stet saves what has happened.
src/worker.stet has a diagram of the tasks that run an appeal, whose code is in src/worker/. The
tests in src/end_to_end/ run the whole program on a simulated machine, and the scripts in test/ run
the built one. `stet prove --thorough` checks the proofs, and `stet test --thorough --scripts` runs
all the tests. NOTES.md lists the rules that must always hold, and the smaller ones that this page
leaves out.
