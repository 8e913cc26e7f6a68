// Tables for the sponsors: every gift and its matches, and when each pledge took effect.
import csv
import ./appeals { Accepted, Gift }
import ./journal { History }
import ./thanks { Delivery }

const piece_bytes = 64 * 1024

// Writes a row for each gift, in the order of arrival, with a column of cents for each sponsor.
pub fn write_gifts<E>(history: History, add: fn([u8]) fails E) {
  funds = history.appeal.funds
  var writer = csv.Writer.for_people(',', line_ending: :lf)
  writer.write_row(
    ["gift", "cents", "payment", "match", "thanks"] + funds.map(fund => fund.terms.sponsor.name)
  )

  for at, gift in history.appeal.gifts {
    writer.write_cell(gift.donation.id)
    writer.write_cell("{gift.donation.cents}")
    writer.write_cell(gift.payment.name)
    writer.write_cell(
      if gift.is_final or gift.payment is :failed { "final" } else { "provisional" }
    )
    writer.write_cell(thanks_status(gift, history.deliveries.get(at)))
    for fund in funds { writer.write_cell("{fund.pool.share(at)}") }
    writer.end_row()
    if writer.pending_bytes() >= piece_bytes { add(writer.take_text()) }
  }

  add(writer.take_text())
}

fn thanks_status(gift: Gift, delivery: Delivery?) -> Str {
  if delivery is some(done) { return done.name }
  if gift.payment is :failed { "none" } else { "waiting" }
}

// Writes a row for each pledge that was accepted, in the order of arrival.
pub fn write_pledges<E>(history: History, add: fn([u8]) fails E) {
  var writer = csv.Writer.for_people(',', line_ending: :lf)
  writer.write_row(["pledge", "sponsor", "gifts_before", "add_cents", "cap_cents"])
  for _, accepted in history.appeal.accepted {
    Accepted { pledge, gifts_before, cap_cents } = accepted
    writer.write_cell(pledge.id)
    writer.write_cell(pledge.sponsor)
    writer.write_cell("{gifts_before}")
    writer.write_cell("{pledge.add_cents else 0}")
    writer.write_cell("{cap_cents}")
    writer.end_row()
  }

  add(writer.take_text())
}
