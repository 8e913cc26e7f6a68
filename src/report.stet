// A table of every gift and its matches, for billing the sponsors.
import csv
import ./appeals { Gift }
import ./journal { History }
import ./thanks { Delivery }

const piece_bytes = 64 * 1024

// Writes a row for each gift, in the order of arrival, with a column of cents for each sponsor.
pub fn write<E>(history: History, add: fn([u8]) fails E) {
  funds = history.appeal.funds
  var writer = csv.Writer.for_people(',', line_ending: :lf)
  writer.write_row(
    ["gift", "cents", "payment", "match", "thanks"] + funds.map(fund => fund.terms.sponsor.name)
  )

  for at, gift in history.appeal.gifts {
    writer.write_cell(gift.donation.id)
    writer.write_cell("{gift.donation.cents}")
    writer.write_cell(gift.payment.name)
    writer.write_cell(
      if gift.is_final or gift.payment is :failed { "final" } else { "provisional" }
    )
    writer.write_cell(thanks_status(gift, history.deliveries.get(at)))
    for fund in funds { writer.write_cell("{fund.pool.share(at)}") }
    writer.end_row()
    if writer.pending_bytes() >= piece_bytes { add(writer.take_text()) }
  }

  add(writer.take_text())
}

fn thanks_status(gift: Gift, delivery: Delivery?) -> Str {
  if delivery is some(done) { return done.name }
  if gift.payment is :failed { "none" } else { "waiting" }
}
