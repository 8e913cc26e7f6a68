fn status_after(take reply: web.SendResult) -> Payment {
  service = Service { api: web.Client { site: web.site("https://payments.example") } }
  with Http = web.FakeHttp { replies: [reply] } { service.status("g1") }
}

test "the service's word is a payment's status" {
  payment = each(Payment.all)
  expect status_after(web.reply(200, "\{\"status\":\"{payment.name}\",\"fee\":3}")) == payment
}

test "an error is never taken for a failed payment" {
  expect status_after(web.reply(each(402, 404, 500), `{"status":"failed"}`)) fails Trouble { .. }
  expect status_after(web.reply(200, each(`{"status":"held"}`, "\{}", "<html>"))) fails Trouble {
    ..,
  }

  expect status_after(:timed_out) fails Trouble { .. }
}
