// The payment service, which says whether a gift's payment has cleared.
import json { Json }
import web
import ./pools { Payment }
import ./trouble { Trouble }

pub type Service { api: web.Client }

pub fn from_env() -> Service {
  Service { api: web.from_env(url: "PAYMENTS_URL", bearer: "PAYMENTS_TOKEN") }
}

data Status is Json { status: Payment }

// Only the service's own word settles a payment. Anything else is trouble, even a 404, since the
// service may hear of a gift later than we do.
pub fn Service.status(self, gift_id: Str) -> Payment fails Trouble {
  response = trouble.require_success(@api.send("/payments/{gift_id}", web.Request {}))
  answer = response.parse_json<Status>() catch e { fail Trouble { reason: e.operator_message() } }
  answer.status
}
