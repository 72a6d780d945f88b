// How portions are written in replies.
import json { Json }
import time
import ./days
import ./lines { Money }
import ./portions { Portion }
import ./shares { Share }

pub data SpanReply { first_day: time.Date, last_day: time.Date, share: Share }
pub data PortionReply { amount: Money, shares: List<SpanReply> }
pub PortionReply is Json

pub fn of_portion(portion: Portion?) -> PortionReply? {
  Portion { spans, amount } = try portion
  shares = spans.map(span => SpanReply {
    first_day: days.date_of(span.period.first),
    last_day: days.date_of(span.period.last),
    share: span.share,
  })

  PortionReply { amount, shares }
}
