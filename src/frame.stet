// The frames of an exchange, which is RTS, CTS, data and ACK, or just the last two.
import ./phy { Micros, Rate, reply_gap, reply_time }
import ./scenario { Link }

pub type Kind = rts | cts | data | ack

// `reserved_until` is when the exchange will be over. Whoever decodes the frame keeps quiet till
// then.
pub data Frame {
  kind: Kind,
  link: Size,
  from: Size,
  to: Size,
  rate: Rate,
  start: Micros,
  end: Micros,
  reserved_until: Micros,
}

// From the end of a frame to the end of the CTS or ACK that answers it.
pub const answer_time = reply_gap + reply_time

// Returns who sends this kind of frame on a link, to whom, and at what rate.
pub fn direction(link: Link, kind: Kind) -> (Size, Size, Rate) {
  match kind {
    :rts => (link.from, link.to, phy.control_rate)
    :data => (link.from, link.to, link.rate)
    :cts | :ack => (link.to, link.from, phy.control_rate)
  }
}

// What an exchange's frames have in common.
pub data Exchange { link: Size, sender: Size, receiver: Size, rate: Rate, data_time: Size }

pub fn Exchange.frame(self, kind: Kind, start: Micros) -> Frame {
  (length, rest) = match kind {
    :rts => (phy.request_time, answer_time + reply_gap + @data_time + answer_time)
    :cts => (reply_time, reply_gap + @data_time + answer_time)
    :data => (@data_time, answer_time)
    :ack => (reply_time, 0)
  }

  (from, to) = if kind is :rts | :data { (@sender, @receiver) } else { (@receiver, @sender) }
  rate = if kind is :data { @rate } else { phy.control_rate }
  end = start + length
  Frame { kind, link: @link, from, to, rate, start, end, reserved_until: end + rest }
}

// Every frame reserves the air to exactly the end of the ACK.
pub proof fn reservations_cover_the_exchange(exchange: Exchange, start: Micros) {
  claim {
    rts = exchange.frame(:rts, start)
    cts = exchange.frame(:cts, rts.end + reply_gap)
    payload = exchange.frame(:data, cts.end + reply_gap)
    ack = exchange.frame(:ack, payload.end + reply_gap)
    every frame in [rts, cts, payload, ack] { frame.reserved_until == ack.end }
  }
}
