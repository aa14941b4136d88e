// The frames of an exchange, which is RTS, CTS, data and ACK, or just the last two.
import ./phy { Micros, Rate, reply_gap, reply_time, request_time }
import ./scenario { Link }

pub type Kind = rts | cts | data | ack

// `reserved_until` is when the exchange will be over. Whoever decodes the frame keeps quiet till
// then.
pub data Frame {
  kind: Kind,
  link: Size,
  from: Size,
  to: Size,
  rate: Rate,
  start: Micros,
  end: Micros,
  reserved_until: Micros,
}

// From the end of a frame to the end of the CTS or ACK that answers it.
pub const answer_time = reply_gap + reply_time

// Returns who sends this kind of frame on a link, to whom, and at what rate.
pub fn direction(link: Link, kind: Kind) -> (Size, Size, Rate) {
  match kind {
    :rts => (link.from, link.to, phy.control_rate)
    :data => (link.from, link.to, link.rate)
    :cts | :ack => (link.to, link.from, phy.control_rate)
  }
}

// These two are tables and not matches, since the next frame's kind is hard to predict.
pub inline fn length(kind: Kind, data_time: u16) -> Micros {
  fixed: [u8; 4] = [u8(request_time), u8(reply_time), 0, u8(reply_time)]
  Int(fixed[Int(kind)]) + Int(kind is :data) * data_time
}

// How long the exchange goes on after this frame has ended.
pub inline fn reservation(kind: Kind, data_time: u16) -> Micros {
  fixed: [u8; 4] = [
    u8(2 * answer_time + reply_gap),
    u8(reply_gap + answer_time),
    u8(answer_time),
    0,
  ]
  Int(fixed[Int(kind)]) + Int(Int(kind) < Int(Kind.data)) * data_time
}

// `index` is the link's position in its scenario.
pub fn Frame.new(index: Size, link: Link, kind: Kind, data_time: u16, start: Micros) -> Frame {
  (from, to, rate) = direction(link, kind)
  end = start + length(kind, data_time)
  reserved_until = end + reservation(kind, data_time)
  Frame { kind, link: index, from, to, rate, start, end, reserved_until }
}

// Every frame reserves the air to exactly the end of the ACK.
pub proof fn reservations_cover_the_exchange(link: Link, data_time: u16, start: Micros) {
  claim {
    rts = Frame(0, link, :rts, data_time, start)
    cts = Frame(0, link, :cts, data_time, rts.end + reply_gap)
    payload = Frame(0, link, :data, data_time, cts.end + reply_gap)
    ack = Frame(0, link, :ack, data_time, payload.end + reply_gap)
    every frame in [rts, cts, payload, ack] { frame.reserved_until == ack.end }
  }
}
