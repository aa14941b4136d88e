// The physical layer, after 802.11a: how long a frame takes, and when it can be decoded.

// A moment since the simulation began, or a length of time, in microseconds.
pub type Micros = Int

pub const slot = 9
pub const reply_gap = 16     // SIFS: the pause between the frames of one exchange.
pub const idle_gap = 34      // DIFS: how long the air has to be clear before a counter runs.
pub const sensing_delay = 4  // How long a radio takes to notice that the air is busy.

// Power is a whole number of units of -130 dBm, so that adding a signal to a sum and taking it out
// again leaves no rounding error behind.
pub const one_milliwatt = 10_000_000_000_000
pub type Power = Int where 0 <= it <= one_milliwatt

pub const max_payload = 2304
pub type Payload = Int where 1 <= it <= max_payload

// `margin` is how many times stronger than everything else a signal has to be, in thousandths.
pub table Rate | megabits: Int | margin: Int {
  mbit6        | 6             | 3_982    // 6 dB
  mbit9        | 9             | 6_310    // 8 dB
  mbit12       | 12            | 7_944    // 9 dB
  mbit18       | 18            | 12_590   // 11 dB
  mbit24       | 24            | 31_623   // 15 dB
  mbit36       | 36            | 63_096   // 18 dB
  mbit48       | 48            | 158_490  // 22 dB
  mbit54       | 54            | 251_189  // 24 dB
}

// Everything but data is sent at the slowest rate, so that as many bystanders as possible decode
// it.
pub const control_rate = Rate.mbit6

pub const request_time = airtime(20, control_rate)
pub const reply_time = airtime(14, control_rate)  // A CTS and an ACK have the same size.

// A preamble of 20 us, and then symbols of 4 us that hold the bytes and 22 bits of framing.
fn airtime(bytes: Int, rate: Rate) -> Micros {
  20 + 4 * (22 + 8 * bytes).ceil_div(4 * rate.megabits)
}

// A data frame has 28 bytes of header and checksum around its payload.
pub fn data_time(payload: Payload, rate: Rate) -> Micros { airtime(payload + 28, rate) }

pub fn power_of(dbm: F64) -> Power {
  units = (F64(10).pow(dbm / 10.0) * F64(one_milliwatt)).round()
  units.to_int(0, one_milliwatt) else panic("no signal arrives at more than 0 dBm")
}

// What all the radios' receivers have in common. `hearing` is the weakest signal that one can
// decode, and also the summed power at which it takes the air to be busy.
pub data Receiver { noise: Power, hearing: Power }

pub fn Receiver.hears(self, power: Int) -> Bool { power >= @hearing }

// `interference` is the most that all other signals added up to at any moment of the frame.
pub fn Receiver.decodes(self, signal: Power, interference: Size, rate: Rate) -> Bool {
  claim result == (signal >= @hearing and signal * 1000 >= (@noise + interference) * rate.margin)

  // At any rate, a frame is lost if the rest together is even a third as strong.
  claim if result { signal >= 3 * (@noise + interference) }

  @hears(signal) and i128(signal) * 1000 >= i128(@noise + interference) * i128(rate.margin)
}

// Returns the most interference that a signal survives, or -1 if it's lost even in silence.
pub fn Receiver.tolerance(self, signal: Power, rate: Rate) -> Int {
  claim every interference: Size {
    @decodes(signal, interference, rate) == (interference <= result)
  }

  if @hears(signal) { max(signal * 1000 / rate.margin - @noise, -1) } else { -1 }
}

// Two frames that overlap at a radio can't both survive there, so it only has to follow one.
pub proof fn one_frame_at_a_time(receiver: Receiver, a: Power, b: Power, rates: (Rate, Rate)) {
  require receiver.noise > 0
  claim not (receiver.decodes(a, b, rates.0) and receiver.decodes(b, a, rates.1))
}
