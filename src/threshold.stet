// A link's reservation threshold, which says which of its packets are worth an RTS and a CTS.
import ./phy { Payload, max_payload }

type Bytes = u16 where 0 <= it <= max_payload

// The air is reserved for payloads that are longer than `bytes`.
pub data Threshold { bytes: Bytes }

pub const reserve_always = Threshold { bytes: 0 }
pub const reserve_never = Threshold { bytes: max_payload }

pub fn Threshold.reserves(self, payload: Payload) -> Bool {
  claim if self == reserve_always { result }
  claim if self == reserve_never { not result }

  payload > @bytes
}

pub fn Threshold.raised_to(self, lowest: Threshold) -> Threshold {
  if @bytes < lowest.bytes { lowest } else { self }
}

pub Threshold is Shown {
  fn text(self) -> Text {
    if self == reserve_always { return "always" }
    if self == reserve_never { "never" } else { "{@bytes}" }
  }
}

pub Threshold is FromText {
  misfit = "must be always, never, or 0 to 2304 bytes"

  fn read(text: Str) -> Threshold? { parse(text) }
}

pub fn parse(text: Str) -> Threshold? {
  match text {
    "always" => reserve_always
    "never" => reserve_never
    else => parse_number(text)
  }
}

pub fn parse_number(text: Str) -> Threshold? {
  Threshold { bytes: try Bytes.of(try text.to_int()) }
}

test "a threshold reads back as it's printed" (threshold: Threshold) {
  expect parse("{threshold}") == threshold
}

expect parse("500")?.reserves(501) == true
expect parse("500")?.reserves(500) == false
expect parse("2305") is none
expect parse("-1") is none
