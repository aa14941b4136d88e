// How a plan did in one run: its score, and the bytes that each link delivered.
import leb128
import ./simulation { Plan }
import ./threshold

// The search keeps one for every plan that it tries, so the bytes are packed in LEB128, which takes
// about a third of the room.
pub type Outcome { pub readonly plan: Plan, pub readonly score: Int, packed: List<u8> }

pub fn Outcome.new(plan: Plan, score: Int, delivered: [Int]) -> Outcome {
  claim result.plan == plan and result.score == score

  var packed = List<u8>()
  for bytes in delivered { leb128.put(edit packed, u64(bytes)) }
  packed.shrink_to_fit()
  Outcome { plan, score, packed }
}

// Returns the bytes that each link delivered. This unpacks them all, so call it once.
pub fn Outcome.delivered(self) -> List<Int> {
  var at = 0
  @plan.map(_ => Int(leb128.read(@packed, edit at) else panic("each link has a count")))
}

// One of the plans that the report compares. The best of many scores is partly luck, so
// `fresh_score` is from a seed that played no part in the choice.
pub data Finalist { outcome: Outcome, fresh_score: Int }

test "packing loses nothing" (delivered: List<Size>) {
  expected: List<Int> = delivered.map(bytes => Int(bytes))
  expect Outcome(delivered.map(_ => threshold.reserve_never), 0, expected).delivered() == expected
}
