// What the advice costs, compared with the scenario's own thresholds exactly as they're given. The
// runs here are only for comparison, and aren't among the plans tried.
import parallel
import ./bench { Bench }
import ./score { bits_per_second }
import ./simulation { Plan }
import ./stations { Tally }

// Fewer packets than this are too few to judge a link by.
const least_packets = 10

// The packets that a link delivers with the scenario's own thresholds, and with the advice.
pub data Starved { link: Size, own: Int, advised: Int }

// The scores are in bits per second, as they're printed.
pub data Harm { own_score: Int, advised_score: Int, starved: List<Starved> }

pub fn Harm.new(bench: Bench, advice: Plan) -> Harm {
  claim result.is_done_by(bench, advice)

  own = bench.scenario.links.map(link => link.threshold)
  (before, after) = parallel.both_complete(() => bench.run(own), () => bench.run(advice))
  Harm {
    own_score: printed_score(bench, own, before),
    advised_score: printed_score(bench, advice, after),
    starved: find_starved(before, after),
  }
}

fn printed_score(bench: Bench, plan: Plan, tallies: [Tally]) -> Int {
  bits_per_second(bench.judge(plan, tallies).score)
}

fn find_starved(before: [Tally], after: [Tally]) -> List<Starved> {
  claim are_the_starved(result, before, after)

  all = List.filled_by(before.size, link => {
    Starved { link, own: before[link].packets_delivered, advised: after[link].packets_delivered }
  })

  all.filter(each => each.own >= least_packets and 10 * each.advised < each.own)
}

pub spec fn Harm.is_done_by(self, bench: Bench, advice: Plan) -> Bool {
  own = bench.scenario.links.map(link => link.threshold)
  (before, after) = (bench.run(own), bench.run(advice))
  @own_score == printed_score(bench, own, before)
    and @advised_score == printed_score(bench, advice, after)
    and are_the_starved(@starved, before, after)
}

// A link is listed just when it delivered at least 10 packets, and now fewer than a tenth as many.
spec fn are_the_starved(listed: [Starved], before: [Tally], after: [Tally]) -> Bool {
  every link, tally in before {
    own = tally.packets_delivered
    after.get(link)?.packets_delivered is some(advised)
      and listed.has(Starved { link, own, advised }) == (own >= 10 and advised * 10 < own)
  }
}

test "a link is starved from ten packets up, by less than a tenth of them" {
  counts = [(9, 0), (10, 0), (10, 1), (11, 1), (20, 2), (21, 2), (0, 50)]
  before = counts.map(((own, _)) => Tally { packets_delivered: own })
  after = counts.map(((_, advised)) => Tally { packets_delivered: advised })
  expect find_starved(before, after).map(each => each.link) == [1, 3, 5]
}
