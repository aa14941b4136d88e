// Decides the reasons to think twice before following the advice. Two of them compare it with the
// scenario's own thresholds, exactly as they're given. The runs here are only for that, and aren't
// among the plans tried.
import parallel
import ./bench { Bench }
import ./outcome { Finalist }
import ./score { bits_per_second }
import ./simulation { Plan }
import ./stations { Tally }

// Fewer packets than this are too few to judge a link by.
const least_packets = 10

// The packets that a link delivers with the scenario's own thresholds, and with the advice.
pub data Starved { link: Size, own: Int, advised: Int }

pub data Warnings {
  may_be_luck: Bool,       // Whether a simpler plan comes out ahead with a fresh seed.
  higher_own_score: Int?,  // That of the scenario's own thresholds, if it's printed as higher.
  starved: List<Starved>,
}

pub fn Warnings.new(bench: Bench, advice: Finalist, simpler: [Finalist]) -> Warnings {
  proved require bench.gives_score(advice.outcome)
  claim result.tell_harm_of(bench, advice.outcome.plan)

  // An outcome doesn't count packets, so the advice is run again.
  own = bench.scenario.links.map(link => link.threshold)
  (before, after) =
    parallel.both_complete(() => bench.run(own), () => bench.run(advice.outcome.plan))
  own_score = bench.judge(own, before).score
  is_own_higher = bits_per_second(own_score) > bits_per_second(advice.outcome.score)
  Warnings {
    may_be_luck: simpler.any(rival => rival.fresh_score > advice.fresh_score),
    higher_own_score: if is_own_higher { own_score } else { none },
    starved: find_starved(before, after),
  }
}

fn find_starved(before: [Tally], after: [Tally]) -> List<Starved> {
  claim are_the_starved(result, before, after)

  all = List.filled_by(before.size, link => {
    Starved { link, own: before[link].packets_delivered, advised: after[link].packets_delivered }
  })

  all.filter(each => each.own >= least_packets and 10 * each.advised < each.own)
}

// Whether these are just the warnings that running the scenario's own thresholds and the advice
// would call for, apart from the one about luck.
pub spec fn Warnings.tell_harm_of(self, bench: Bench, advice: Plan) -> Bool {
  own = bench.scenario.links.map(link => link.threshold)
  (own_score, advised_score) = (bench.try_out(own).score, bench.try_out(advice).score)
  is_own_higher = bits_per_second(own_score) > bits_per_second(advised_score)
  are_the_starved(@starved, bench.run(own), bench.run(advice))
    and @higher_own_score == if is_own_higher { some(own_score) } else { none }
}

// A link is listed just when it delivered at least 10 packets, and now fewer than a tenth as many.
spec fn are_the_starved(listed: [Starved], before: [Tally], after: [Tally]) -> Bool {
  every link, tally in before {
    own = tally.packets_delivered
    after.get(link)?.packets_delivered is some(advised)
      and listed.has(Starved { link, own, advised }) == (own >= 10 and advised * 10 < own)
  }
}

test "a link is starved from ten packets up, by less than a tenth of them" {
  counts = [(9, 0), (10, 0), (10, 1), (11, 1), (20, 2), (21, 2), (0, 50)]
  before = counts.map(((own, _)) => Tally { packets_delivered: own })
  after = counts.map(((_, advised)) => Tally { packets_delivered: advised })
  expect find_starved(before, after).map(each => each.link) == [1, 3, 5]
}
