// How strongly each radio's signal arrives at each other radio.
import ./phy { Power, Receiver }
import ./propagation { Survey }
import ./scenario { Scenario }
import ./shadows { Site }

const senders_per_task = 32

// Radios are handled in blocks, each of which fills one word of a bit mask.
pub const block_size = 64
pub type Block = [Power; block_size]

// A radio at which some sender's signal is strong enough to hear.
pub data Hearer { radio: Size, signal: Power }

pub type Channel {
  pub readonly receiver: Receiver,
  pub readonly rows: List<List<Block>>,      // For each sender, its signal at each radio.
  pub readonly hearers: List<List<Hearer>>,  // For each sender, the other radios that hear it.
}

pub fn Channel.new(scenario: Scenario) -> Channel {
  count = scenario.radios.size

  site = Site(scenario.radios.map(radio => radio.place), scenario.walls)

  var rows = List.filled(count, List<Block>.filled(count.ceil_div(block_size), [0; block_size]))
  rows.parallel_chunks(senders_per_task, (first, edit part) => {
    var survey = Survey(site), signals = List.filled(count, 0)
    for i, edit row in part {
      survey.measure(scenario, site, scenario.radios[first + i], edit signals)

      // A radio's own signal drowns anything else, which is why it can't receive while it sends.
      signals[first + i] = phy.one_milliwatt
      for at, signal in signals { row[at / block_size][at % block_size] = signal }
    }
  })

  receiver = Receiver {
    noise: phy.power_of(scenario.noise_dbm),
    hearing: phy.power_of(scenario.hearing_dbm),
  }

  hearers = List.filled_by(count, sender => hearers_of(sender, rows[sender], receiver))
  Channel { receiver, rows, hearers }
}

fn hearers_of(sender: Size, row: [Block], receiver: Receiver) -> List<Hearer> {
  var hearers = List<Hearer>()
  for index, block in row {
    for lane, signal in block {
      radio = index * block_size + lane
      if radio != sender and receiver.hears(signal) { hearers.push(Hearer { radio, signal }) }
    }
  }

  hearers
}

pub fn Channel.radio_count(self) -> Size { @rows.size }

pub fn Channel.block_count(self) -> Size { @rows.size.ceil_div(block_size) }

pub fn Channel.signal(self, from: Size, at: Size) -> Power {
  @rows[from][at / block_size][at % block_size]
}

pub fn Channel.hears(self, listener: Size, sender: Size) -> Bool {
  @receiver.hears(@signal(sender, listener))
}

// Visits the radios that the sender's signal reaches, itself included, with its strength at each.
pub inline fn Channel.each_signal(self, sender: Size, visit: fn(Size, Power)) {
  for index, block in @rows[sender] {
    for lane, signal in block {
      if signal > 0 { visit(index * block_size + lane, signal) }
    }
  }
}
