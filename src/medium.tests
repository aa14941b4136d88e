import ./samples

test "a limit is the least sum that ruins the frame" (seed: u16) {
  scenario = samples.unusual(seed)
  channel = Channel(scenario)
  medium = Medium(channel, scenario.links)
  for index, link in scenario.links {
    for kind in Kind.all {
      (from, to, rate) = frame.direction(link, kind)
      hop = medium.routes[index].hop(kind)
      expect channel.radios[hop.from] == from and channel.radios[hop.to] == to and hop.rate == rate
      signal = channel.signal(from, to)
      if not channel.receiver.hears(signal) {
        expect hop.limit == unheard
      } else if signal > channel.cap(hop.to) {
        expect hop.limit == no_limit
          and [hop.from, hop.to].all(seat => not medium.beams[seat].loud.is_empty())
      } else {
        ruinous = hop.limit - signal
        expect not channel.receiver.decodes(signal, ruinous, rate)
        expect ruinous == 0 or channel.receiver.decodes(signal, ruinous - 1, rate)
      }
    }
  }
}
