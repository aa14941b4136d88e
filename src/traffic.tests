fn links_of(text: Str) -> List<Link> {
  scenario.parse("radio a 0 0\nradio b 1 0\nradio c 2 0\n{text}").links
}

test "a radio's links take turns, and one with nothing ready is passed over" {
  links = links_of("link a b sizes 10\nlink a c sizes 20\nlink b a load 0.000001\nlink b c")
  var all = Traffic(links, [2, 0, 1], 1)
  for _ in 0..3 {
    expect all.next(2, 0) == :send(Packet { link: 0, payload: 10 })
    expect all.next(2, 0) == :send(Packet { link: 1, payload: 20 })
    expect all.next(0, 0) == :send(Packet { link: 3, payload: 1500 })
    expect all.next(1, 0) == :nothing
  }
}

test "a link offers its load, in its mix of sizes" {
  links = links_of("link a b load 4 sizes 100,100,100,1300")
  var all = Traffic(links, [0, 1, 2], 1)
  var now = 0, sizes = List<Int>()
  while now < 20_000_000 {
    match all.next(0, now) {
      :send(packet) => sizes.push(packet.payload)
      :wait_until(time) => now = time
      :nothing => panic("there's a link")
    }
  }

  // 25,000 packets are expected, with 10 MB in them.
  expect 9_700_000 < sizes.sum() < 10_300_000
  expect 6_000 < sizes.count(size => size == 1300) < 6_500
}
