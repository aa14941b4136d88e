import ./channel { Channel }

// A bench borrows its medium and channel, so it's lent to `use` and can't be returned.
pub fn with_bench<T: Owned>(site: Scenario, seed: Int, length: Micros, use: fn(Bench) -> T) -> T {
  channel = Channel(site)
  use(Bench { scenario: site, medium: Medium(channel, site.links), seed, length })
}
