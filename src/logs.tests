// The whole log of a run, for tests that look at its frames.
import ./simulation { Logged, Simulation }

pub fn all_frames(take running: Simulation) -> List<Logged> {
  var log = List<Logged>()
  loop {
    entries = running.next_frames()
    if entries.is_empty() { return log }
    log.append(entries)
  }
}
