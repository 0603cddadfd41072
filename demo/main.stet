// Three sites each summarize their own made-up traffic, and a publisher merges what they send.
import random
import reach { Summary }

const shared_seed = 0x5eed_2027
const readers = 500_000

data Site { name: Text, page_views: Int, first_reader: Int }

const sites: List<Site> = [
  Site { name: "news", page_views: 900_000, first_reader: 0 },
  Site { name: "sport", page_views: 400_000, first_reader: 100_000 },
  Site { name: "recipes", page_views: 1_000, first_reader: 0 },
]

// This would run at the site, over its log.
fn summarize(site: Site) -> List<u8> {
  var summary = Summary(shared_seed), rng = random.new(site.page_views)
  for _ in 0..site.page_views {
    // The inner draw makes some readers much more regular than others.
    reader = site.first_reader + rng.below(1 + rng.below(readers))
    summary.add("reader-{reader}", site.name)
  }

  summary.to_bytes()
}

fn main() {
  var network = Summary(shared_seed)
  for site in sites { network.merge(Summary.from_bytes(summarize(site))) }

  spread = network.spread()
  Console.print("Visits: {network.visits.with_commas()}")
  Console.print("Readers: {spread.reach()}")
  Console.print("Came just once: {spread.exactly(1)}")
  for times in [3, 10, 20] {
    Console.print("Came {times} times or more: {spread.at_least(times)}")
  }

  for name in network.sources() {
    Console.print("Only on {name}: {network.exclusive_audience(name)}")
  }

  Console.print("Visits that a cap of 3 would remove: {spread.removed_by_cap(3)}")
}
