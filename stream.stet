// A stream of visits, and the truth about it, which the claims measure a summary against.
import ./sample { Hash, Sample, Visits, count_in, hash_space }

pub data Event { hash: Hash, source: Text, visits: Visits }

pub spec fn was_seen(stream: [Event], hash: u64) -> Bool { stream.any(event => event.hash == hash) }

pub spec fn true_count(stream: [Event], hash: u64, source: Text) -> Int {
  stream.sum(event => if event.hash == hash and event.source == source { event.visits } else { 0 })
}

pub spec fn visits_by_key(stream: [Event], hash: u64) -> Int {
  stream.sum(event => if event.hash == hash { event.visits } else { 0 })
}

pub spec fn visits_to_source(stream: [Event], source: Text) -> Int {
  stream.sum(event => if event.source == source { event.visits } else { 0 })
}

// Every key below the cutoff is retained, with exact counts, and the cutoff is the first left out.
pub spec fn is_sample_of(sample: Sample, stream: [Event]) -> Bool {
  (sample.cutoff == hash_space or was_seen(stream, sample.cutoff))
    and (every hash: u64 {
      sample.keys.has(hash) == (hash < sample.cutoff and was_seen(stream, hash))
    })
    and every hash: u64 {
      every source: Text {
        if hash < sample.cutoff {
          count_in(sample.keys, hash, source) == true_count(stream, hash, source)
        }
      }
    }
}

// A retained key's counts are exact.
pub proof fn adding_is_exact(before: Sample, stream: [Event], event: Event, after: Sample) {
  require is_sample_of(before, stream)
  require after.is_after_add(before, event.hash, event.source, event.visits)

  claim is_sample_of(after, stream + [event])
}
