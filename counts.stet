// Visits by source, and the ways to add them up.

pub type Count = Int where it >= 0

// The visits from each source. A source that has none is left out.
pub type Counts = Map<Text, Int>

pub fn add_counts(edit counts: Counts, more: Counts) {
  claim if are_positive(old counts) and are_positive(more) { are_positive(counts) }
  claim every source: Text {
    count_of(counts, source) == count_of(old counts, source) + count_of(more, source)
  }

  for source, visits in more { counts.get_or_insert(source, 0) += visits }
}

// Each source in `less` has to be in `counts`, and stays there even if it's left with no visits.
pub fn subtract_counts(edit counts: Counts, less: Counts) {
  claim every source: Text {
    count_of(counts, source) == count_of(old counts, source) - count_of(less, source)
  }

  for source, visits in less { counts[source] -= visits }
}

pub fn visits_where(counts: Counts, is_counted: fn(Text) -> Bool) -> Int {
  claim result == total_where(counts, is_counted)

  var total = 0
  for source, visits in counts {
    if is_counted(source) { total += visits }
  }

  total
}

pub fn visits_in(counts: Counts) -> Count {
  claim result == total_of(counts)

  visits_where(counts, _ => true)
}

pub fn visits_within(counts: Counts, sources: Set<Text>) -> Count {
  claim result == total_where(counts, source => sources.has(source))

  visits_where(counts, source => sources.has(source))
}

// Looks up just these names, which is quicker than `visits_where` if the sources are many.
pub fn visits_among(counts: Counts, names: Set<Text>, is_counted: fn(Text) -> Bool) -> Int {
  claim result == total_where(counts, source => names.has(source) and is_counted(source))

  var total = 0
  for name in names {
    invariant total == total_where(
      counts,
      source => names.has(source) and not _rest.has(source) and is_counted(source),
    )

    if is_counted(name) and counts.get(name) is some(visits) { total += visits }
  }

  total
}

// The claims are written in terms of these definitions, which are never compiled.

pub spec fn count_of(counts: Counts, source: Text) -> Int { counts.get(source) else 0 }

pub spec fn are_positive(counts: Counts) -> Bool {
  every source: Text {
    if counts.has(source) { count_of(counts, source) >= 1 }
  }
}

pub spec fn total_where(counts: Counts, is_counted: fn(Text) -> Bool) -> Int {
  counts.entry_list().sum(entry => if is_counted(entry.key) { entry.value } else { 0 })
}

pub spec fn total_of(counts: Counts) -> Int { total_where(counts, _ => true) }

pub spec fn total_within(counts: Counts, sources: [Text]) -> Int {
  total_where(counts, source => sources.has(source))
}
