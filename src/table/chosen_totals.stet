// The totals that an answer reads: those of one choice of a table's segments.

part of cohorts

type ChosenTotals<K: Key + Copy + Owned> {
  activity: read Table<K>,
  choice: read Choice,
  // The chosen segments' totals added into one. Without it, each figure is looked up in each.
  merged: Totals?,
}
  claim if @merged is some(merged) {
    every figure: Figure {
      merged.spec_look_up(figure) == @activity.spec_histories()
        .count(known => @choice.has(known.segment) and known.counts_in(figure))
    }
  }

// Returns totals that cost nothing to prepare, for an answer that reads only a few figures.
fn Table.totals_for(self, choice: Choice) -> ChosenTotals<K> {
  ChosenTotals { activity: self, choice, merged: none }
}

// Returns totals for reading every cohort at this many ages. The chosen segments are added up first
// if that's quicker.
fn Table.totals_for_ages(self, choice: Choice, age_count: F64) -> ChosenTotals<K> {
  cohort_count = F64(@totals.whole_totals().cohort_sizes.nonzero.size)
  merged = @totals.merged(choice, cohort_count * age_count, proof_only(@histories.values()))
  ChosenTotals { activity: self, choice, merged }
}

// It's inline so that a single answer doesn't pay for building a ChosenTotals.
inline fn ChosenTotals.look_up(self, figure: Figure) -> Int {
  claim result == @activity.histories.values()
    .count(known => @choice.has(known.segment) and known.counts_in(figure))

  if @merged is some(merged) { return merged.look_up(figure) }
  @activity.totals.total(figure, @choice, proof_only(@activity.histories.values()))
}
