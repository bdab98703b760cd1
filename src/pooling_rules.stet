// How the members are divided among folders only decides their names and their order. This shows
// that neither changes a count of the members, or the summary.
import ./level { Level }
import ./odds { Member, is_completed, printed_above }
import ./report

// All that a member's run showed.
pub spec fn unnamed(member: Member) -> Member { Member { ..member, name: "" } }

pub spec fn are_same_runs(a: [Member], b: [Member]) -> Bool {
  opaque
  is_permutation(a.map(member => unnamed(member)), b.map(member => unnamed(member)))
}

pub proof fn same_runs_count_alike(a: [Member], b: [Member], counts: fn(Member) -> Bool) {
  require are_same_runs(a, b)
  require every member in a + b { counts(unnamed(member)) == counts(member) }
  claim a.size == b.size and a.count(counts) == b.count(counts)

  spec runs_a = a.map(member => unnamed(member))
  spec runs_b = b.map(member => unnamed(member))
  prove is_permutation(runs_a, runs_b) by { unfold are_same_runs(a, b) }
  permutation_filter(runs_a, runs_b, counts)
  prove runs_a.count(counts) == a.count(counts)
  prove runs_b.count(counts) == b.count(counts)
}

pub proof fn folders_never_change_the_summary(a: [Member], b: [Member], crest: Level) {
  require are_same_runs(a, b)
  claim report.summary_text(a, crest) == report.summary_text(b, crest)

  same_runs_count_alike(a, b, member => is_completed(member))
  same_runs_count_alike(a, b, member => is_completed(member) and printed_above(member, crest))
  same_runs_count_alike(a, b, member => not is_completed(member) and printed_above(member, crest))
  same_runs_count_alike(a, b, member => odds.is_warned(member))
}
