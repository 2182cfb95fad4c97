import ./helpers { day }
import ./random_ranch { random_ranch }
import ./river

test "the picture shows the same owners and unresolved shares as the summary" (seed: u64) {
  entered = random_ranch(seed)
  steps = history.replay(entered)
  columns = river.columns(entered, steps)
  for year in 0..11 {
    shares = history.shares_on(entered, steps, day(year))
    bands = columns[river.showing(columns, day(year)).1].bands
    expect bands.all(band => band.share == shares.of(band.person))
    expect bands.filter(band => not band.is_unresolved).map(band => band.person)
      == owners(entered.family, shares, day(year))
    expect bands.filter(band => band.is_unresolved).map(band => band.person)
      == unresolved(entered.family, shares, day(year))
  }
}
