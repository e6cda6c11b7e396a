part of ratings

spec fn Rating.comes_from(
  self,
  rows: [Interval],
  reach: Int,
  throughout: Int,
  viewers: [Int],
) -> Bool {
  @reach == reach
    and @throughout == throughout
    and is_peak(@peak, viewers, rows, viewers.size)
    and @watched == watched_until(viewers, rows, viewers.size)
    and is_average(@average, @watched, length_of(rows))
}

spec fn Ratings.come_from(
  self,
  rows: [Interval],
  reached: [Reached],
  everywhere: Series,
  by_region: [Series],
) -> Bool {
  opaque
  (reach, throughout) = (reached.sum(each => each.reach), reached.sum(each => each.throughout))
  @everywhere.comes_from(rows, reach, throughout, everywhere.viewers)
    and @by_region.size == reached.size <= by_region.size
    and every region, rating in @by_region {
      rating.comes_from(
        rows,
        reached[region].reach,
        reached[region].throughout,
        by_region[region].viewers,
      )
    }
}

proof fn rated_exactly(
  rated: Ratings,
  event: Event,
  log: [Word],
  gap: Int,
  plan: Plan,
  number: Int,
  rows: [Interval],
  audience: Audience,
  everywhere: Series,
  by_region: [Series],
) {
  spec regions = event.regions.size

  require 0 <= number < plan.periods.size, every word in log { region_of(word) < regions }
  require audience.has_size(regions, event.seconds), audience.is_exact(log, gap)
  require audience.regions_add_up(), plan.is_answered(audience.by_period, regions, log, gap)
  require everywhere.viewers == audience.everywhere, by_region.size == regions
  require every region, each in by_region { each.viewers == audience.by_region[region] }
  require number < audience.by_period.size, rows == plan.periods[number].intervals

  spec reached = audience.by_period[number]

  require rated.come_from(rows, reached, everywhere, by_region)

  claim rated.is_exact(event, log, gap, rows, plan.least), rated.add_up()

  whole_reach(reached, each => each.reach, log, gap, rows, plan.least)
  whole_reach(reached, each => each.throughout, log, gap, rows, all_of_it)
  sums_up_list(
    rated.everywhere,
    rows,
    audience.everywhere,
    second => total(log, gap, :audience(second)),
  )
  prove every region, rating in rated.by_region {
    rating.sums_up(rows, event.seconds, second => total(log, gap, :audience_in(region, second)))
  } by {
    sums_up_list(
      rating,
      rows,
      audience.by_region[region],
      second => total(log, gap, :audience_in(region, second)),
    )
  }

  time_adds_up(audience, rows, event.seconds)
  same_sums(rated.by_region, reached, rating => rating.reach, each => each.reach)
  same_sums(rated.by_region, reached, rating => rating.throughout, each => each.throughout)
  same_sums(
    rated.by_region,
    audience.by_region,
    rating => rating.watched,
    row => watched_until(row, rows, event.seconds),
  )
}

proof fn same_sums<A: Exact, B: Exact>(a: [A], b: [B], of_a: fn(A) -> Int, of_b: fn(B) -> Int) {
  require a.size == b.size, every i in 0..a.size { of_a(a[i]) == of_b(b[i]) }
  claim a.sum(of_a) == b.sum(of_b)
}

proof fn whole_reach(
  reached: [Reached],
  figure: fn(Reached) -> Int,
  log: [Word],
  gap: Int,
  rows: [Interval],
  least: Int,
) {
  require 0 < reached.size <= max_regions, every word in log { region_of(word) < reached.size }
  require every region, each in reached {
    figure(each) == total(log, gap, :reach_in(region, rows, least))
  }

  claim reached.sum(figure) == total(log, gap, :reach(rows, least))

  rules.reach_adds_up(log, gap, reached.size, rows, least)
}

proof fn sums_up_list(rating: Rating, rows: [Interval], viewers: [Int], audience: fn(Int) -> Int) {
  require rating.comes_from(rows, rating.reach, rating.throughout, viewers)
  require every second, count in viewers { count == audience(second) }
  claim rating.sums_up(rows, viewers.size, audience)
}

proof fn time_adds_up(audience: Audience, rows: [Interval], seconds: Int) {
  require audience.regions_add_up(), audience.everywhere.size == seconds
  claim audience.by_region.sum(row => watched_until(row, rows, seconds))
    == watched_until(audience.everywhere, rows, seconds)

  sum_by_rows_or_columns(
    audience.by_region,
    range_list(0, seconds),
    (row, second) => watched_at(row, rows, second),
    row => watched_until(row, rows, seconds),
    second => watched_at(audience.everywhere, rows, second),
  )
}
