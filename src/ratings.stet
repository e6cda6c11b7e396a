// Works out all the figures of each period, everywhere and in every region.
import parallel
import ./event { Event }
import ./figures { Peak }
import ./heartbeat { Word, max_regions, region_of }
import ./period { Interval, Period, includes, length_of }
import ./reach { Least, Plan, Reached }
import ./rules { all_of_it, total }
import ./series { Series, is_peak, watched_at, watched_until }
import ./sessions { Gap }
import ./shards { Shards, heartbeats_in }
import ./sweep
import ./tally { Audience }
import ./turns { Threads }

part proofs/ratings

pub type Average = Decimal(2)

pub data Rating { reach: Int, throughout: Int, average: Average, peak: Peak, watched: Size }

// These are one period's.
pub data Ratings { everywhere: Rating, by_region: List<Rating> }

pub fn measure(
  event: Event,
  parts: [Shards],
  gap: Gap,
  threads: Threads,
  periods: [Period],
  least: Least,
) -> List<Ratings> {
  spec log = heartbeats_in(parts)

  // Every figure is what src/rules.stet says for that period alone.
  claim result.size == periods.size
  claim every number, rated in result {
    rated.is_exact(event, log, gap, periods[number].intervals, least) and rated.add_up()
  }

  plan = Plan.new(periods, least, event.seconds)
  audience = sweep.measure(event, parts, gap, threads, plan)
  everywhere = Series.new(audience.everywhere)
  by_region = audience.by_region.map(viewers => Series.new(viewers))
  all = parallel.filled_by(periods.size, number => {
    rate(periods[number], audience.by_period[number], everywhere, by_region)
  })

  proof shards.all_are_allowed(parts, event)
  prove every number, rated in all {
    rated.is_exact(event, log, gap, periods[number].intervals, least) and rated.add_up()
  } by {
    rows = periods[number].intervals
    rated_exactly(rated, event, log, gap, plan, number, rows, audience, everywhere, by_region)
  }

  all
}

fn rate(period: Period, reached: [Reached], everywhere: Series, by_region: [Series]) -> Ratings {
  claim result.come_from(period.intervals, reached, everywhere, by_region)

  all = Reached {
    reach: reached.sum(each => each.reach),
    throughout: reached.sum(each => each.throughout),
  }

  Ratings {
    everywhere: Rating.of(period, all, everywhere),
    by_region: List.filled_by(
      reached.size,
      region => Rating.of(period, reached[region], by_region[region]),
    ),
  }
}

fn Rating.of(period: Period, reached: Reached, audience: Series) -> Rating {
  claim result.comes_from(period.intervals, reached.reach, reached.throughout, audience.viewers)

  series.Summary { peak, watched } = audience.during(period)
  average = Average.units(100 * watched).div(period.length, :half_up)
  Rating { reach: reached.reach, throughout: reached.throughout, average, peak, watched }
}

// The terms that the claims use.

pub spec fn Ratings.is_exact(
  self,
  event: Event,
  log: [Word],
  gap: Int,
  rows: [Interval],
  least: Int,
) -> Bool {
  opaque
  @everywhere.reach == total(log, gap, :reach(rows, least))
    and @everywhere.throughout == total(log, gap, :reach(rows, all_of_it))
    and @everywhere.sums_up(rows, event.seconds, second => total(log, gap, :audience(second)))
    and @by_region.size == event.regions.size
    and every region, rating in @by_region {
      rating.reach == total(log, gap, :reach_in(region, rows, least))
        and rating.throughout == total(log, gap, :reach_in(region, rows, all_of_it))
        and rating.sums_up(
          rows,
          event.seconds,
          second => total(log, gap, :audience_in(region, second)),
        )
    }
}

// The peak, the time watched and the average are those of this audience, in just these rows.
pub spec fn Rating.sums_up(self, rows: [Interval], seconds: Int, audience: fn(Int) -> Int) -> Bool {
  includes(rows, @peak.second)
    and @peak.viewers == audience(@peak.second)
    and (every second in 0..seconds {
      if includes(rows, second) { series.tops(@peak, second, audience(second)) }
    })
    and @watched == range_list(0, seconds)
      .sum(second => if includes(rows, second) { audience(second) } else { 0 })
    and is_average(@average, @watched, length_of(rows))
}

// It's the nearest hundredth, and the higher of two that are as near.
pub spec fn is_average(average: Average, watched: Int, length: Int) -> Bool {
  opaque
  (2 * average.units - 1) * length <= 200 * watched < (2 * average.units + 1) * length
}

pub spec fn Ratings.add_up(self) -> Bool {
  opaque
  @everywhere.reach == @by_region.sum(rating => rating.reach)
    and @everywhere.throughout == @by_region.sum(rating => rating.throughout)
    and @everywhere.watched == @by_region.sum(rating => rating.watched)
}
