// Works out all the figures of each period, everywhere and in every region.
import parallel
import ./event { Event }
import ./figures { Peak }
import ./period { Period }
import ./reach { Least, Plan, Reached }
import ./series { Series }
import ./sessions { Gap }
import ./shards { Shards }
import ./sweep
import ./turns { Threads }

pub type Average = Decimal(2)

pub data Rating { reach: Int, throughout: Int, average: Average, peak: Peak, watched: Size }

// These are one period's.
pub data Ratings { everywhere: Rating, by_region: List<Rating> }

pub fn measure(
  event: Event,
  parts: [Shards],
  gap: Gap,
  threads: Threads,
  periods: [Period],
  least: Least,
) -> List<Ratings> {
  audience = sweep.measure(event, parts, gap, threads, Plan.new(periods, least, event.seconds))
  everywhere = Series.new(audience.everywhere)
  by_region = audience.by_region.map(viewers => Series.new(viewers))
  parallel.filled_by(periods.size, number => {
    rate(periods[number], audience.by_period[number], everywhere, by_region)
  })
}

fn rate(period: Period, reached: [Reached], everywhere: Series, by_region: [Series]) -> Ratings {
  all = Reached {
    reach: reached.sum(each => each.reach),
    throughout: reached.sum(each => each.throughout),
  }

  Ratings {
    everywhere: Rating.of(period, all, everywhere),
    by_region: List.filled_by(
      reached.size,
      region => Rating.of(period, reached[region], by_region[region]),
    ),
  }
}

fn Rating.of(period: Period, reached: Reached, audience: Series) -> Rating {
  series.Summary { peak, watched } = audience.during(period)
  average = Average.units(100 * watched).div(period.length, :half_up)
  Rating { reach: reached.reach, throughout: reached.throughout, average, peak, watched }
}
