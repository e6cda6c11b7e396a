part of tally

spec fn watchers(stretches: [Span], region: Int, second: Int) -> Int {
  stretches.count(span => span.region == region and span.first <= second <= span.last)
}

proof fn starts_empty(changes: [Int], regions: Int, row_size: Int, gap: Int) {
  require every change in changes { change == 0 }
  claim total([], gap, :viewers) == 0, total([], gap, :sessions) == 0
  claim every region in 0..regions {
    every second in 0..row_size {
      summed(changes, row_size, region, second) == 0
        and total([], gap, :audience_in(region, second)) == 0
    }
  } by {
    rules.total_of_nothing([], gap, :audience_in(region, second))
  }
}

proof fn stays_in_its_row(before: [Int], after: [Int], regions: Int, row_size: Int, stretch: Span) {
  require before.size == after.size == regions * row_size, stretch.last < row_size
  require every at in 0..after.size {
    after[..at + 1].sum()
      == before[..at + 1].sum()
        + Int(stretch.first <= at - stretch.region * row_size <= stretch.last)
  }

  claim every region in 0..regions {
    every second in 0..row_size {
      summed(after, row_size, region, second)
        == summed(before, row_size, region, second)
          + Int(stretch.region == region and stretch.first <= second <= stretch.last)
    }
  }
}

proof fn one_more_viewer(
  counted: [Word],
  own: [Word],
  gap: Int,
  stretches: [Span],
  regions: Int,
  seconds: Int,
) {
  require is_one_viewer(own), have_no_viewer_in_common(counted, own)
  require are_apart(stretches), account_for(stretches, own, gap)
  claim total(counted + own, gap, :viewers) == total(counted, gap, :viewers) + 1
  claim total(counted + own, gap, :sessions)
    == total(counted, gap, :sessions) + session_count(own, gap)
  claim every region in 0..regions {
    every second in 0..seconds {
      total(counted + own, gap, :audience_in(region, second))
        == total(counted, gap, :audience_in(region, second)) + watchers(stretches, region, second)
    }
  } by {
    rules.totals_add_up(counted, own, gap, :audience_in(region, second))
    counts_once(stretches, own, gap, region, second)
  }

  rules.total_of_one_viewer(own, gap, :viewers)
  rules.total_of_one_viewer(own, gap, :sessions)
}

proof fn counts_once(stretches: [Span], own: [Word], gap: Int, region: Int, second: Int) {
  require are_apart(stretches), account_for(stretches, own, gap)
  claim watchers(stretches, region, second) == rules.share(own, gap, :audience_in(region, second))

  sessions.region_is_right(stretches, own, gap, region, second)
}

proof fn all_totals_add_up(a: [Word], b: [Word], gap: Int, regions: Int, seconds: Int) {
  require have_no_viewer_in_common(a, b)
  claim total(a + b, gap, :viewers) == total(a, gap, :viewers) + total(b, gap, :viewers)
  claim total(a + b, gap, :sessions) == total(a, gap, :sessions) + total(b, gap, :sessions)
  claim every region in 0..regions {
    every second in 0..seconds {
      total(a + b, gap, :audience_in(region, second))
        == total(a, gap, :audience_in(region, second)) + total(b, gap, :audience_in(region, second))
    }
  } by {
    rules.totals_add_up(a, b, gap, :audience_in(region, second))
  }
}

proof fn sums_add(a: [Int], b: [Int], both: [Int], regions: Int, row_size: Int) {
  require a.size == b.size == both.size, every i in 0..both.size { both[i] == a[i] + b[i] }
  claim every region in 0..regions {
    every second in 0..row_size {
      summed(both, row_size, region, second)
        == summed(a, row_size, region, second) + summed(b, row_size, region, second)
    }
  }
}

proof fn regions_always_add_up(log: [Word], gap: Int, regions: Int, seconds: Int) {
  require gap >= 0, every word in log { region_of(word) < regions }
  claim every second in 0..seconds {
    range_list(0, regions).sum(region => total(log, gap, :audience_in(region, second)))
      == total(log, gap, :audience(second))
  } by {
    rules.regions_add_up(log, gap, regions, second)
  }
}

proof fn column_sum(rows: [List<Int>], at: Int, cell: fn(Int) -> Int) {
  require every i, row in rows { 0 <= at < row.size and row[at] == cell(i) }
  claim rows.sum(row => row.get(at) else 0) == range_list(0, rows.size).sum(cell)
}
