// Numbers the plan's working days, and turns its runs of dates into spans of them.
part of team

fn working_days(plan: Plan) -> List<Date> {
  claim are_working_days(result, plan)

  holidays = Set.of(plan.holidays)
  plan.period.from.through(plan.period.to)
    .filter(date => plan.workdays.has(Weekday.of(date)) and not holidays.has(date))
}

fn spans_of(runs: [Dates], period: Dates, days: [Date]) -> List<Span> {
  proved require are_in_order(days)
  claim if succeeds { are_spans_of(result, runs, days) }

  runs.map(dates => span_of(dates, period, days))
}

fn span_of(dates: Dates, period: Dates, days: [Date]) -> Span {
  proved require are_in_order(days)
  claim if succeeds { result.stands_for(dates, days) }

  // The plan says nothing about the cover that's needed outside its period.
  if not (period.has(dates.from) and period.has(dates.to)) { fail PlanError.outside_period(dates) }

  start = days.partition_point(date => date < dates.from)
  end = days.partition_point(date => date <= dates.to)
  if start >= end { fail PlanError.no_working_day(dates) }
  Span { start, end }
}

fn Span.dates(self, days: [Date]) -> Dates { Dates { from: days[@start], to: days[@end - 1] } }
