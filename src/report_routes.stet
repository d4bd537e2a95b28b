// The routes for managers' reports.
import error
import server/http { Request, Staff }
import server/verbs { Verbs }
import ./handoffs { ClosedHandoffs }
import ./http_limits { whole_history }
import ./instants { Instant, current_minute, first_minute, last_minute }
import ./opening_hour { Advice }
import ./paging { PageQuery }
import ./period { Period }
import ./staffing { Staffing }
import ./state { database }
import ./target_report { TargetReport }
import ./totals { Totals }

pub fn add_routes(edit router: http.Router<Text>) {
  router.with(whole_history, reports => {
    reports.read("GET /reports/totals", show_totals)
    reports.read("GET /reports/closed-handoffs", show_closed_handoffs)
    reports.read("GET /reports/opening-hour", show_opening_hour)
    reports.read("GET /reports/targets", show_target_report)
  })
}

data PeriodQuery is http.Query { from: Instant?, until: Instant? }

fn PeriodQuery.period(self) -> Period {
  from = @from?.minute() else first_minute
  until = @until?.minute() else last_minute
  if until < from {
    fail error.with_field(error.bad_request("It's before `from`."), "until")
  }

  Period { from, until }
}

fn show_totals(_: Staff<Text>, request: Request, query: PeriodQuery) -> Totals {
  (period, now) = (query.period(), current_minute())
  database.read(request, state => Totals.of(state, period, now))
}

fn show_closed_handoffs(
  _: Staff<Text>,
  request: Request,
  query: PeriodQuery,
  page: PageQuery,
) -> ClosedHandoffs {
  period = query.period()
  database.read(request, state => ClosedHandoffs.of(state, period, page.skip, page.limit))
}

fn show_opening_hour(
  _: Staff<Text>,
  request: Request,
  query: PeriodQuery,
  staffing: Staffing,
) -> Advice {
  (period, now) = (query.period(), current_minute())
  database.read(request, state => Advice.of(state, period, now, staffing))
}

fn show_target_report(_: Staff<Text>, request: Request, query: PeriodQuery) -> TargetReport {
  (period, now) = (query.period(), current_minute())
  database.read(request, state => TargetReport.of(state, period, now))
}
