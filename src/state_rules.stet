// The rules that `State.rules` holds each table to, by the kind of data that they're about.
// `guard_rule` refuses a change that breaks its rule. So does `keeps_rule`, and the
// `proved require` after it proves that no call makes such a change. state.tests breaks each rule
// on purpose.
part of state

fn is_by_officer(tx: saved_state.Tx) -> Bool { roles.is_officer(tx.role) }

fn name_rules(before: State, after: State, edit tx: saved_state.Tx) {
  only_own_name =
    after.names.all_changes(before.names, (member_id, _, _) => member_id == tx.user_id)
  tx.guard_rule("only an officer can set someone else's name", only_own_name or is_by_officer(tx))
}

fn spot_rules(before: State, after: State, edit tx: saved_state.Tx) {
  spots_are_same = after.spots.all_changes(before.spots, (_, _, _) => false)
  kept_spots =
    tx.keeps_rule("only an officer can change the spots", is_by_officer(tx) or spots_are_same)
  proved require kept_spots
}

fn level_rules(before: State, after: State, today: time.Date, edit tx: saved_state.Tx) {
  levels_are_same = after.levels.all_changes(before.levels, (_, _, _) => false)
  kept_levels =
    tx.keeps_rule("only an officer can change a level", is_by_officer(tx) or levels_are_same)
  proved require kept_levels

  no_future_levels =
    after.levels.all_changes(before.levels, (day, _, entry) => entry is none or day <= today)
  kept_level_days = tx.keeps_rule("nobody enters a level for a day to come", no_future_levels)
  proved require kept_level_days

  // In another zone's days, such a level may have been read yesterday.
  no_levels_carry_over = after.river.zone == before.river.zone
    or after.level_days_from(after.river.day_at(tx.now)).is_empty()
  kept_zone = tx.keeps_rule("a level from another time zone is never today's", no_levels_carry_over)
  proved require kept_zone

  levels_are_signed = after.levels.all_changes(
    before.levels,
    (_, _, entry) => entry is none or entry?.officer_id == tx.user_id,
  )
  kept_signatures = tx.keeps_rule("nobody enters a level in someone else's name", levels_are_signed)
  proved require kept_signatures
}

fn forecast_rules(before: State, after: State, today: time.Date, edit tx: saved_state.Tx) {
  forecasts_are_same = after.forecasts.all_changes(before.forecasts, (_, _, _) => false)
  kept_forecasts =
    tx.keeps_rule("only an officer can change a forecast", is_by_officer(tx) or forecasts_are_same)
  proved require kept_forecasts

  forecasts_are_ahead = after.forecasts.all_changes(before.forecasts, (day, _, forecast) => {
    forecast is none or 1 <= time.days_between(today, day) <= most_days_ahead
  })

  kept_forecast_days =
    tx.keeps_rule("a forecast is entered for one of the next ten days", forecasts_are_ahead)
  proved require kept_forecast_days

  forecasts_are_signed = after.forecasts.all_changes(before.forecasts, (_, _, forecast) => {
    entered = forecast else return true
    entered.officer_id == tx.user_id and entered.entered_on == today
  })

  kept_forecast_signatures =
    tx.keeps_rule("a forecast says who entered it and when", forecasts_are_signed)
  proved require kept_forecast_signatures

  no_forecasts_carry_over = after.river.zone == before.river.zone or after.forecasts.size() == 0
  kept_forecast_zone = tx.keeps_rule("a new time zone has no forecasts", no_forecasts_carry_over)
  proved require kept_forecast_zone
}

fn report_rules(before: State, after: State, today: time.Date, edit tx: saved_state.Tx) {
  no_future_reports =
    after.reports.all_new_values(before.reports, report => report.measured_on, day => day <= today)
  kept_report_days = tx.keeps_rule("nobody reports a depth for a day to come", no_future_reports)
  proved require kept_report_days

  is_author =
    after.reports.all_new_values(before.reports, report => report.author_id, id => id == tx.user_id)
  kept_authors = tx.keeps_rule("nobody reports a depth in someone else's name", is_author)
  proved require kept_authors

  are_few = after.reports.all_changes(before.reports, (_, old_report, new_report) => {
    (none, some(report)) = (old_report, new_report) else return true
    after.reports_by(report.author_id, report.measured_on) <= most_daily_reports
  })

  kept_few =
    tx.keeps_rule("a skipper's reports for a day are limited", is_by_officer(tx) or are_few)
  proved require kept_few

  reports_stay = after.reports.all_changes(before.reports, (_, old_report, new_report) => {
    was = old_report else return true
    report = new_report else return false
    was == Report {
      ..report,
      withdrawal: was.withdrawal,
      discard: was.discard,
      replaced_by: was.replaced_by,
    }
  })

  kept_reports = tx.keeps_rule("a report is never altered or erased", reports_stay)
  proved require kept_reports
}

fn correction_rules(before: State, after: State, today: time.Date, edit tx: saved_state.Tx) {
  replaced_reports_stay = after.reports.all_old_rows(before.reports, was => was.replaced_by is none)
  kept_replaced = tx.keeps_rule("a replaced report stays as it was", replaced_reports_stay)
  proved require kept_replaced

  corrections_are_own = after.reports.all_changes(before.reports, (_, _, new_report) => {
    new_report?.replaced_by is none or new_report?.author_id == tx.user_id
  })

  kept_correctors = tx.keeps_rule("only its author can correct a report", corrections_are_own)
  proved require kept_correctors

  // Each half of a correction names the other, so no measurement is lost or counted twice.
  replacements_are_added = after.reports.all_changes(before.reports, (id, _, new_report) => {
    new_id = new_report?.replaced_by else return true
    not before.reports.has(new_id) and after.reports.get(new_id)?.correction?.replaced_id == id
  })

  corrections_replace = after.reports.all_changes(before.reports, (id, old_report, new_report) => {
    (none, some(correction)) = (old_report, new_report?.correction) else return true
    before.reports.has(correction.replaced_id)
      and after.reports.get(correction.replaced_id)?.replaced_by == id
      and correction.day == today
  })

  kept_corrections = tx.keeps_rule(
    "a correction is dated today, and takes the place of just one report",
    replacements_are_added and corrections_replace,
  )
  proved require kept_corrections
}

fn withdrawal_rules(before: State, after: State, edit tx: saved_state.Tx) {
  withdrawals_are_own = after.reports.all_changes(before.reports, (_, old_report, new_report) => {
    report = new_report else return true
    is_own = report.author_id == tx.user_id
    match (old_report?.withdrawal, report.withdrawal) {
      (none, some(withdrawal)) => is_own and withdrawal.by_id == tx.user_id
      (some(_), none) => is_own
      (old_withdrawal, new_withdrawal) => old_withdrawal == new_withdrawal
    }
  })

  kept_withdrawals =
    tx.keeps_rule("only its author can withdraw a report, or undo that", withdrawals_are_own)
  proved require kept_withdrawals
}

fn discard_rules(before: State, after: State, edit tx: saved_state.Tx) {
  discards_are_allowed = after.reports.all_changes(before.reports, (_, old_report, new_report) => {
    report = new_report else return true
    is_own = report.author_id == tx.user_id
    match (before.earlier_discard(old_report, report), report.discard) {
      (none, some(discard)) => is_by_officer(tx) and not is_own and discard.by_id == tx.user_id
      (some(_), none) => is_by_officer(tx)
      (old_discard, new_discard) => old_discard == new_discard
    }
  })

  kept_discards = tx.keeps_rule(
    "only an officer can discard another person's report, or undo that",
    discards_are_allowed,
  )
  proved require kept_discards

  has_reasons = after.reports.all_changes(before.reports, (_, old_report, new_report) => {
    report = new_report else return true
    discard = report.discard else return true
    before.earlier_discard(old_report, report) == discard or not discard.reason.is_blank()
  })

  kept_reasons = tx.keeps_rule("discarding another person's report takes a reason", has_reasons)
  proved require kept_reasons
}

// The discard that a changed report had in this State, from before the change. A new correction has
// that of the report which it replaces.
fn State.earlier_discard(self, old_report: Report?, report: Report) -> TakeOut? {
  if old_report is some(was) { return was.discard }
  @reports.get((try report.correction).replaced_id)?.discard
}

fn trip_rules(before: State, after: State, edit tx: saved_state.Tx) {
  only_own_trips = after.trips.all_changes(before.trips, (key, _, trip) => {
    key.0 == tx.user_id and (trip is none or trip?.owner == tx.user_id)
  })

  kept_trips = tx.keeps_rule("only its owner can change a saved trip", only_own_trips)
  proved require kept_trips
}
