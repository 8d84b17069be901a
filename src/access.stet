// Who may do what. Everyone who is signed in may read the river's spots, levels, forecasts and
// reports, and an export that takes `Staff` is only for officers. This file has the finer rules,
// and finds the row that an export acts on.
import calls
import time
import server/backend { Tx, User }
import server/private_rows { Private }
import ./roles
import ./state { Report, Spot, State, most_daily_reports }

pub type Caller { pub readonly id: Text, is_officer: Bool }

pub fn reader(user: User) -> Caller {
  Caller { id: user.id, is_officer: roles.is_officer(user.role) }
}

// A mutation asks as the transaction's user, which is whom `State.rules` judges.
pub fn writer(tx: Tx) -> Caller {
  Caller { id: tx.user_id, is_officer: roles.is_officer(tx.role) }
}

// Only officers are told whose account a report is from, and its email address.
pub fn may_identify_authors(caller: Caller) -> Bool { caller.is_officer }

pub fn spot(db: State, id: Str) -> Spot {
  db.spots.get(id) else fail calls.not_found("There's no such spot on this river.")
}

// An officer has no limit, since they may enter a survey of the whole river.
pub fn may_add_report(db: State, caller: Caller, measured_on: time.Date) -> Bool {
  caller.is_officer or db.reports_by(caller.id, measured_on) < most_daily_reports
}

// Taking a report out withdraws it if it's the caller's own, and otherwise discards it.
pub type ReportAction = take_out | restore | correct

// Returns why the caller may not do this, or none if they may. The log asks too, so the page offers
// only what the server would allow.
pub fn report_refusal(caller: Caller, saved: Report, action: ReportAction) -> Str? {
  claim if action is :take_out {
    (result is none)
      == (saved.replaced_by is none and (caller.is_officer or caller.id == saved.author_id))
  }

  // Only an old screen still offers this, and its reader hasn't seen the new figures.
  if saved.replaced_by is not none {
    return "That report has since been corrected on another screen, so nothing was saved."
  }

  is_only_withdrawn = saved.withdrawal is not none and saved.discard is none
  report_rules(action, is_only_withdrawn, caller.id == saved.author_id, caller.is_officer)
}

// The first row that matches wins.
table report_rules(
  action: ReportAction,
  is_only_withdrawn: Bool,
  is_author: Bool,
  is_officer: Bool,
) -> Str? {
  :take_out | _     | false | false => "Only an officer can discard someone else's report."
  :restore  | true  | false | _     => "Its author withdrew that report, so only they can restore it."
  :restore  | false | _     | false => "Only an officer can restore that report."
  :correct  | _     | false | _     => "Only its author can correct a report."
  _         | _     | _     | _     => none
}

pub fn report(db: State, caller: Caller, id: Str, action: ReportAction) -> Report {
  saved = db.reports.get(id) else fail calls.not_found("There's no such report.")
  if report_refusal(caller, saved, action) is some(reason) { fail calls.forbidden(reason) }
  saved
}

// Returns none if the row is someone else's.
pub fn own<T>(user: User, stored: Private<T>) -> read T? {
  from stored

  claim if result is not none { stored.owner == user.id }

  stored.read(private_rows.read_as(user.id))
}
