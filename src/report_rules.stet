// The rules for every change to the reports on a crop's later years. Like those in
// planting_rules.stet, they're written apart from the refusals that they check.
part of state

fn keep_rules_of_reports(before: State, after: State, edit tx: saved_state.Tx) {
  is_coordinator = tx.role >= Role.coordinator.rank()
  this_year = before.garden.year_at(tx.now)

  in_own_plots = after.reports.all_changes(before.reports, (key, _, _) => {
    crop = before.plantings.get(key.0) else return false
    key.1 >= this_year and holds(before, tx, crop.bed_id, key.1)
  })

  kept_own_plots = tx.keeps_rule(
    "a gardener reports only on their own bed, in a year that isn't finished",
    is_coordinator or in_own_plots,
  )
  proved require kept_own_plots

  of_grown_years = after.reports.all_changes(before.reports, (key, _, new_report) => {
    new_report is none or (key.1 <= this_year and grows_on_in(after.plantings.get(key.0), key.1))
  })

  none_stranded = after.plantings.all_changes(
    before.plantings,
    (id, old_crop, new_crop) => after.reported_years(id).all(
      year => year > this_year or grows_on_in(new_crop, year) or not grows_on_in(old_crop, year)
    ),
  )
  kept_years = tx.keeps_rule(
    "a report is of a grown crop's later year that has begun",
    of_grown_years and none_stranded,
  )
  proved require kept_years

  true_recorders = after.reports.all_changes(before.reports, (_, old_report, new_report) => {
    now = new_report else return true
    if old_report is some(was) {
      now.recorder_id == was.recorder_id
    } else {
      now.recorder_id == tx.user_id
    }
  })

  kept_recorders = tx.keeps_rule("the first to report on a year is its recorder", true_recorders)
  proved require kept_recorders

  rewrites_listed = after.reports.all_changes(before.reports, (key, old_report, new_report) => {
    now = new_report else return true
    (crop, year) = (before.plantings.get(key.0) else return false, key.1)
    if old_report is some(was) and was.recorder_id != tx.user_id {
      return is_kept_or_quoted(before, after, crop, year, was.status.label, now.status.label)
        and is_kept_or_quoted(before, after, crop, year, was.note, now.note)
    }

    (year >= this_year and holds(before, tx, crop.bed_id, year))
      or has_new_correction(before, after, crop.bed_id, year)
  })

  kept_rewrites = tx.keeps_rule(
    "a report is listed if it rewrites someone else's, or isn't a gardener's to make",
    rewrites_listed,
  )
  proved require kept_rewrites

  drops_listed = after.reports.all_changes(before.reports, (key, old_report, new_report) => {
    was = old_report else return true
    if new_report is not none { return true }
    crop = before.plantings.get(key.0) else return false
    not grows_on_in(after.plantings.get(key.0), key.1)
      and is_quoted(before, after, crop, crop.year, was.status.label)
      and is_quoted(before, after, crop, crop.year, was.note)
  })

  kept_drops =
    tx.keeps_rule("a report goes only with its year, and is listed in full", drops_listed)
  proved require kept_drops
}

// Whether the crop's bed has a new correction that gives a dropped report in full.
pub spec fn lists_report(before: State, after: State, crop: Planting, report: Report) -> Bool {
  any key: (Text, Text) {
    key.0 == crop.bed_id
      and before.corrections.row(key) is none
      and after.corrections.row(key) is some(listed)
      and listed.year == crop.year
      and listed.summary.contains(crop.crop)
      and listed.summary.contains(report.status.label)
      and listed.summary.contains(report.note)
  }
}

pub spec fn lists_each_dropped_report(before: State, after: State) -> Bool {
  every key: (Text, Int) {
    if before.reports.row(key) is some(was) and after.reports.row(key) is none {
      before.plantings.row(key.0) is some(crop) and lists_report(before, after, crop, was)
    }
  }
}

// Whether each crop that had grown on into a year still has, if that year has a report.
pub spec fn strands_no_report(before: State, after: State, this_year: Int) -> Bool {
  every id: Text {
    every year: Int {
      after.reports.row((id, year)) is none
        or year > this_year
        or grows_on_in(after.plantings.row(id), year)
        or not grows_on_in(before.plantings.row(id), year)
    }
  }
}

fn grows_on_in(saved: Planting?, year: Int) -> Bool {
  saved is some(crop) and crop.status.was_planted and year > crop.year and crop.stands_in(year)
}

fn State.reported_years(self, id: Str) -> List<Int> {
  claim every year: Int { result.has(year) == (@reports.row((id, year)) is not none) }

  @reports.all().under(id).keys().map(key => key.1)
}
