// What the server saves, and the rules that it follows. Rows are held in memory, and each change is
// synced to a log on disk before the reply is sent.
part access, inheriting, refiling, saving
part correction_rules, family_rules, planting_rules, report_rules, stay_rules
part rest/rules, rest/soil, rest/specification, rest/spoiling

import calls
import tzdata
import unicode
import server/backend { Now, User }
import server/members
import server/saved_state
import server/store
import ../share/families { Family, Rest }
import ../share/ground { Area }
import ../share/kinds { Kind }
import ../share/status { Status }
import ../share/stays { Stay, one_year }
import ../share/years { Slot, Year, years_ahead }
import ./account
import ./common_crops { common_crops, usual_kind }
import ./correction_wording { DroppedReport }
import ./corrections
import ./likeness
import ./records { Bed, Correction, Garden, Landmark, PlanKey, Planting, Report, Signature }
import ./roles { Role }
import ./rest/rotation { Soil }
import ./wording

// A form shows the message that follows each `where`.
pub type UserName = Text
  where not it.is_blank() and it.char_count() <= 100, "Enter a name of up to 100 characters."

pub data PlantingIndexes { bed: store.Index<Text> }

pub PlantingIndexes is store.Indexes<Text, Planting> {
  fn add_keys(edit self, _id: Text, planting: Planting) { @bed.add(planting.bed_id) }
}

pub type State {
  pub garden: Garden = Garden {},
  // By user id. Show these to others, and not email addresses.
  pub names: store.Table<Text, UserName> = store.Table(),
  pub beds: store.Table<Text, Bed> = store.Table(),            // by id
  pub landmarks: store.Table<Text, Landmark> = store.Table(),  // by id
  // The id of the gardener who has a bed, by the bed's id and the year.
  pub assignments: store.Table<(Text, Int), Text> = store.Table(),
  pub rests: store.Table<Text, Rest> = store.Table(),          // by the family's name
  pub added_crops: store.Table<Text, Family> = store.Table(),  // by the crop's name
  pub kinds: store.Table<Text, Kind> = store.Table(),          // by the name_key of the crop's name

  // These say who grew what, with their notes, so other modules can only read them as a `Member`.
  plantings: store.Table<Text, Planting, store.InMemory, PlantingIndexes> = store.Table(),
  reports: store.Table<(Text, Int), Report> = store.Table(),  // by the crop's id and the year
  // by the bed's id, then its own
  corrections: store.Table<(Text, Text), Correction> = store.Table(),
  // The year in which a bed's ground was split off another bed, by its id and the other's. A bed
  // has a row for the one that it was split from, and for each that that one has a row for.
  splits: store.Table<(Text, Text), Year, store.InMemory, SplitIndexes> = store.Table(),
  // The crops of a split's own year that had grown by then, with the longest stay that counts, by
  // the second part's id and the crop's. A bed that an earlier release split has no row in
  // `splits`, and has one here for each crop that it rests after.
  inherited: store.Table<(Text, Text), Stay, store.InMemory, InheritedIndexes> = store.Table(),
}

pub State is store.Tables

pub const database = saved_state.Database<State>.new()

// Users sign in with an email address that they've shown is theirs. Their session is in a cookie.
pub const store_options: saved_state.Options = saved_state.Options {
  members: members.Options {
    token_transport: :cookie,
    names: :confirmed_emails,
    // This lets one coordinator remove another who has left.
    top_role: Role.coordinator.rank(),
  },
}

pub State is saved_state.Stored {
  keeps_members = true
  keeps_jobs = true
  staff_role = Role.coordinator.rank()  // The lowest rank for an export that takes `Staff`.

  // This runs after every change, whichever mutation, job or sign-up made it. If a rule is broken,
  // nothing is saved. To add a rule, copy one of these, and test it in state.tests.
  fn rules(before: State, after: State, edit tx: saved_state.Tx) {
    // A new table won't compile until it's listed here. Give it a rule, or write `name: _`.
    State {
      garden,
      names,
      beds,
      landmarks,
      assignments,
      rests,
      added_crops,
      kinds,
      plantings: _,
      reports: _,
      corrections: _,
      splits: _,
      inherited: _,
    } = after

    only_own_name = names.all_changes(before.names, (member_id, _, _) => member_id == tx.user_id)
    kept_names = tx.keeps_rule(
      "only the coordinator can set someone else's name",
      only_own_name or tx.role >= Role.coordinator.rank(),
    )
    proved require kept_names

    // A warning uses these words for its reader, and for a grower who isn't known.
    true_names = names.all_new_values(
      before.names,
      name => name,
      name => likeness.key(name) != "you" and likeness.key(name) != "someone",
    )
    kept_wording = tx.keeps_rule("nobody takes the name You or Someone", true_names)
    proved require kept_wording

    same_setup = garden == before.garden
      and beds.all_changes(before.beds, (_, _, _) => false)
      and landmarks.all_changes(before.landmarks, (_, _, _) => false)
      and assignments.all_changes(before.assignments, (_, _, _) => false)
      and rests.all_changes(before.rests, (_, _, _) => false)
      and added_crops.all_changes(before.added_crops, (_, _, _) => false)
      and kinds.all_changes(before.kinds, (_, _, _) => false)
    kept_setup = tx.keeps_rule(
      "only the coordinator sets the garden up",
      same_setup or tx.role >= Role.coordinator.rank(),
    )
    proved require kept_setup

    // Otherwise a gardener could get round a rest by a crop's other family.
    listed_once = added_crops.all_changes(
      before.added_crops,
      (crop, _, family) => family is none or after.times_listed(crop) == 1,
    )
    tx.guard_rule("the list has each crop once", listed_once)

    keep_rules_of_tenure(before, after, edit tx)
    keep_rule_of_rest(before, after, edit tx)
    keep_rule_of_inheritance(before, after, edit tx)
    keep_rule_of_spoiling(before, after, edit tx)
    keep_rules_of_families(before, after, edit tx)
    keep_rules_of_calendar(before, after, edit tx)
    keep_rules_of_credit(before, after, edit tx)
    keep_rules_of_corrections(before, after, edit tx)
    keep_rules_of_traces(before, after, edit tx)
    keep_rules_of_stays(before, after, edit tx)
    keep_rules_of_reports(before, after, edit tx)
  }

  // These are true of the rows themselves, so a new release also tests them as it starts.
  fn invariants(before: State, after: State, edit checks: saved_state.Checks) {
    beds_apart = after.beds.all_changes(before.beds, (id, old_bed, new_bed) => {
      bed = new_bed else return true
      old_bed?.area == bed.area or after.bed_in_the_way(id, bed.area) is none
    })

    kept_apart = checks.keeps_rule("no two beds share any ground", beds_apart)
    proved require kept_apart

    in_real_beds = after.plantings.all_new_values(
      before.plantings,
      crop => crop.bed_id,
      id => after.beds.has(id),
    )
    kept_beds = checks.keeps_rule("a crop's bed exists", in_real_beds)
    proved require kept_beds

    // Otherwise the garden's years would quietly follow UTC.
    time_zone = after.garden.time_zone
    in_real_zone = time_zone == before.garden.time_zone or tzdata.load(time_zone) is not none
    kept_zone = checks.keeps_rule("the garden's time zone exists", in_real_zone)
    proved require kept_zone

    no_history_lost = after.beds.all_changes(
      before.beds,
      (id, _, _) => after.beds.has(id) or not after.has_history(id),
    )
    kept_history = checks.keeps_rule("a bed that has a history isn't deleted", no_history_lost)
    proved require kept_history
  }
}

// Returns the id of the gardener who has a bed in a year.
pub fn State.holder(self, bed_id: Str, year: Int) -> Text? { @assignments.get((bed_id, year)) }

pub fn State.rest_for(self, family: Family) -> Rest {
  // The rules and the refusals both ask this. crops.set_rest claims the other case.
  claim if @rests.row(family.name) is none { result == family.usual_rest }

  @rests.get(family.name) else family.usual_rest
}

pub fn State.kind_of(self, crop: Str, family: Family) -> Kind {
  @kinds.get(unicode.name_key(crop)) else usual_kind(crop, family)
}

fn State.times_listed(self, crop: Str) -> Int {
  listed = Family.all.flat_map(common_crops) + @added_crops.all().keys()
  listed.count(other => unicode.name_key(other) == unicode.name_key(crop))
}

pub fn State.has_history(self, bed_id: Str) -> Bool {
  // The rule and the refusal both ask this.
  claim every id: Text {
    if @plantings.row(id)?.bed_id == bed_id or @corrections.row((bed_id, id)) is not none { result }
  }

  @plantings.count_by(it => it.bed, bed_id) > 0 or @corrections.count_under(bed_id) > 0
}

// Returns a bed that has some of `area`, apart from the one that `id` names.
pub fn State.bed_in_the_way(self, id: Str, area: Area) -> Bed? {
  // The rule and the refusal both ask this.
  claim (result is none) == every other_id: Text {
    if other_id != id and @beds.row(other_id) is some(other) { not other.area.overlaps(area) }
  }

  for row in @beds.all() {
    prove @beds.row(row.key()) == row.value()
    if row.key() != id and row.value().area.overlaps(area) { return row.value() }
  }

  none
}
