// What has become of a crop. One that failed still had its roots in the soil.
pub table Status | label: Str      | was_planted: Bool {
  planned        | "Planned"       | false
  planted        | "Planted"       | true
  thrived        | "Grew well"     | true
  struggled      | "Grew poorly"   | true
  failed         | "Failed"        | true
  skipped        | "Never planted" | false
}

// The stages are planned, in the ground and never planted.
pub fn Status.is_same_stage(self, other: Status) -> Bool {
  self == other or (@was_planted and other.was_planted)
}

// Whether changing to `next` makes a plan of a dropped crop, or puts a crop in the ground.
pub fn Status.is_advanced_by(self, next: Status) -> Bool {
  (self == :skipped and next == :planned) or (not @was_planted and next.was_planted)
}
