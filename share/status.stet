// What has become of a crop. One that failed still had its roots in the soil.
pub table Status | label: Str      | was_planted: Bool {
  planned        | "Planned"       | false
  planted        | "Planted"       | true
  thrived        | "Grew well"     | true
  struggled      | "Grew poorly"   | true
  failed         | "Failed"        | true
  skipped        | "Never planted" | false
}
