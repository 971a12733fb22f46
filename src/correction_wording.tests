test "a correction names each part of a crop that changed, and no other" (was: Entry, now: Entry) {
  check_names_what_changed(was, now)
}

test "a note that's quoted isn't taken for a change" {
  note = each("the note", "Changed the note on Kale.")
  check_names_what_changed(Entry { status: :failed, note }, Entry { status: :planned, note })
}

fn check_names_what_changed(was: Entry, now: Entry) {
  // A new field of Entry won't compile until it's listed here.
  Entry { status, note } = was
  kale = Planting {
    bed_id: "oak",
    year: 2026,
    crop: "Kale",
    family: :brassicas,
    status,
    note,
    grower_id: none,
    recorder_id: "ann",
  }

  // A quoted note can have any words, so this looks only at how each sentence starts.
  summary = describe_new_entry(kale, now)
  after_status = summary.strip_prefix("Changed Kale from “{status.label}” to “{now.status.label}”.")
  expect (after_status is not none) == (now.status != status)
  expect (after_status else summary).trim().starts_with("Changed the note on Kale")
    == (now.note != note)
}

test "an older correction gives its author's present name alone" {
  older = Correction { year: 2026, summary: "", author_id: "ann", made_at: Clock.now() }
  expect byline(older, "Annie") == "Annie"
}
