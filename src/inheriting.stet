// The second part of a split bed is the same soil, so it rests after what had stood there. The
// crops themselves stay with the first part. Only a split adds to what a bed has inherited, so no
// choice that's made in one part can block a plan in the other.
part of state

pub data InheritedIndexes { crop: store.Index<Text> }

pub InheritedIndexes is store.Indexes<(Text, Text), Stay> {
  fn add_keys(edit self, key: (Text, Text), _stay: Stay) { @crop.add(key.1) }
}

// All that a bed rests after, both its own and inherited.
pub fn State.soil(self, _member: Member, bed_id: Str) -> List<Planting> {
  (history, inherited) = (@crops_in(bed_id), @inherited_by(bed_id))
  if inherited.is_empty() { return history }

  // Only the bed's own plans can be spoiled, so those are settled before the two lists are joined.
  own = history.filter(crop => rotation.counts(history, crop, @rest_for(crop.family)))
  (own + inherited).map(crop => Planting { ..crop, warned_of: [] })
}

fn State.inherited_by(self, bed_id: Str) -> List<Planting> {
  @inherited.all()
    .under(bed_id)
    .keys()
    .filter_map(key => Planting { ..try @plantings.get(key.1), stay: try @inherited.get(key) })
}

pub fn State.pass_on_rests(edit self, member: Member, from_id: Str, to_id: Str) {
  for key in @inherited.all().under(from_id).keys() {
    @inherited.put((to_id, key.1), @inherited.get(key) else panic("it has just been found"))
  }

  history = @crops_in(from_id)
  for id in @planting_ids(member, from_id) {
    crop = @plantings.get(id) else panic("the crop has just been found")
    has_stood = crop.status.was_planted or crop.year < member.this_year
    if has_stood and rotation.counts(history, crop, @rest_for(crop.family)) {
      @inherited.put((to_id, id), crop.stay.up_to(crop.year, member.this_year))
    }
  }
}

// This follows a change to a crop. What's taken back from its record is taken back from each bed
// that inherited it.
fn State.trim_inherited(edit self, id: Str, stay: Stay?) {
  for key in @inherited.all_with_key(it => it.crop, id).keys() {
    if stay is none {
      @inherited.remove(key)
    } else if stay is some(shorter) and @inherited.get(key)?.is_longer_than(shorter) == true {
      @inherited.put(key, shorter)
    }
  }
}

pub fn State.drop_inherited(edit self, bed_id: Str) {
  for key in @inherited.all().under(bed_id).keys() { @inherited.remove(key) }
}
