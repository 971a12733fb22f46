// The rule of rest, as the claims state it. A bed rests from a family after each crop of it in the
// bed's soil, unless that was never planted or is a spoiled plan. The other files in this folder
// are proved against this one, so they're written apart from it:
// - soil.stet finds the crops that a bed rests after, and rotation.stet works out a rest from them.
// - spoiling.stet finds the plans that a crop would spoil, and checks its warnings.
// - rules.stet has the store's rules, so that no change can get round a rest.
part of state

// This is about the whole table, so the claims also show that the indexes miss none of the soil.
pub spec fn State.is_rested_for(self, bed_id: Str, family: Family, year: Int) -> Bool {
  every id: Text { not @rests_after(bed_id, id, family, year) }
}

spec fn State.rests_after(self, bed_id: Str, id: Str, family: Family, year: Int) -> Bool {
  @crop_in_soil(bed_id, id) is some(crop)
    and crop.family == family
    and crop.status != :skipped
    and not @is_spoiled(crop)
    and is_in_rest(crop.year, crop.stay, @rest_for(family), year)
}

pub spec fn is_in_rest(first: Year, stay: Stay, rest: Rest, year: Int) -> Bool {
  if rest == 0 or year <= first { return false }
  match stay {
    :more_years(more) => year <= first + more + rest
    :until_cleared => true
  }
}

// Whether this is a plan that's blocked by a grown crop whose recorder was warned of it.
spec fn State.is_spoiled(self, plan: Planting) -> Bool {
  any id: Text {
    @crop_in_soil(plan.bed_id, id) is some(crop) and spoils(crop, plan, @rest_for(plan.family))
  }
}

fn spoils(crop: Planting, plan: Planting, rest: Rest) -> Bool {
  crop.status.was_planted
    and plan.status == :planned
    and crop.family == plan.family
    and rotation.keeps_out(crop.year, crop.stay, rest, plan.year)
    and crop.warned_of.has(plan.plan_key())
}

// ## What follows from the rule

// A crop rests the bed as if it grew in every year that it stands, and in no other.
pub proof fn rest_follows_each_year(first: Year, stay: Stay, rest: Rest, year: Year) {
  claim is_in_rest(first, stay, rest, year) == any stood: Int {
    first <= stood and stay.lasts_into(first, stood) and stood < year <= stood + rest
  }

  spec latest = min(stay.last_year(first) else year, year - 1)
  prove if is_in_rest(first, stay, rest, year) {
    first <= latest and stay.lasts_into(first, latest) and latest < year <= latest + rest
  }
}

// The bed rests in full after each year of a crop that grew, or of a plan that could still be
// planted.
pub proof fn soil_loses_no_rest(db: State, id: Text, crop: Planting, stood: Int, year: Int) {
  require db.crop_at(id) == crop and crop.stands_in(stood)
  require stood < year <= stood + db.rest_for(crop.family)
  require crop.status.was_planted
    or (crop.status == :planned and db.is_rested_for(crop.bed_id, crop.family, crop.year))
  claim not db.is_rested_for(crop.bed_id, crop.family, year)
}

// A rest depends on nothing but these four tables.
pub proof fn rests_alike(a: State, b: State) {
  require a.has_same_tables_of_rest(b)
  claim every bed_id: Text {
    every family: Family {
      every year: Int {
        a.is_rested_for(bed_id, family, year) == b.is_rested_for(bed_id, family, year)
          and a.inherits_rest(bed_id, family, year) == b.inherits_rest(bed_id, family, year)
      }
    }
  }

  soils_alike(a, b)
}

// The same tables settle each bed's soil, and which of its plans are spoiled.
pub proof fn soils_alike(a: State, b: State) {
  require a.has_same_tables_of_rest(b)
  claim every bed_id: Text {
    every id: Text { a.crop_in_soil(bed_id, id) == b.crop_in_soil(bed_id, id) }
  }

  claim every plan: Planting { a.is_spoiled(plan) == b.is_spoiled(plan) }
}

pub spec fn State.has_same_tables_of_rest(self, other: State) -> Bool {
  identical(@plantings, other.plantings)
    and identical(@splits, other.splits)
    and identical(@inherited, other.inherited)
    and identical(@rests, other.rests)
}

pub spec fn State.has_same_rests(self, other: State) -> Bool {
  every bed_id: Text {
    every family: Family {
      every year: Int {
        @is_rested_for(bed_id, family, year) == other.is_rested_for(bed_id, family, year)
      }
    }
  }
}
