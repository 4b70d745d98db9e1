// A rule as the adviser enters it, and as it's listed.
import error
import json { Json }
import ./bad_fields { invalid }
import ./limits {
  Bound, Counting, Countries, MaxDays, MinDays, Purpose, Rule, RuleName, TransitHours,
}
import ./periods { Period }

// It has either `max_days`, `counts` and perhaps a `purpose`, or `min_days_outside`.
pub data RuleJson {
  name: RuleName,
  countries: Countries,
  max_days: MaxDays? = none,
  min_days_outside: MinDays? = none,
  period: Period,
  counts: Counting? = none,
  counts_transit: Bool,
  transit_hours: TransitHours = 24,
  purpose: Purpose? = none,
}

pub RuleJson is Json { null_is_none = false }

pub fn RuleJson.of(rule: Rule) -> RuleJson {
  shared_fields = RuleJson {
    name: rule.name,
    countries: rule.countries,
    period: rule.period,
    counts_transit: rule.counts_transit,
    transit_hours: rule.transit_hours,
    purpose: rule.purpose,
  }

  match rule.bound {
    :maximum(max_days, counts) => RuleJson { ..shared_fields, max_days, counts }
    :minimum(min_days_outside) => RuleJson { ..shared_fields, min_days_outside }
  }
}

pub fn RuleJson.rule(self) -> Rule {
  Rule {
    name: @name,
    countries: @countries,
    bound: @bound(),
    period: @period,
    counts_transit: @counts_transit,
    transit_hours: @transit_hours,
    purpose: @purpose,
  }
}

fn RuleJson.bound(self) -> Bound {
  days_outside = @min_days_outside else {
    max_days = error.check_field("max_days", @max_days, "is needed")
    return :maximum(max_days, error.check_field("counts", @counts, "is needed"))
  }

  if @purpose is not none {
    fail invalid("purpose", "can't be given with min_days_outside")
  }

  if @max_days is not none or @counts is not none {
    fail invalid("min_days_outside", "can't be given with max_days or counts")
  }

  if days_outside > @period.shortest() {
    fail invalid("min_days_outside", "must be at most the length of the period's shortest window")
  }

  :minimum(days_outside)
}
