// A rule as the adviser enters it, and as it's listed.
import json { Json }
import ./limits { Counting, Countries, MaxDays, Rule, RuleName, TransitHours }
import ./periods { Period }

pub data RuleJson {
  name: RuleName,
  countries: Countries,
  max_days: MaxDays,
  period: Period,
  counts: Counting,
  counts_transit: Bool,
  transit_hours: TransitHours = 24,
}

pub RuleJson is Json

pub fn RuleJson.of(rule: Rule) -> RuleJson {
  :maximum(max_days, counts) = rule.bound
  RuleJson {
    name: rule.name,
    countries: rule.countries,
    max_days,
    period: rule.period,
    counts,
    counts_transit: rule.counts_transit,
    transit_hours: rule.transit_hours,
  }
}

pub fn RuleJson.rule(self) -> Rule {
  Rule {
    name: @name,
    countries: @countries,
    bound: :maximum(@max_days, @counts),
    period: @period,
    counts_transit: @counts_transit,
    transit_hours: @transit_hours,
  }
}
