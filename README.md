# Days Allowed in Each Country

An HTTP service that books an expatriate's trips against rolling limits on the days spent in each
country. SPEC.md is the brief.
