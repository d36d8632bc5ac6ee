const found = Facts { has_particle: true, evidence: 52, reach: 47, hours_spent: 0 }
const empty = Facts { ..found, has_particle: false }

expect score(found, :claim_it) == 820
expect score(found, :withhold) == 0
expect score(empty, :claim_it) == -500
expect score(empty, :withhold) == 470
expect score(Facts { ..found, hours_spent: 7 }, :claim_it) == 750

test "a true claim needs three sigma to count as a discovery" {
  expect score(Facts { ..found, evidence: 30 }, :claim_it) == 600
  expect score(Facts { ..found, evidence: 29 }, :claim_it) == 290
  expect score(Facts { ..found, evidence: -12 }, :claim_it) == 0
}
