import json
import ./value { AmountType }

test "dates that are written alike have one shape" {
  expect shape_of(each("3/4/21", " 12/25/98\n"), :date) == "N/N/N"
  expect shape_of("3/4/2021", :date) == "N/N/NNNN"
  expect shape_of(each("March 4", "dec  25"), :date) == "MONTH N"
  expect shape_of(each("1st May", "4TH JUNE"), :date) == "NTH MONTH"
  expect shape_of(each("Thu 3/4/2021", "SATURDAY 3/4/2021"), :date) == "WEEKDAY N/N/NNNN"
  expect shape_of(each("next Monday", "Next fri"), :date) == "next WEEKDAY"
}

test "an amount's shape keeps its marks and its currency" {
  target = Target.amount(AmountType { places: 2 })
  expect shape_of(each("$1,234.5", "$12,345.67"), target) == "$N,N.N"
  expect shape_of("5 EUR", target) == "N eur"
}

test "what people type is never taken for a placeholder" {
  expect is_one_text(shape_of(each("N/N/N", "MONTH", "TBD"), :date))
  expect not is_one_text(shape_of(each("Q3", "May"), :date))
  expect shape_of("Tier  1", json.decode<Target>(`{"type":"choice","options":["Gold"]}`))
    == "tier 1"
}
