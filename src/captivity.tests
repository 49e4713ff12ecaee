import ./fixtures { survey_of }
import ./survey { Survey }
import ./variants { Limit }

// The zoo is captive.
fn merged(from: Str, to: Str, input: Str, limit: Limit? = none) -> Survey {
  survey_of(input, limit: limit, merge: [Merge { from, to }])
}

test "a site that's merged into a captive one is captive" {
  expect merged("Farm", each("zoo", "Captive"), ">1|Farm\nC\n>2|Zoo\nA").absent_count() == 0
}

expect merged("Zoo", "Park", ">1|Zoo\nA\n>2|Captive\nA") fails :merged_away(Merge {
  from: "Zoo",
  to: "Park",
})

expect merged("Farm", "Park", ">1|Farm\nA\n>2|Captive\nA") fails :no_such_site("zoo")

test "merging the site named captive away is refused just when a variant of its would be absent" {
  input = ">1|CAPTIVE\nAA\n>2|Zoo\nAA\n>3|North\nAG\n"
  expect merged("captive", "north", "{input}>4|Captive\nAC") fails :captive_made_wild("North")
  expect merged("captive", "zoo", "{input}>4|Captive\nAC").absent_count() == 1

  // The zoo has the variant too, or its carrier is set aside.
  expect merged("captive", "north", input).absent_count() == 1
  expect merged("captive", "north", "{input}>4|Captive\nCN", limit: 0).absent_count() == 1
}
