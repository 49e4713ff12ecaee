import ./fixtures { survey_of }
import ./merges { Merge }

test "sites are matched whatever their case, and ranked by what they'd add" {
  survey = survey_of("""
    >1|ZOO
    AA
    >2|East
    CA
    >3|West
    CA
    >4|west
    GA
    >5|zoo
    TA
    >6|West
    TA
    >7|West
    GA
    """)
  expect survey.sites.list.map(site => site.name) == ["ZOO", "East", "West"]
  expect of(survey) == [
    Holding { site: 2, animals: 4, variants: 3, absent: 2, only_here: 1 },
    Holding { site: 1, animals: 1, variants: 1, absent: 1 },
    Holding { site: 0, animals: 2, variants: 2 },
  ]
}

test "merged sites have one row, with the variants that only they have" {
  survey =
    survey_of(">1|East\nC\n>2|Zoo\nA\n>3|West\nC", merge: [Merge { from: "east", to: "WEST" }])
  expect survey.sites.list.map(site => site.name) == ["West", "Zoo"]
  expect of(survey) == [
    Holding { site: 0, animals: 2, variants: 1, absent: 1, only_here: 1 },
    Holding { site: 1, animals: 1, variants: 1 },
  ]
}
