import ./findings { Finding, findings_of }
import ./grid { edge, square }
import ./sketch { random_plan, redrawn, sketch, unnumbered }
import ./survey { survey }

fn warnings(plan: Plan) -> List<Text> { warnings_of(survey(plan)).map(it => copy it.text) }

test "an unfinished floor says what's still to be placed" {
  expect warnings(sketch(["W..Z..", "......", "......"]))
    == ["Place a chair. Every route serves one.", "Still to place: Pack, Store, Entrance."]
}

test "each reason for a missing route is given once" {
  var plan = sketch(["C..WPZS..", ".........", ".........", "...C..C..", ".........", "E........"])
  plan.add_partition(edge(square(5, 0), square(5, 1)))
  plan.remove_plumbing(square(3, 0))
  expect warnings(plan) == [
    "Trays can't reach chair 1. Clear the square behind its headrest, or turn it.",
    "Trays can't reach the sterilizer. Clear the square in front of it, or turn it.",
    "The washing station needs water, but isn't on plumbing.",
  ]
}

fn all_wording(plan: Plan) -> (List<Finding>, List<Text>) {
  (
    findings_of(survey(plan)).map(it => Finding { ..it, title: unnumbered(plan, it.title) }),
    warnings(plan).map(warning => unnumbered(plan, warning)),
  )
}

test "the same floor is worded alike, however it was drawn" (seed: u32, order: u32) {
  plan = random_plan(seed)
  expect all_wording(redrawn(plan, order)) == all_wording(plan)
}

test "chairs that lack the same routes are named together, by the numbers that the dentist sees" {
  var plan = sketch([
    "WPZS..........", "..............", "C.C.C.C.C.C...", "..............", "..............",
    ".............E",
  ])
  expect describe_gaps(survey(plan)) is none

  // The chair on the left becomes chair 6.
  first = plan.chairs()[0]
  plan.remove(try plan.pieces.find(first))
  plan.put(first)
  chairs = plan.chairs()
  var blocked = [0, 2, 4, 5].map(index => chairs[index].tray_spot())
  for index in [1, 2, 5] { blocked += chairs[index].visitor_spots() }
  for spot in blocked { plan.add_partition(edge(spot.stand, spot.reach)) }
  expect (try describe_gaps(survey(plan))).split_text(". ").list()[1..] == [
    "The trays and visitors of Chairs 3 and 6 are left out",
    "The trays of Chairs 1 and 5 are left out",
    "Chair 2's visitor is left out.",
  ]
}
