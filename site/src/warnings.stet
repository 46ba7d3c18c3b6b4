// The warnings beside the plan, and the one above the layouts.
import ./piece { Kind, Piece }
import ./plan { Plan }
import ./routes { Problem }
import ./survey { Survey, has_every_route, is_working, works_unless_stopped }
import ./wording { listed, phrase_for }

pub data Warning { key text: Text, dry_station: Piece? = none }

// What has to be put right before the figures tell the whole story.
pub fn warnings_of(survey: Survey) -> List<Warning> {
  // A floor with no routes has no conflicts, and mustn't pass for a good one.
  claim if result.is_empty() { is_working(survey) }

  plan = survey.plan
  var warnings = List<Text>()
  if plan.chairs().is_empty() { warnings.push("Place a chair. Every route serves one.") }

  needed: List<Kind> = piece.stations + [:entrance]
  missing = needed.filter(kind => plan.find(kind) is none).map(kind => kind.label)
  if not missing.is_empty() { warnings.push("Still to place: {missing.join(", ")}.") }

  problems = survey.routes.problems.keys().filter_map(problem => describe_problem(plan, problem))
  dry = survey.sorted.dry_stations().map(station => Warning {
    text: "The {station.kind.noun} needs water, but isn't on plumbing.",
    dry_station: station,
  })

  proof if warnings.is_empty() and problems.is_empty() and dry.is_empty() {
    prove plan.pieces.has(plan.chairs()[0])
    prove not plan.lacks(needed[0])
      and not plan.lacks(needed[1])
      and not plan.lacks(needed[2])
      and not plan.lacks(needed[3])
      and not plan.lacks(needed[4])
    works_unless_stopped(survey)
  }

  (warnings + problems).map(text => Warning { text }) + dry
}

// Missing pieces are left out here, since they're listed together.
fn describe_problem(plan: Plan, problem: Problem) -> Text? {
  match problem {
    :missing(_) => none
    :no_room_for_trays(piece) if piece.kind == :chair => "Trays can't reach {phrase_for(plan, piece)}. Clear the square behind its headrest, or turn it."
    :no_room_for_trays(piece) =>
      "Trays can't reach {phrase_for(plan, piece)}. Clear the square in front of it, or turn it."
    :no_room_for_visitors(piece) => "Visitors have nowhere to stand at {phrase_for(plan, piece)}."
    :no_way(from, to) => "There's no way from {phrase_for(plan, from)} to {phrase_for(plan, to)}."
  }
}

// The routes that a chair can lack, with the words for one such chair and for several.
table Gap | has_tray: Bool | has_visitor: Bool | one: Str               | several: Str {
  both    | false          | false             | "tray and visitor are" | "trays and visitors"
  tray    | false          | true              | "tray is"              | "trays"
  visitor | true           | false             | "visitor is"           | "visitors"
}

// The warning that goes with the swaps' figures. Swapping two stations opens and closes no way, so
// the same routes are missing from every layout.
pub fn describe_gaps(survey: Survey) -> Text? {
  claim (result is none) == has_every_route(survey)

  sentences = Gap.all.filter_map(gap => describe_gap(survey, gap))
  if sentences.is_empty() { return none }
  "Some routes can't be walked, so these figures may look better than the floor is. {sentences.join(" ")}"
}

fn describe_gap(survey: Survey, gap: Gap) -> Text? {
  (plan, routes) = (survey.plan, survey.routes)
  chairs = plan.chairs().filter(
    chair => routes.trays.any(route => route.chair == chair) == gap.has_tray
      and routes.visits.any(route => route.chair == chair) == gap.has_visitor
  )
  numbers = chairs.map(chair => "{plan.chair_number(chair) else panic("a chair has no number")}")
  if numbers.is_empty() { return none }
  if numbers.size == 1 { return "Chair {numbers[0]}'s {gap.one} left out." }
  "The {gap.several} of Chairs {listed(numbers)} are left out."
}
