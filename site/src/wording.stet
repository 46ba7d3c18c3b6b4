// What the page calls things, and how it explains what it finds.
import ./conflicts { Conflict, Meeting }
import ./double_back { DoubleBack }
import ./grid { Square, meters }
import ./piece { Kind, Piece }
import ./plan { Plan, Refusal, SwapRefusal }
import ./routes { Problem }
import ./survey { Survey, has_every_route, is_working, works_unless_stopped }
import ./swaps { Swap }

// A short name, such as "Chair 2" or "Wash".
pub fn name_of(plan: Plan, piece: Piece) -> Text {
  if plan.chair_number(piece) is some(number) { "Chair {number}" } else { piece.kind.label }
}

// A name for the middle of a sentence, such as "chair 2" or "the washing station".
fn phrase_for(plan: Plan, piece: Piece) -> Text {
  if plan.chair_number(piece) is some(number) { "chair {number}" } else { "the {piece.kind.noun}" }
}

// Findings are lettered A to Z, and then AA, AB and so on, since the chairs have the numbers.
pub fn letter(index: Int) -> Text {
  last = "{Char(u8(65 + index % 26))}"
  if index < 26 { last } else { letter(index / 26 - 1) + last }
}

pub type Subject = conflict(Conflict) | double_back(DoubleBack)

pub data Finding {
  key letter: Text,
  subject: Subject,
  title: Text,
  length: Text?,
  details: List<Text>,
}

pub fn findings_of(survey: Survey) -> List<Finding> {
  // Each stretch, crossing and turn has one entry, which gives its whole length.
  claim result.map(finding => finding.subject)
    == survey.conflicts.all().map(conflict => Subject.conflict(conflict))
      + survey.double_backs.map(turn => Subject.double_back(turn))
  claim every finding in result { gives_its_length(finding) }

  var findings = List<Finding>()
  conflicts = survey.conflicts.all()
  spec listed = conflicts.map(conflict => Subject.conflict(conflict))
  for at, conflict in conflicts {
    invariant findings.map(finding => finding.subject) == listed[..at]
    invariant every finding in findings { gives_its_length(finding) }

    place = nearest_landmark(survey, conflict.middle())
    steps = conflict.steps().size
    findings.push(Finding {
      letter: letter(findings.size),
      subject: :conflict(conflict),
      title: if conflict is :crossing(_) {
        "Crossing near {place}"
      } else {
        "Shared stretch near {place}"
      },
      length: if steps > 0 { meters(steps) } else { none },
      details: conflict.meetings(survey.routes.traffic).map(describe_meeting),
    })
  }

  for at, turn in survey.double_backs {
    invariant findings.map(finding => finding.subject)
      == listed + survey.double_backs[..at].map(done => Subject.double_back(done))
    invariant every finding in findings { gives_its_length(finding) }

    findings.push(Finding {
      letter: letter(findings.size),
      subject: :double_back(turn),
      title: "Doubles back at {turn.station.kind.label}",
      length: meters(turn.steps),
      details: describe_turn(survey, turn),
    })
  }

  findings
}

spec fn gives_its_length(finding: Finding) -> Bool {
  match finding.subject {
    :conflict(:shared(stretch)) => finding.length == meters(stretch.steps.size)
    :conflict(:crossing(_)) => finding.length is none
    :double_back(turn) => turn.steps > 0 and finding.length == meters(turn.steps)
  }
}

// The turns keep their own lengths, so the second says why they add up to more than the total.
fn describe_turn(survey: Survey, turn: DoubleBack) -> List<Text> {
  (before, station, after) =
    (turn.before.kind.label, turn.station.kind.label, turn.after.kind.label)
  var details: List<Text> = ["{station} isn't on the way from {before} to {after}"]
  overlap = survey.double_backs.sum(it => it.steps) - survey.score.doubled_back
  if turn.station.kind == :sterilize and overlap > 0 {
    details.push("{meters(overlap)} is also counted at Pack")
  }

  details
}

fn describe_meeting(meeting: Meeting) -> Text {
  who = "{meeting.first.label} and {meeting.second.label.lower_ascii()}"
  if meeting.steps == 0 { "{who} cross" } else { "{who} share {meters(meeting.steps)}" }
}

// Of two that are as near, it takes the one on the left, or else the upper one.
fn nearest_landmark(survey: Survey, square: Square) -> Text {
  landmarks = survey.sorted.pieces.filter(piece => piece.kind is not :worktop | :cabinet | :bench)
  nearest = landmarks.min_by(piece => {
    place = if piece.kind == :chair { piece.tray_spot().reach } else { piece.corner }
    (place.x - square.x).pow(2) + (place.y - square.y).pow(2)
  })

  name_of(survey.plan, nearest else panic("routes met on a floor with no stops"))
}

pub data Warning { key text: Text, dry_station: Piece? = none }

// What has to be put right before the figures tell the whole story.
pub fn warnings_of(survey: Survey) -> List<Warning> {
  // A floor with no routes has no conflicts, and mustn't pass for a good one.
  claim if result.is_empty() { is_working(survey) }

  plan = survey.plan
  var warnings = List<Text>()
  if plan.chairs().is_empty() { warnings.push("Place a chair. Every route serves one.") }

  needed: List<Kind> = piece.stations + [:entrance]
  missing = needed.filter(kind => plan.find(kind) is none).map(kind => kind.label)
  if not missing.is_empty() { warnings.push("Still to place: {missing.join(", ")}.") }

  problems = survey.routes.problems.keys().filter_map(problem => describe_problem(plan, problem))
  dry = survey.sorted.dry_stations().map(station => Warning {
    text: "The {station.kind.noun} needs water, but isn't on plumbing.",
    dry_station: station,
  })

  proof if warnings.is_empty() and problems.is_empty() and dry.is_empty() {
    prove plan.pieces.has(plan.chairs()[0])
    prove not plan.lacks(needed[0])
      and not plan.lacks(needed[1])
      and not plan.lacks(needed[2])
      and not plan.lacks(needed[3])
      and not plan.lacks(needed[4])
    works_unless_stopped(survey)
  }

  (warnings + problems).map(text => Warning { text }) + dry
}

// Missing pieces are left out here, since they're listed together.
fn describe_problem(plan: Plan, problem: Problem) -> Text? {
  match problem {
    :missing(_) => none
    :no_room_for_trays(piece) if piece.kind == :chair => "Trays can't reach {phrase_for(plan, piece)}. Clear the square behind its headrest, or turn it."
    :no_room_for_trays(piece) =>
      "Trays can't reach {phrase_for(plan, piece)}. Clear the square in front of it, or turn it."
    :no_room_for_visitors(piece) => "Visitors have nowhere to stand at {phrase_for(plan, piece)}."
    :no_way(from, to) => "There's no way from {phrase_for(plan, from)} to {phrase_for(plan, to)}."
  }
}

// The routes that a chair can lack, with the words for one such chair and for several.
table Gap | has_tray: Bool | has_visitor: Bool | one: Str               | several: Str {
  both    | false          | false             | "tray and visitor are" | "trays and visitors"
  tray    | false          | true              | "tray is"              | "trays"
  visitor | true           | false             | "visitor is"           | "visitors"
}

// The warning that goes with the swaps' figures. Swapping two stations opens and closes no way, so
// the same routes are missing from every layout.
pub fn describe_gaps(survey: Survey) -> Text? {
  claim (result is none) == has_every_route(survey)

  sentences = Gap.all.filter_map(gap => describe_gap(survey, gap))
  if sentences.is_empty() { return none }
  "Some routes can't be walked, so these figures may look better than the floor is. {sentences.join(" ")}"
}

fn describe_gap(survey: Survey, gap: Gap) -> Text? {
  (plan, routes) = (survey.plan, survey.routes)
  chairs = plan.chairs().filter(
    chair => routes.trays.any(route => route.chair == chair) == gap.has_tray
      and routes.visits.any(route => route.chair == chair) == gap.has_visitor
  )
  numbers = chairs.map(chair => "{plan.chair_number(chair) else panic("a chair has no number")}")
  last = try numbers.last()
  if numbers.size == 1 { return "Chair {last}'s {gap.one} left out." }
  "The {gap.several} of Chairs {numbers[..numbers.size - 1].join(", ")} and {last} are left out."
}

expect [0, 25, 26, 27, 52].map(letter) == ["A", "Z", "AA", "AB", "BA"]

pub fn describe_refusal(refusal: Refusal) -> Text {
  match refusal {
    :off_the_floor => "There's no room for it that way."
    :in_the_way(kind) => "The {kind.noun} is in the way."
    :across_a_partition => "A partition is in the way."
    :only_one(kind) => "The {kind.noun} has already been placed."
  }
}

// What a change of size has dropped, if anything.
pub fn describe_losses(before: Plan, after: Plan) -> Text? {
  lost_partitions = before.partitions.any(line => not after.partitions.has(line))
  lost_plumbing = before.plumbing.any(square => not after.plumbing.has(square))
  match (lost_partitions, lost_plumbing) {
    (true, true) => "Partitions and plumbing were removed. Undo brings them back."
    (true, false) => "Partitions were removed. Undo brings them back."
    (false, true) => "Plumbing was removed. Undo brings it back."
    (false, false) => none
  }
}

pub fn name_of_swap(swap: Swap) -> Text { "{swap.first.label} and {swap.second.label}" }

// As in "Wash, Pack and Store".
pub fn names_of(kinds: [Kind]) -> Text {
  labels = kinds.map(kind => kind.label)
  if labels.size < 2 { return labels.join("") }
  "{labels[..labels.size - 1].join(", ")} and {labels[labels.size - 1]}"
}

pub fn describe_swap_refusal(refusal: SwapRefusal) -> Text {
  match refusal {
    :pinned(kind) => "{kind.label} is pinned"
    :missing(kind) => "{kind.label} hasn't been placed"
    :would_be_dry(kind) => "{kind.label} would have no water"
  }
}
