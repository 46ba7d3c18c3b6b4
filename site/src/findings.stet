// The lettered list of conflicts and of places where the counter doubles back.
import ./conflicts { Conflict, Meeting }
import ./double_back { DoubleBack }
import ./grid { Square, meters }
import ./survey { Survey }
import ./wording { name_of }

// Findings are lettered A to Z, and then AA, AB and so on, since the chairs have the numbers.
fn letter(index: Int) -> Text {
  last = "{Char(u8(65 + index % 26))}"
  if index < 26 { last } else { letter(index / 26 - 1) + last }
}

expect [0, 25, 26, 27, 52].map(letter) == ["A", "Z", "AA", "AB", "BA"]

pub type Subject = conflict(Conflict) | double_back(DoubleBack)

pub data Finding {
  key letter: Text,
  subject: Subject,
  title: Text,
  length: Text?,
  details: List<Text>,
}

pub fn findings_of(survey: Survey) -> List<Finding> {
  // Each stretch, crossing and turn has one entry, which gives its whole length.
  claim result.map(finding => finding.subject)
    == survey.conflicts.all().map(conflict => Subject.conflict(conflict))
      + survey.double_backs.map(turn => Subject.double_back(turn))
  claim every finding in result { gives_its_length(finding) }

  var findings = List<Finding>()
  conflicts = survey.conflicts.all()
  spec listed = conflicts.map(conflict => Subject.conflict(conflict))
  for at, conflict in conflicts {
    invariant findings.map(finding => finding.subject) == listed[..at]
    invariant every finding in findings { gives_its_length(finding) }

    place = nearest_landmark(survey, conflict.middle())
    steps = conflict.steps().size
    findings.push(Finding {
      letter: letter(findings.size),
      subject: :conflict(conflict),
      title: if conflict is :crossing(_) {
        "Crossing near {place}"
      } else {
        "Shared stretch near {place}"
      },
      length: if steps > 0 { meters(steps) } else { none },
      details: conflict.meetings(survey.routes.traffic).map(describe_meeting),
    })
  }

  for at, turn in survey.double_backs {
    invariant findings.map(finding => finding.subject)
      == listed + survey.double_backs[..at].map(done => Subject.double_back(done))
    invariant every finding in findings { gives_its_length(finding) }

    findings.push(Finding {
      letter: letter(findings.size),
      subject: :double_back(turn),
      title: "Doubles back at {turn.station.kind.label}",
      length: meters(turn.steps),
      details: describe_turn(survey, turn),
    })
  }

  findings
}

spec fn gives_its_length(finding: Finding) -> Bool {
  match finding.subject {
    :conflict(:shared(stretch)) => finding.length == meters(stretch.steps.size)
    :conflict(:crossing(_)) => finding.length is none
    :double_back(turn) => turn.steps > 0 and finding.length == meters(turn.steps)
  }
}

// The turns keep their own lengths, so the second says why they add up to more than the total.
fn describe_turn(survey: Survey, turn: DoubleBack) -> List<Text> {
  (before, station, after) =
    (turn.before.kind.label, turn.station.kind.label, turn.after.kind.label)
  var details: List<Text> = ["{station} isn't on the way from {before} to {after}"]
  overlap = survey.double_backs.sum(it => it.steps) - survey.score.doubled_back
  if turn.station.kind == :sterilize and overlap > 0 {
    details.push("{meters(overlap)} is also counted at Pack")
  }

  details
}

fn describe_meeting(meeting: Meeting) -> Text {
  who = "{meeting.first.label} and {meeting.second.label.lower_ascii()}"
  if meeting.steps == 0 { "{who} cross" } else { "{who} share {meters(meeting.steps)}" }
}

// Of two that are as near, it takes the one on the left, or else the upper one.
fn nearest_landmark(survey: Survey, square: Square) -> Text {
  landmarks = survey.sorted.pieces.filter(piece => piece.kind is not :worktop | :cabinet | :bench)
  nearest = landmarks.min_by(piece => {
    place = if piece.kind == :chair { piece.tray_spot().reach } else { piece.corner }
    (place.x - square.x).pow(2) + (place.y - square.y).pow(2)
  })

  name_of(survey.plan, nearest else panic("routes met on a floor with no stops"))
}
