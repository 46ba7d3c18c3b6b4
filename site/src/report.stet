// The figures and findings that go beside the plan.
import icons { Icon }
import ./advice
import ./drawing { Spotlight }
import ./findings { Finding, findings_of }
import ./grid { meters }
import ./office
import ./piece { Piece }
import ./single_click { SingleClickButton }
import ./survey { Survey }
import ./traffic { Flow }
import ./warnings { warnings_of }
import ./water_move { move_to_water }
import ./wording

pub view Report(survey: Survey, edit spotlight: Spotlight) {
  live findings = findings_of(survey)
  live warnings = warnings_of(survey)

  <aside class="report" aria-label="Findings">
    <Totals survey={survey}/>
    <div class="scroller">
      for warning in @warnings {
        <p class="alert warning">
          {warning.text}
          if warning.dry_station is some(station) {
            <MoveButton survey={survey} station={station}/>
          }
        </p>
      }
      <ol class="findings">
        for finding in @findings {
          <FindingRow finding={finding} spotlight={edit @spotlight}/>
        }
      </ol>
      if @findings.is_empty() and @warnings.is_empty() {
        <p class="alert success">
          <Icon name={icons.check}/>"No routes meet, and the counter runs one way."
        </p>
      }
      <p class="more" aria-hidden="true">
        <span><Icon name={icons.chevron_down}/>"Scroll for more"</span>
      </p>
    </div>
  </aside>
}

// With no route at all nothing can meet, and zeros would pass for a perfect floor.
view Totals(survey: Survey) {
  score = survey.score
  has_routes = not (survey.routes.trays.is_empty() and survey.routes.visits.is_empty())

  <dl class="totals">
    <div>
      <dt>"Conflicts"</dt>
      <dd>
        if has_routes { "{score.conflicts}" } else { "–" }
      </dd>
    </div>
    <div>
      <dt>"Shared floor"</dt>
      <dd>
        if has_routes { {meters(score.shared)} } else { "–" }
      </dd>
    </div>
    <div><dt>"Doubling back"</dt><dd>{meters(score.doubled_back)}</dd></div>
  </dl>
}

view MoveButton(survey: Survey, station: Piece) {
  // In the middle of a drag the survey isn't of the saved plan, so it gets no advice.
  live offered = if survey.plan == office.current { move_to_water(survey, station) } else { none }

  fn use_move() {
    move = @offered else return
    advice.follow(move.after, "Moved {wording.names_of(move.moved())}.")
  }

  if @offered is some(move) {
    <SingleClickButton class="small screen-only" on.press={use_move()}>
      "Move {station.kind.label} to column {move.place.corner.x + 1}, row {move.place.corner.y + 1}"
    </SingleClickButton>
  }
}

view FindingRow(finding: Finding, edit spotlight: Spotlight) {
  <li
    on.pointerenter={@spotlight.letter = finding.letter}
    on.pointerleave={@spotlight.letter = none}
  >
    <span class="letter" class.turning={finding.subject is :double_back(_)}>{finding.letter}</span>
    <div>
      <strong>{finding.title}</strong>
      for detail in finding.details { <small>{detail}</small> }
    </div>
    if finding.length is some(length) { <span class="length">{length}</span> }
  </li>
}

// The key to the colors, which also picks out one kind of traffic.
pub view Legend(edit spotlight: Spotlight) {
  <div class="legend" role="group" aria-label="Show one kind of route">
    for flow in Flow.all {
      is_lit = @spotlight.flow == flow
      <button
        class="ghost small {flow.name}"
        aria-pressed={is_lit}
        on.click={@spotlight.flow = if is_lit { none } else { flow }}
      >
        <span class="swatch"></span>{flow.label}
      </button>
    }
    <span class="key"><span class="patch"></span>"Routes meet"</span>
    <span class="key"><span class="ring"></span>"Doubles back"</span>
    <span class="key"><span class="pipe"></span>"Plumbing"</span>
  </div>
}
