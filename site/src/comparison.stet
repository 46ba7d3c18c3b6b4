// The plan as it's drawn, side by side with the best swaps.
import widgets/toasts
import ./drawing { Drawing }
import ./editor
import ./furniture { KindIcon }
import ./grid { meters }
import ./office
import ./plan { Plan }
import ./survey { Survey, survey }
import ./swap_table { SwapTable }
import ./swaps { Suggestion, Swap, Trials, try_swaps }
import ./wording

const best_shown = 2

// These follow the saved plan, so they aren't worked out again at each step of a drag.
live as_drawn = survey(office.current)
live trials = try_swaps(office.current)

pub view Comparison() {
  <section id="swaps">
    <hgroup>
      <h2>"Would swapping two stations help?"</h2>
      <p class="verdict">{summary(@as_drawn, @trials)}</p>
    </hgroup>
    if not @as_drawn.routes.trays.is_empty() {
      if wording.describe_gaps(@as_drawn) is some(warning) {
        <p class="alert warning">{warning}</p>
      }
      <div class="layouts">
        <Layout title="As drawn" layout={@as_drawn}><span class="badge">"Your plan"</span></Layout>
        for suggestion in @trials.suggestions[..min(best_shown, @trials.suggestions.size)]
            key suggestion.swap {
          <Suggested suggestion={suggestion}/>
        }
      </div>
      <SwapTable trials={@trials} baseline={@as_drawn.score} on.apply={apply(value)}/>
    }
  </section>
}

fn summary(current: Survey, tried: Trials) -> Text {
  if current.routes.trays.is_empty() {
    return "Swaps are tested once a tray can get from a chair to all four stations."
  }

  better = tried.suggestions.filter(it => it.survey.score.compared_with(current.score) == :better)
  best = better.first() else return "No single swap improves on this layout."
  "Yes. The best is to swap {wording.name_of_swap(best.swap)}."
}

fn apply(swap: Swap) {
  suggestion = copy (@trials.suggestions.first_where(it => it.swap == swap) else return)
  if not editor.adopt(suggestion.survey.plan) { return }
  toasts.show("Swapped {wording.name_of_swap(swap)}.", kind: :success)
}

view Suggested(suggestion: Suggestion) {
  name = wording.name_of_swap(suggestion.swap)
  verdict = suggestion.survey.score.compared_with(@as_drawn.score)

  <Layout title="Swap {name}" layout={suggestion.survey} swap={suggestion.swap}>
    <span class="badge" class.success={verdict == :better} class.warning={verdict == :worse}>
      {verdict.label}
    </span>
    <button
      class="small screen-only"
      class.primary={verdict == :better}
      aria-label="Use the layout with {name} swapped"
      on.click={if event.click_count < 2 { apply(suggestion.swap) }}
    >
      "Use this"
    </button>
  </Layout>
}

view Layout(title: Str, layout: Survey, swap: Swap? = none, children: view()) {
  (score, baseline) = (layout.score, @as_drawn.score)

  <article class="card layout">
    <div class="title"><h3>{title}</h3>children()</div>
    <Drawing survey={layout} label="Floor plan: {title}" is_small={true}/>
    <Counter plan={layout.plan} swap={swap}/>
    <dl>
      <Figure
        label="Conflicts"
        value={score.conflicts}
        baseline={baseline.conflicts}
        is_length={false}
      />
      <Figure label="Shared floor" value={score.shared} baseline={baseline.shared}/>
      <Figure label="Doubling back" value={score.doubled_back} baseline={baseline.doubled_back}/>
      <Figure label="Trays carried" value={score.carried} baseline={baseline.carried}/>
      if baseline.dry_stations > 0 {
        <Figure
          label="Stations without water"
          value={score.dry_stations}
          baseline={baseline.dry_stations}
          is_length={false}
        />
      }
    </dl>
  </article>
}

// The stations from left to right, and then from top to bottom.
view Counter(plan: Plan, swap: Swap?) {
  stations = plan.pieces.filter(piece => piece.kind.is_station())

  <ol class="counter" aria-label="Stations from left to right">
    for station in stations.sorted_by(it => (it.corner.x, it.corner.y)) key station.kind {
      <li
        class={if station.kind is :wash | :pack { "used" } else { "clean" }}
        class.swapped={swap?.first == station.kind or swap?.second == station.kind}
      >
        <KindIcon kind={station.kind}/>{station.kind.label}
      </li>
    }
  </ol>
}

view Figure(label: Str, value: Int, baseline: Int, is_length: Bool = true) {
  change = value - baseline

  <div>
    <dt>{label}</dt>
    <dd class="change" class.success={change < 0} class.danger={change > 0}>
      if change != 0 {
        "{if change < 0 { "−" } else { "+" }}{amount(change.abs(), is_length)}"
      }
    </dd>
    <dd class="value">{amount(value, is_length)}</dd>
  </div>
}

fn amount(value: Int, is_length: Bool) -> Text {
  if is_length { meters(value) } else { "{value}" }
}
