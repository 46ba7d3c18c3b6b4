// The plan as it's drawn, side by side with the best swaps and the best counter.
import ./advice
import ./best_counter { Outcome }
import ./drawing { Drawing }
import ./editor
import ./furniture { KindIcon }
import ./grid { meters }
import ./office
import ./piece { Kind }
import ./plan { Plan }
import ./search
import ./search_bar { SearchBar }
import ./single_click { SingleClickButton }
import ./survey { Survey, Verdict, survey }
import ./swap_table { SwapTable }
import ./swaps { Suggestion, Swap, Trials, try_swaps }
import ./warnings { describe_gaps }
import ./wording

// These follow the saved plan, so they aren't worked out again at each step of a drag.
live as_drawn = survey(office.current)
live trials = try_swaps(office.current)

// It takes the second swap's place.
live better_counter = if search.outcome is some(found) and found.beats_mine() {
  found
} else {
  none
}

live swaps_shown = min(if @better_counter is none { 2 } else { 1 }, @trials.suggestions.size)

pub view Comparison() {
  <section id="swaps">
    <div class="heading">
      <hgroup>
        <h2>"Would swapping two stations help?"</h2>
        <p class="verdict">{summary(@as_drawn, @trials)}</p>
      </hgroup>
      if not @as_drawn.routes.trays.is_empty() { <SearchBar/> }
    </div>
    if not @as_drawn.routes.trays.is_empty() {
      if describe_gaps(@as_drawn) is some(warning) {
        <p class="alert warning">{warning}</p>
      }
      <div class="layouts">
        <Layout title="As drawn" layout={@as_drawn}><span class="badge">"Your plan"</span></Layout>
        for suggestion in @trials.suggestions[..@swaps_shown] key suggestion.swap {
          <Suggested suggestion={suggestion}/>
        }
        if @better_counter is some(found) { <BestCounter found={found}/> }
      </div>
      <SwapTable trials={@trials} baseline={@as_drawn.score} on.use={use_swap(value)}/>
    }
  </section>
}

fn summary(current: Survey, tried: Trials) -> Text {
  if current.routes.trays.is_empty() {
    return "Swaps are tested once a tray can get from a chair to all four stations."
  }

  better = tried.suggestions.filter(it => it.survey.score.compared_with(current.score) == :better)
  best = better.first() else return "No single swap improves on this layout."
  "Yes. The best is to swap {wording.name_of_swap(best.swap)}."
}

fn use_swap(swap: Swap) {
  suggestion = @trials.suggestions.first_where(it => it.swap == swap) else return
  advice.follow(suggestion.survey.plan, "Swapped {wording.name_of_swap(swap)}.")
}

fn use_best_counter() {
  found = @better_counter else return
  advice.follow(found.survey.plan, "Moved {wording.names_of(found.best.moves(found.plan))}.")
}

view Suggested(suggestion: Suggestion) {
  name = wording.name_of_swap(suggestion.swap)

  <Layout
    title="Swap {name}"
    layout={suggestion.survey}
    moved={[suggestion.swap.first, suggestion.swap.second]}
  >
    <Offer
      verdict={suggestion.survey.score.compared_with(@as_drawn.score)}
      label="Use the layout with {name} swapped"
      on.use={use_swap(suggestion.swap)}
    />
  </Layout>
}

view BestCounter(found: Outcome) {
  moved = found.best.moves(found.plan)

  <Layout
    title="Best counter"
    layout={found.survey}
    moved={moved}
    note="Moves {wording.names_of(moved)}."
  >
    <Offer verdict={:better} label="Use the best counter" on.use={use_best_counter()}/>
  </Layout>
}

// How a layout compares with the dentist's own, and the button that takes it.
view Offer(verdict: Verdict, label: Str, on.use) {
  <span class="badge" class.success={verdict == :better} class.warning={verdict == :worse}>
    {verdict.label}
  </span>
  <SingleClickButton
    class="small screen-only"
    class.primary={verdict == :better}
    aria-label={label}
    on.press={on.use()}
  >
    "Use this"
  </SingleClickButton>
}

view Layout(title: Str, layout: Survey, moved: [Kind] = [], note: Str? = none, children: view()) {
  (score, baseline) = (layout.score, @as_drawn.score)

  <article class="card layout">
    <div class="title"><h3>{title}</h3>children()</div>
    <Drawing survey={layout} label="Floor plan: {title}" is_small={true}/>
    <Counter plan={layout.plan} moved={moved}/>
    <dl>
      <Figure
        label="Conflicts"
        value={score.conflicts}
        baseline={baseline.conflicts}
        is_length={false}
      />
      <Figure label="Shared floor" value={score.shared} baseline={baseline.shared}/>
      <Figure label="Doubling back" value={score.doubled_back} baseline={baseline.doubled_back}/>
      <Figure label="Trays carried" value={score.carried} baseline={baseline.carried}/>
      if baseline.dry_stations > 0 {
        <Figure
          label="Stations without water"
          value={score.dry_stations}
          baseline={baseline.dry_stations}
          is_length={false}
        />
      }
    </dl>
    if note is some(words) { <p class="moves">{words}</p> }
  </article>
}

// The stations from left to right, and then from top to bottom.
view Counter(plan: Plan, moved: [Kind]) {
  stations = plan.pieces.filter(piece => piece.kind.is_station())

  <ol class="counter" aria-label="Stations from left to right">
    for station in stations.sorted_by(it => (it.corner.x, it.corner.y)) key station.kind {
      <li
        class={if station.kind is :wash | :pack { "used" } else { "clean" }}
        class.moved={moved.has(station.kind)}
      >
        <KindIcon kind={station.kind}/>{station.kind.label}
      </li>
    }
  </ol>
}

view Figure(label: Str, value: Int, baseline: Int, is_length: Bool = true) {
  change = value - baseline

  <div>
    <dt>{label}</dt>
    <dd class="change" class.success={change < 0} class.danger={change > 0}>
      if change != 0 {
        "{if change < 0 { "−" } else { "+" }}{amount(change.abs(), is_length)}"
      }
    </dd>
    <dd class="value">{amount(value, is_length)}</dd>
  </div>
}

fn amount(value: Int, is_length: Bool) -> Text {
  if is_length { meters(value) } else { "{value}" }
}
