// Each tray's stops in order, with the distance between them.
import ./grid { meters }
import ./survey { Survey }
import ./wording

pub view Itineraries(survey: Survey) {
  <div class="itineraries">
    for index, chair in survey.plan.chairs() key index {
      route = survey.routes.trays.first_where(it => it.chair == chair) else continue
      name = wording.name_of(survey.plan, chair)
      <ol aria-label="The tray from {name}">
        <li><b>{name}</b></li>
        for position, leg in route.legs key position {
          <li class="stage {leg.flow.name}">
            <span class="leg">{meters(leg.steps())}</span>
            " "
            <span>{wording.name_of(survey.plan, leg.to)}</span>
          </li>
        }
      </ol>
    }
  </div>
}
