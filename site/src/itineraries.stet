// Each tray's stops in order, with the distance between them.
import ./grid { meters }
import ./survey { Survey }
import ./wording

pub view Itineraries(survey: Survey) {
  <div class="itineraries">
    for index, route in survey.routes.trays key index {
      name = wording.name_of(survey.plan, route.chair)
      <ol aria-label="The tray from {name}">
        <li><b>{name}</b></li>
        for position, leg in route.legs key position {
          <li class="stage {leg.flow.name}">
            <span class="leg">{meters(leg.steps())}</span>
            " "
            <span>{wording.name_of(survey.plan, leg.to)}</span>
          </li>
        }
      </ol>
    }
  </div>
}
