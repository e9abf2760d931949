// The board's districts, in a group for each level of cover.
import icons { Icon }
import locale
import ../../src/board { CrewInTransit, Level, ShownDistrict }

table heading(level: Level) -> Str {
  :uncovered => "No free crew"
  :one_crew  => "Relying on one crew"
  :covered   => "Two or more crews"
}

pub view DistrictGroups(districts: [ShownDistrict], in_transit: [CrewInTransit]) {
  for level in Level.all key level {
    group = districts.filter(district => district.level == level)
    if group.is_empty() { continue }
    <section class="group level-{level.name}" aria-label={heading(level)}>
      <h2>{heading(level)} <span class="count">"{group.size}"</span></h2>
      <ul class="tiles">
        for district in group {
          <DistrictTile district={district} in_transit={in_transit}/>
        }
      </ul>
    </section>
  }
}

view DistrictTile(district: ShownDistrict, in_transit: [CrewInTransit]) {
  <li class="tile">
    <strong>{district.name}</strong>
    if not district.crews.is_empty() {
      <small class="call-signs">
        for name in district.crews key name { <span>{name}</span> }
      </small>
    }
    if not district.has_post { <small>"No post reaches it"</small> }
    for transit in in_transit if district.coming.has(transit.crew) {
      if transit.is_overdue {
        <small class="coming overdue">
          <Icon name={icons.triangle_alert}/>"{transit.crew} overdue"
        </small>
      } else {
        <small class="coming">
          <Icon name={icons.navigation}/>
          <span>"{transit.crew} due at " <span class="when">{due_time(transit)}</span></span>
        </small>
      }
    }
  </li>
}

pub fn due_time(transit: CrewInTransit) -> Text {
  "{locale.moment_time(transit.due)}{if transit.is_guess { " (a guess)" } else { "" }}"
}
