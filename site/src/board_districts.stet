// The board's districts, in a group for each level of cover.
import icons { Icon }
import locale
import ../../src/board { Level, ShownDistrict }

table heading(level: Level) -> Str {
  :uncovered => "No free crew"
  :one_crew  => "Relying on one crew"
  :covered   => "Two or more crews"
}

pub view DistrictGroups(districts: [ShownDistrict]) {
  for level in Level.all key level {
    group = districts.filter(district => district.level == level)
    if group.is_empty() { continue }
    <section class="group level-{level.name}" aria-label={heading(level)}>
      <h2>{heading(level)} <span class="count">"{group.size}"</span></h2>
      <ul class="tiles">
        for district in group { <DistrictTile district={district}/> }
      </ul>
    </section>
  }
}

view DistrictTile(district: ShownDistrict) {
  <li class="tile">
    <strong>{district.name}</strong>
    if not district.crews.is_empty() {
      <small class="call-signs">
        for name in district.crews key name { <span>{name}</span> }
      </small>
    }
    if not district.has_post { <small>"No post reaches it"</small> }
    if not district.coming.is_empty() {
      <small class="coming">
        <Icon name={icons.navigation}/>"{locale.list(district.coming)} on the way"
      </small>
    }
  </li>
}
