// Marks the landings where people are together, and where the open pair will next be.
import ../rules/calendar
import ../rules/hill { Site }
import ../state/preview
import ../state/session
import ./geometry { site_point }

const heart = "M 0 9 C -20 -4 -8 -17 0 -6 C 8 -17 20 -4 0 9 Z"

pub view Hearts() {
  live gatherings =
    hill.sites.filter(site => session.current.residents_on(site, session.tick).size > 1)

  if promised_site() is some(site) and not @gatherings.has(site) {
    <path class="promise" d="M 0 -9 l 9 9 l -9 9 l -9 -9 Z" transform={above(site)}/>
  }
  for site in @gatherings {
    <g class="gathering" transform={above(site)}><path class="heart" d={heart}/></g>
  }
}

fn above(site: Site) -> Text { site_point(site).moved(0.0, -62.0).translation() }

fn promised_site() -> Site? {
  if calendar.outlook(preview.shown, try preview.open_pair) is :meeting(_, site) {
    site
  } else {
    none
  }
}

// The village sends these up once everyone has met.
pub view Lanterns() {
  for lantern in 0..22 {
    <g transform="translate({30 + lantern * 41} {30 + lantern * lantern * 53 % 190})">
      <path
        class="lantern"
        style.animation-delay="{lantern * -7 % 12}s"
        d="M -5 10 l -3 -15 q 8 -9 16 0 l -3 15 Z"
      />
    </g>
  }
}
