// The route that draws a town, for the committee to look at together.
import markup
import server/http { Request, Response, SignedIn }
import server/page
import server/verbs { Verbs }
import ./access
import ./grid { Block, blocks }
import ./measures
import ./population { Estate }
import ./state { database, State }
import ./town { Town }

pub fn add_routes(edit router: http.Router<Text>) {
  router.read("GET /games/:id/towns/:member/map", show)
}

const style: Html = embed "map_style.html"
const side = 90  // Of a block, in pixels.

pub fn map_for(state: State, member_id: Str, id: Str, name: Str) -> Html {
  membership = access.membership(state, member_id, id)
  estates = state.world_of(membership.game_id).population.estates
  draw("{membership.game.name}: {name}", membership.town_of(state, name), estates)
}

fn show(caller: SignedIn<Text>, request: Request, id: Str, member: Str) -> Response {
  page.html(200, database.read(request, state => map_for(state, caller.id, id, member)))
}

fn draw(title: Str, town: Town, estates: [Estate]) -> Html {
  heading = "{title}, year {town.year()}"
  squares = blocks.map(block => draw_block(town, block, estates))
  boundaries = blocks.flat_map(block => draw_boundaries(town, block))
  """
    <!doctype html><meta charset="utf-8"><title>{heading}</title>{style}<h1>{heading}</h1>
    <svg viewBox="0 0 {grid.columns * side} {grid.rows * side}">{squares}{boundaries}</svg>
    <p>A block shows how many pupils live there, and in brackets how many of them are finishing at
    another school. A school shows its pupils and places, in red if it's crowded.</p>
    """
}

fn draw_block(town: Town, block: Block, estates: [Estate]) -> Html {
  // Stepping by the golden angle keeps the schools' colors far apart.
  order_built = town.buildings.schools(town.year()).find(town.areas.school_for(block))
    else panic("every area's school is open")
  hue = (40 + order_built * 137) % 360
  """
    <g transform="translate({block.column() * side} {block.row() * side})">
    <rect class="block" width="{side}" height="{side}" fill="hsl({hue} 60% 86%)"/>
    <text class="name" x="6" y="15">{block}</text>
    {draw_pupils(town, block)}{draw_school(town, block)}
    <text class="coming" x="6" y="84">{next_opening(town, block, estates)}</text></g>
    """
}

fn draw_pupils(town: Town, block: Block) -> Html {
  here = town.roll.pupils.filter((child, _) => child.home == block)
  elsewhere = here.count((_, school) => school != town.areas.school_for(block))
  label = if elsewhere == 0 { "{here.size}" } else { "{here.size} ({elsewhere})" }
  "<text class='pupils' x='45' y='35'>{label}</text>"
}

fn draw_school(town: Town, site: Block) -> Html {
  if not town.areas.has_school(site) { return "" }
  is_crowded = measures.crowding_at(site, town.buildings, town.roll) > 0
  class = if is_crowded { "school crowded" } else { "school" }
  """
    <path class="{class}" d="M10 71V52L45 40L80 52V71Z"/>
    <text class="roll" x="45" y="66">{town.roll.count_at(site)}/{town.buildings.places(site, town.year())}</text>
    """
}

// Names whatever will open next on this block, or is empty if nothing will.
fn next_opening(town: Town, block: Block, estates: [Estate]) -> Text {
  projects = town.buildings.projects.filter(project => project.site == block)
  openings = projects.map(project => (project.opens(), "{project.kind.name}"))
    + estates
      .filter(estate => estate.block == block)
      .map(estate => (estate.opens, "{estate.homes} homes"))
  (year, what) = openings.filter(((opens, _)) => opens > town.year()).min() else return ""
  "{what}, yr {year}"
}

// Each block draws the boundaries on its eastern and southern sides.
fn draw_boundaries(town: Town, block: Block) -> List<Html> {
  var lines = List<Html>()
  for next in block.neighbors() {
    if next.index < block.index or town.areas.school_for(next) == town.areas.school_for(block) {
      continue
    }

    (x, y) = ((block.column() + 1) * side, (block.row() + 1) * side)
    lines.push("<line x1='{next.column() * side}' y1='{next.row() * side}' x2='{x}' y2='{y}'/>")
  }

  lines
}
