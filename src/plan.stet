// An arrangement that's known to be usable. A Plan can only be made here, so every stored room
// keeps the claims below, whichever route changed it.
import server/store
import ./clash { Clash }
import ./fit
import ./grid { Grid }
import ./older_design { NewDesign }
import ./piece { Pieces, max_pieces }
import ./search
import ./walk { Route }

// `routes` is the evidence that each piece on the floor can be reached.
pub type Plan {
  pub readonly grid: Grid,
  pub readonly pieces: Pieces,
  pub readonly routes: Map<Int, Route>,
}
  claim every _, piece in @pieces { piece.at.lift_cm <= piece.design.max_lift_cm }
  claim fit.all_fit(@grid, @pieces)
  claim walk.all_reached(@grid, @pieces, @routes)

pub Plan is store.Row
pub Plan is Equal

// A piece that's on another has its support's route.
pub fn Plan.route_to(self, id: Int) -> Route? { @routes.get(@pieces.get(id)?.at.on else id) }

pub type Verdict = usable(Plan) | clashing(List<Clash>)

pub fn judge(grid: Grid, pieces: Pieces) -> Verdict {
  require pieces.size <= max_pieces
  require every _, piece in pieces { not piece.is_too_high() }

  claim (result is :usable(_)) == is_usable(grid, pieces)
  claim match result {
    :usable(plan) => plan.grid == grid and identical(plan.pieces, pieces)
    :clashing(clashes) => not clashes.is_empty()
  }

  proof fit.fitting_is_keeping_apart(grid, pieces)
  routes = search.routes(grid, pieces)
  stranded = pieces.keys().filter(id => walk.needs_route(pieces[id]) and not routes.has(id))
  clashes = fit.clashes(grid, pieces) + search.explain(grid, pieces, stranded)
  if not clashes.is_empty() { return :clashing(clashes) }
  if not walk.all_reached(grid, pieces, routes) { panic("the search found a route that's no good") }
  :usable(Plan { grid, pieces, routes })
}

// Rules 1 to 3, and that each piece is supported, in their own terms.
pub spec fn is_usable(grid: Grid, pieces: Pieces) -> Bool {
  fit.keep_apart(grid, pieces) and every id, piece in pieces {
    piece.design.kind is :obstacle
      or piece.at.on is not none
      or walk.is_reachable(grid, pieces, id, piece)
  }
}

// A plan keeps those rules, and the routes that it shows are real walks.
pub proof fn every_plan_is_usable(plan: Plan) {
  claim is_usable(plan.grid, plan.pieces)
  claim every id, piece in plan.pieces {
    piece.design.kind is :obstacle
      or (plan.route_to(id) is some(route)
        and plan.pieces.get(piece.at.on else id) is some(goal)
        and walk.is_walk(plan.grid, plan.pieces, route, goal))
  }

  fit.fitting_is_keeping_apart(plan.grid, plan.pieces)
}

// Rule 11. A piece that's on another is wholly on its top, and only a bed with legs is raised.
pub proof fn nothing_is_in_midair(plan: Plan, id: Int) {
  require plan.pieces.has(id)

  spec piece = plan.pieces[id]
  claim if piece.at.on is some(support_id) {
    plan.pieces.get(support_id) is some(support)
      and piece.lies_on(support)
      and piece.at.lift_cm == 0
      and support.at.lift_cm == 0
      and piece.level(plan.pieces) == support.design.height_cm
  }

  claim piece.at.lift_cm <= piece.design.max_lift_cm
  claim piece.at.lift_cm == 0 or (piece.design.kind is :bed and piece.design.leg_width > 0)
}

// Rule 9. Wherever new furniture and the other pieces are put, its route doesn't end behind one of
// them. If it's on another piece, the route leads to that, and it's as tall as the two together.
pub proof fn new_furniture_is_never_walled_in(plan: Plan, id: Int, design: NewDesign) {
  require plan.pieces.get(id)?.design == design, design.kind is :furniture

  claim plan.route_to(id) is some(route)
    and route.last() is some(end)
    and plan.pieces.get(plan.pieces[id].at.on else id) is some(goal)
    and plan.pieces[id].level(plan.pieces) is some(level)
    and every _, other in plan.pieces {
      not older_design.is_reached_through(plan.grid, end, goal, level + design.height_cm, other)
    }

  every_plan_is_usable(plan)
  nothing_is_in_midair(plan, id)
  spec goal_id = plan.pieces[id].at.on else id
  spec piece = plan.pieces[goal_id]
  spec z = piece.design.clear.from_cm
  prove every other_id, other in plan.pieces {
    every x: Int, y: Int {
      if other_id != goal_id and other.fills(plan.pieces, x, y, z) {
        not piece.needs_clear(plan.pieces, x, y, z)
      }
    }
  } by {
    prove fit.keeps_out_of(plan.pieces, other, piece)
  }

  spec route = plan.routes[goal_id]
  spec end = route[route.size - 1]
  prove piece.level(plan.pieces) == 0 and piece.at.lift_cm == 0
  prove walk.is_at_piece(plan.grid, end.x, end.y, piece)
  if older_design.has_overhead_front(piece.design) {
    prove not older_design.walls_in_new_furniture(plan.grid, plan.pieces, end, goal_id)
  } else {
    prove every _, other in plan.pieces {
      not older_design.is_reached_through(plan.grid, end, piece, piece.design.height_cm, other)
    }
  }
}
