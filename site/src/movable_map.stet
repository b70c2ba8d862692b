// The map of a town that's being set up, on which neighborhoods can be dragged or nudged.
import icons { Icon }
import widgets/dialog
import ../../share/geometry { Point, Spot, map_width }
import ../../share/town { Town }
import ../../src/setup
import ./town_map { TownMap, bare_land }

data Drag { name: Text, from: Point, to: Point }

// A shorter drag is taken for a click.
const least_drag = 6.0

// A press that's further than this from every neighborhood is on open water.
const furthest_grab = 150.0

pub view MovableMap(id: Text, town: Town, on.pick: Text) {
  var drag: Drag? = none
  live shown = {
    var moved = copy town
    for call in Server.setup.move.pending { put(edit moved, call.args.name, call.args.spot) }
    if @drag is some(held) { put(edit moved, held.name, held.to.spot()) }
    moved
  }

  fn grab(pointer: Point) {
    nearest = town.neighborhoods.min_by(it => it.spot.point().distance(pointer)) else return
    from = nearest.spot.point()
    if from.distance(pointer) < furthest_grab {
      @drag = Drag { name: nearest.name, from, to: from }
    }
  }

  fn pull(step: Point) {
    if @drag is some(held) { @drag = Drag { ..held, to: held.to.plus(step) } }
  }

  fn let_go() {
    held = @drag.take() else return
    if held.from.distance(held.to) < least_drag {
      on.pick(held.name)
    } else {
      Server.setup.move(id, held.name, held.to.spot())
    }
  }

  fn arrange() {
    detail = "Any neighborhood that was moved by hand will lose its position."
    if await dialog.confirm(
      "Arrange the map from its borders?",
      detail: detail,
      accept: "Arrange it",
    ) {
      await Server.setup.arrange(id)
    }
  }

  <TownMap
    town={@shown}
    paints={bare_land(town)}
    class="movable"
    aria-label="The map"
    on.pointerdown={if event.button == 0 { grab(on_map(event.x, event.y, event.width)) }}
    on.pointermove={pull(on_map(event.dx, event.dy, event.width))}
    on.pointerup={let_go()}
    on.pointercancel={@drag = none}
  />
  <figcaption>
    <span>"Drag a neighborhood to where it really lies, or click to edit it."</span>
    <Nudger town={@shown} on.move={Server.setup.move(id, value.name, value.to.spot())}/>
    <button class="ghost small end" on.click={await arrange()}>"Arrange for me"</button>
  </figcaption>
}

table Direction | step: Point {
  left          | Point { x: -20.0, y: 0.0 }
  up            | Point { x: 0.0, y: -20.0 }
  down          | Point { x: 0.0, y: 20.0 }
  right         | Point { x: 20.0, y: 0.0 }
}

// Moves a neighborhood a step at a time, for someone who can't drag.
view Nudger(town: Town, on.move: Drag) {
  var name = ""
  live chosen = town.neighborhoods.first_where(it => it.name == @name)?.spot

  fn nudge(direction: Direction) {
    from = (@chosen else return).point()
    on.move(Drag { name: @name, from, to: from.plus(direction.step) })
  }

  <div class="row nudger">
    <select aria-label="Neighborhood to move" value={edit @name}>
      <option value="">"Or choose one to move"</option>
      for other in town.neighborhoods.map(it => it.name).sorted() {
        <option value={other}>{other}</option>
      }
    </select>
    for direction in Direction.all {
      <button
        class="ghost icon small"
        aria-label="Move {direction.name}"
        disabled={@chosen is none}
        on.click={nudge(direction)}
      >
        match direction {
          :left => <Icon name={icons.arrow_left}/>
          :up => <Icon name={icons.arrow_up}/>
          :down => <Icon name={icons.arrow_down}/>
          :right => <Icon name={icons.arrow_right}/>
        }
      </button>
    }
  </div>
}

// Converts from pixels on a picture that's `width` wide.
fn on_map(x: F64, y: F64, width: F64) -> Point { Point { x, y }.times(F64(map_width) / width) }

fn put(edit town: Town, name: Str, spot: Spot) {
  for edit neighborhood in town.neighborhoods {
    if neighborhood.name == name { neighborhood.spot = spot }
  }
}
