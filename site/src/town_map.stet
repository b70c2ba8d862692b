// The picture of a town that every screen uses. Whatever can be done by pointing at it can also be
// done from a list beside it.
import viewport
import ../../share/geometry { Point, map_height, map_width }
import ../../share/plan { Plan }
import ../../share/town { Place, Town }
import ./shapes { Shapes }

pub type Mark = ordinary | chosen | offered | stranded

// What's written under a name. `brief` has no population, and is for where the name needs the room.
pub data Note { full: Text = "", brief: Text = "" }

// A note that's the same on any screen.
pub fn Note.new(text: Str) -> Note { Note { full: text, brief: text } }

// How one neighborhood is drawn. With no hue it's bare land, and `strength` runs from 0 to 1.
pub data Paint {
  note: Note = Note {},
  hue: Int? = none,
  strength: F64 = 0.6,
  mark: Mark = :ordinary,
  is_filled_in: Bool = false,
}

const hues: [Int] = [270, 150, 75, 340, 195, 115, 40, 305, 240, 10]

// The color of a district, or of any other numbered group.
pub fn hue(number: Int) -> Int { hues[number.floor_mod(hues.size)] }

pub fn bare_land(town: Town) -> List<Paint> {
  town.neighborhoods.map(it => Paint { note: Note { full: it.population.with_commas() } })
}

// The notes give each district's number, since not everyone can tell the colors apart.
pub fn district_paints(town: Town, plan: Plan) -> List<Paint> {
  var paints = bare_land(town)
  for district, places in plan.districts {
    for place in places {
      number = "D{district + 1}"
      paints[place] = Paint {
        note: Note { full: "{number} · {paints[place].note.full}", brief: number },
        hue: hue(district),
      }
    }
  }

  for place in plan.filled_in { paints[place].is_filled_in = true }

  paints
}

pub view TownMap(town: Town, paints: List<Paint>, has_labels: Bool = true, on.pick: Place, ...svg) {
  live drawn = Shapes(town)

  <svg class="map" viewBox="0 0 {map_width} {map_height}" role="img" ...>
    if paints.any(paint => paint.is_filled_in) { <Hatching gap={@drawn.spacing / 10.0}/> }
    for place, paint in paints key place {
      outline = @drawn.outlines.get(place) else continue
      points = outline.map(it => "{it.x.to_fixed(1)},{it.y.to_fixed(1)}").join(" ")
      <polygon
        class="land {paint.mark.name}"
        class.colored={paint.hue is not none}
        style.--hue="{paint.hue else 0}"
        style.--strength="{paint.strength}"
        points={points}
        role="presentation"
        data-name={town.name(place)}
        on.click={on.pick(place)}
      />
      if paint.is_filled_in {
        <polygon class="hatched" points={points} fill="url(#hatching)"/>
      }
    }
    for i, (a, b) in @drawn.bridges key i {
      <Bridge from={@drawn.middles[a]} to={@drawn.middles[b]} spacing={@drawn.spacing}/>
    }
    if has_labels {
      for place, paint in paints key place {
        middle = @drawn.middles.get(place) else continue
        <Label name={town.name(place)} paint={paint} at={middle} spacing={@drawn.spacing}/>
      }
    }
  </svg>
}

view Hatching(gap: F64) {
  <defs>
    <pattern
      id="hatching"
      width={gap}
      height={gap}
      patternUnits="userSpaceOnUse"
      patternTransform="rotate(45)"
    >
      <rect class="stripe" width={gap * 0.4} height={gap}/>
    </pattern>
  </defs>
}

// These sizes of text are in the map's units. The largest comes to about 10 pixels on a phone.
const largest_usual_size = 24.0
const largest_phone_size = 26.0

const widest_phone = 640

// How far each line of a name is below the last, and then its note.
table Style | line_step: Literal | note_step: Literal {
  usual     | "1.1em"            | "1.3em"
  enlarged  | "1em"              | "1.15em"
}

// `rows` is how many the name and the note are given, by which the label is centered.
data Lettering { lines: List<Text>, note: Text, size: F64, rows: Int }

fn Lettering.new(style: Style, name: Str, note: Note, usual_size: F64) -> Lettering {
  match style {
    :usual => {
      lines = label_lines(name)
      Lettering { lines, note: note.full, size: usual_size, rows: lines.size + 1 }
    }
    :enlarged => {
      (lines, size) = enlarged(name, usual_size)
      rows = lines.size + if note.brief.is_empty() { 0 } else { 1 }
      Lettering { lines, note: note.brief, size, rows }
    }
  }
}

view Label(name: Text, paint: Paint, at: Point, spacing: F64) {
  live usual_size = min(spacing / 8.2, largest_usual_size)
  live style: Style = if viewport.width <= widest_phone and @usual_size < largest_usual_size {
    :enlarged
  } else {
    :usual
  }

  lettering = Lettering(@style, name, paint.note, @usual_size)
  rows = lettering.rows + if paint.is_filled_in { 1 } else { 0 }

  <text
    class="{paint.mark.name}"
    class.enlarged={@style == :enlarged}
    y={at.y - lettering.size * F64(rows) * 0.55}
    font-size={lettering.size}
  >
    for i, line in lettering.lines key i {
      <tspan x={at.x} dy={@style.line_step}>"{line} "</tspan>
    }
    <tspan x={at.x} dy={@style.note_step} class="note">{lettering.note}</tspan>
    if paint.is_filled_in {
      <tspan x={at.x} dy="1.1em" class="filled-in">" filled in"</tspan>
    }
  </text>
}

// About this many characters fit across a neighborhood.
const line_length = 14

// A name's lines and their size on a phone. A long name can't grow as much as a short one.
fn enlarged(name: Str, usual_size: F64) -> (List<Text>, F64) {
  lines = label_lines(name, length: 9)
  if lines.size > 2 { return (label_lines(name), usual_size) }
  longest = lines.map(line => line.char_count()).max() else 1
  (lines, min(usual_size * (18.0 / F64(longest)).clamp(1.0, 1.7), largest_phone_size))
}

fn label_lines(name: Str, length: Int = line_length) -> List<Text> {
  var lines = List<Text>()
  for word in name.words() {
    if lines.last() is some(line) and line.char_count() + word.char_count() < length {
      lines[lines.size - 1].add(" {word}")
    } else {
      lines.push(word)
    }
  }

  lines
}

expect label_lines("Union Station") == ["Union Station"]
expect label_lines("Upper East Meadow Park") == ["Upper East", "Meadow Park"]
expect enlarged("Union Station", 10.0) == (["Union", "Station"], 17.0)
expect enlarged("Upper East Meadow Park", 10.0) == (["Upper East", "Meadow Park"], 10.0)

// It stops short of each end, to keep clear of the labels.
view Bridge(from: Point, to: Point, spacing: F64) {
  gap = min(0.4, spacing * 0.3 / max(from.distance(to), 1.0))
  (start, end) = (from.toward(to, gap), to.toward(from, gap))

  <line
    class="bridge"
    x1={start.x}
    y1={start.y}
    x2={end.x}
    y2={end.y}
    stroke-width={spacing / 32.0}
    stroke-dasharray="0.1 {spacing / 14.0}"
  />
}
