// Where a commissioner enters a town. Once it has been opened, only its populations can change.
import fields
import icons { Icon }
import extra/data_table { DataTable }
import ../../share/entries { Entry }
import ../../share/town { Town }
import ../../src/exercises { Stage }
import ./correction_parts { CorrectPopulation }
import ./exercise_layout { ExerciseLayout }
import ./movable_map { MovableMap }
import ./neighborhood_forms { AddNeighborhood, EditNeighborhood, PasteNeighborhoods }
import ./setup_panel { SetupPanel }
import ./town_map { TownMap, bare_land }

type OpenForm = adding | pasting | editing(Text) | correcting(Text)

view SetupScreen(id: Text) at "/exercises/{id}/setup" in ExerciseLayout {
  live exercise = await Server.exercises.get_to_manage(id)
  live town = @exercise.town
  var open_form: OpenForm? = none

  <div class="workspace">
    <figure class="map-frame">
      if @town.size() == 0 {
        <div class="empty">
          <Icon name={icons.map}/>
          <p>"The map takes shape here as you add neighborhoods and their borders."</p>
        </div>
      } else if @exercise.stage == :setup {
        <MovableMap id={id} town={@town} on.pick={@open_form = :editing(value)}/>
      } else {
        <TownMap town={@town} paints={bare_land(@town)} aria-label="The map"/>
      }
    </figure>
    <SetupPanel exercise={@exercise}>
      <button on.click={@open_form = :adding}><Icon name={icons.plus}/>"Add a neighborhood"</button>
      <button on.click={@open_form = :pasting}>
        <Icon name={icons.clipboard_paste}/>"Paste a list"
      </button>
    </SetupPanel>
  </div>
  <NeighborhoodTable town={@town} stage={@exercise.stage} on.open={@open_form = value}/>
  match @open_form {
    some(:adding) => <AddNeighborhood id={id} town={@town} on.close={@open_form = none}/>
    some(:pasting) => <PasteNeighborhoods id={id} on.close={@open_form = none}/>
    some(:editing(name)) => {
      if @town.neighborhoods.find_where(it => it.name == name) is some(place) {
        <EditNeighborhood
          id={id}
          town={@town}
          entry={Entry(@town, place)}
          on.close={@open_form = none}
        />
      }
    }
    some(:correcting(name)) => {
      if @town.neighborhoods.find_where(it => it.name == name) is some(place) {
        <CorrectPopulation
          key={place}
          exercise={@exercise}
          place={place}
          on.close={@open_form = none}
        />
      }
    }
    none => {}
  }
}

data Row { name: Text, population: Int, borders: Text }
Row is fields.Fields

view NeighborhoodTable(town: Town, stage: Stage, on.open: OpenForm) {
  live rows = town.places().map(place => {
    entry = Entry(town, place)
    Row { name: entry.name, population: entry.population, borders: entry.borders.join(", ") }
  })

  live columns = [
    data_table.column("name", "Neighborhood"),
    data_table.column("population", "People"),
    data_table.column("borders", "Shares a border with", sortable: false, cell_class: "wrap"),
    data_table.actions_column("Actions", width: if stage == :open { 164 } else { 56 }),
  ]
  live table = data_table.table(@rows, row => row.name, @columns)

  <DataTable
    table={@table}
    label="Neighborhoods"
    empty="Add neighborhoods one at a time, or paste them all from a spreadsheet."
  >
    view cell(row, field) {
      match field {
        "population" => "{row.population.with_commas()}"
        "actions" => {
          if stage == :setup {
            <button
              class="ghost icon small"
              aria-label="Edit {row.name}"
              on.click={on.open(:editing(row.name))}
            >
              <Icon name={icons.pencil}/>
            </button>
          } else if stage == :open {
            <button
              class="small"
              aria-label="Correct population of {row.name}"
              on.click={on.open(:correcting(row.name))}
            >
              "Correct population"
            </button>
          }
        }
        else => "{@table.cell_text(row, field)}"
      }
    }
  </DataTable>
}
