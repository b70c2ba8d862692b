// Where commissioners go through the submitted proposals.
import fields
import icons { Icon }
import locale
import extra/data_table
import extra/zoomable { Zoomable }
import ../../share/plan { Plan, district_name }
import ../../share/town { Place, Town }
import ../../src/exercises
import ../../src/results { Summary }
import ./exercise_layout { ExerciseLayout }
import ./exercise_parts { people }
import ./town_map { TownMap, district_paints, hue }

view ProposalsScreen(id: Text, by: Text = "") at "/exercises/{id}/proposals" in ExerciseLayout {
  live exercise = await Server.exercises.get(id)
  live summaries = await Server.results.summaries(id)
  live position = @summaries.find_where(it => it.author_id == by) else 0

  if @summaries.get(@position) is some(shown) {
    <div class="workspace">
      <ProposalView id={id} town={@exercise.town} summary={shown}/>
      <ProposalTable id={id} summaries={@summaries} shown_id={shown.author_id}/>
    </div>
  } else {
    <div class="empty">
      <Icon name={icons.inbox}/>
      <h2>"No proposals yet"</h2>
      <p>"A resident's map appears here once they submit it. Drafts stay private."</p>
    </div>
  }
}

view ProposalView(id: Text, town: Town, summary: Summary) {
  live loaded = Server.results.plan_by(id, summary.author_id)
  live plan = if @loaded is some(some(found)) { found } else { Plan {} }

  <div class="stack proposal">
    <figure class="map-frame">
      <figcaption>
        <h2>"{summary.author}'s proposal"</h2>
        if not summary.is_counted {
          <span class="badge warning">"Not counted: account disabled"</span>
        }
        <span class="end">{locale.date_time(summary.submitted_at)}</span>
      </figcaption>
      <Zoomable label="Map">
        <TownMap town={town} paints={district_paints(town, @plan)} aria-label="Its districts"/>
      </Zoomable>
    </figure>
    <ul class="list">
      for district, places in @plan.districts key district {
        <li style.--hue="{hue(district)}">
          <div>
            <strong><span class="swatch"></span>"{district_name(district)} "</strong>
            <small>"{places.map(place => label(town, @plan, place)).sorted().join(", ")} "</small>
          </div>
          <span class="number">{people(town.population(places))}</span>
        </li>
      }
    </ul>
  </div>
}

fn label(town: Town, plan: Plan, place: Place) -> Text {
  if plan.filled_in.has(place) { "{town.name(place)} (filled in)" } else { town.name(place) }
}

data Row { id: Text, author: Text, districts: Int, gap: Int, filled_in: Int, is_counted: Bool }
Row is fields.Fields

view ProposalTable(id: Text, summaries: List<Summary>, shown_id: Text) {
  live rows = summaries.map(it => Row {
    id: it.author_id,
    author: it.author,
    districts: it.populations.size,
    gap: (it.populations.max() else 0) - (it.populations.min() else 0),
    filled_in: it.filled_in,
    is_counted: it.is_counted,
  })

  live columns = [
    data_table.column("author", "Resident", cell_class: "wrap"),
    data_table.column("districts", "Districts", searchable: false),
    data_table.column("gap", "Gap", searchable: false),
    data_table.column("filled_in", "Filled in", searchable: false),
  ]
  live table = data_table.table(@rows, row => row.id, @columns)

  <aside class="stack">
    <hgroup>
      <h2>{summaries.size.with_noun("proposal", "proposals")}</h2>
      <p>"The gap is how many more people the largest district has than the smallest."</p>
      <p>"Filled-in neighborhoods were placed by the app, and not by the resident."</p>
    </hgroup>
    <data_table.Search table={@table}/>
    <data_table.Table table={@table} label="Proposals" cards={false}>
      view cell(row, field) {
        match field {
          "author" => {
            <a
              class="row-link"
              href="/exercises/{id}/proposals?by={row.id}"
              aria-current={if row.id == shown_id { "true" }}
            >
              {row.author}
            </a>
            if not row.is_counted { <small class="muted">" (not counted)"</small> }
          }
          "gap" => "{row.gap.with_commas()}"
          else => "{@table.cell_text(row, field)}"
        }
      }
    </data_table.Table>
    <data_table.Footer table={@table}/>
  </aside>
}
