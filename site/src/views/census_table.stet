import extra/data_table { column }
import ../rules/census { census }
import ../rules/cluster { Ending }
import ../studio

table explanation(ending: Ending, has_cramped_ledge: Bool, offers_lean: Bool) -> Str {
  :complete  | _     | _     => ""
  :no_seats  | false | true  => "No ledge is wide enough for a bud. Let buds lean, widen a ledge, or narrow the foot."
  :no_seats  | false | false => "No ledge is wide enough for a bud. Draw one, or narrow the foot."
  :no_seats  | true  | _     => "No ledge has room for a bud. Open up one that has no headroom, or draw another."
  :too_small | _     | _     => "The next generation would be too small to draw."
  :too_many  | _     | _     => "The next generation would be too many to draw."
}

pub view CensusTable() {
  live columns = [
    column("generation", "Generation", sortable: false),
    column("left", "Left", sortable: false, numeric: true),
    column("center", "Center", sortable: false, numeric: true),
    column("right", "Right", sortable: false, numeric: true),
  ]
  live tallies = census(studio.cluster)
  live table = data_table.table(@tallies, tally => "{tally.generation}", @columns)

  <section class="census">
    <h2>{studio.cluster.spire_count().with_noun("spire", "spires")}</h2>
    <data_table.Table table={@table} label="Spires in each generation" cards={false}>
      view cell(tally, field) {
        if field == "generation" {
          <span class="swatch generation-{tally.generation}"></span>
          if tally.generation == 0 { "Tower" } else { "{tally.generation}" }
        } else {
          "{@table.cell_text(tally, field)}"
        }
      }
    </data_table.Table>
    <p class="muted ending" role="status">
      {explanation(studio.cluster.ending, not studio.cramped.is_empty(), studio.offers_lean)}
    </p>
  </section>
}
