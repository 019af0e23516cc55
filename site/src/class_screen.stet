// Every apprentice's progress, and what to plant next.
import extra/data_table { column }
import ../../src/progress { Progress, Supply }
import ./grasp { GraspLegend, KindTile, KindTiles, SituationBadge }
import ./layout { Shell }

view ClassScreen() at "/apprentices" in Shell {
  live class = await Server.progress.class()
  live columns = [
    column("name", "Name"),
    column("situation", "Now", cell_class: "card-top", searchable: false),
    column("kinds_passed", "Kinds passed", searchable: false),
    column("kinds_met", "Kinds met", searchable: false),
    column("kinds", "Which kinds", has_data: false),
    column("boards_done", "Boards", searchable: false),
    column("found", "Faults found", searchable: false),
    column("not_planted", "Not planted", searchable: false),
  ]

  live table = data_table.table(@class.apprentices, it => it.id, @columns, default_sort: "name")

  <title>"Apprentices"</title>
  <header>
    <h1>"Apprentices"</h1>
    <div class="search"><data_table.Search table={@table}/></div>
  </header>
  <data_table.Table
    table={@table}
    label="Apprentices"
    class="class-list"
    empty="There are no apprentices yet. Invite them under People."
  >
    view cell(row, field) {
      match field {
        "name" => <a href="/apprentices/{row.id}">{row.name}</a>
        "situation" => <SituationBadge situation={row.situation}/>
        "kinds" => <KindTiles kinds={row.kinds}/>
        "found" => if row.planted > 0 { "{row.found} of {row.planted}" } else { "–" }
        "not_planted" => if row.not_planted is some(count) { "{count}" } else { "–" }
        else => "{@table.cell_text(row, field)}"
      }
    }
  </data_table.Table>
  if @class.apprentices.size > 10 { <data_table.Footer table={@table}/> }
  <GraspLegend/>
  <section>
    <hgroup>
      <h2>"What to plant next"</h2>
      <p>
        "Someone is waiting for a kind if no board has a fault of that kind that's fresh to her. The most waiting come first, and then the scarcest. Only boards that are ready or out are counted."
      </p>
    </hgroup>
    <ul class="supply">
      for supply in @class.supply.sorted_by(it => shortage_order(it)) {
        <SupplyRow supply={supply}/>
      }
    </ul>
  </section>
}

// A kind that's wanted and is on no board has more yet to pass per board than any other.
fn shortage_order(supply: Supply) -> (Int, Bool, F64) {
  is_lacking = supply.boards == 0 and supply.yet_to_pass > 0
  (-supply.waiting, not is_lacking, -F64(supply.yet_to_pass) / F64(max(supply.boards, 1)))
}

test "with as many waiting, a kind on no board comes first, and then the most yet to pass per board" {
  supplies = [(2, 0), (9, 2), (4, 1), (7, 2), (3, 9_998), (3, 9_999)].map(
    ((yet_to_pass, boards)) => Supply { kind: :open_line, yet_to_pass, waiting: 2, boards }
  )
  expect supplies.reversed().sorted_by(it => shortage_order(it)) == supplies
}

view SupplyRow(supply: Supply) {
  <li>
    <KindTile kind={supply.kind}/>
    <div>
      <strong>{supply.kind.label}</strong>
      <div class="muted">"{supply.yet_to_pass} yet to pass it · {supply.waiting} waiting"</div>
    </div>
    <span class="badge" class.warning={supply.waiting > 0}>
      if supply.boards == 0 {
        "No board in use"
      } else {
        "On {supply.boards.with_noun("board", "boards")}"
      }
    </span>
  </li>
}
