import fields
import icons { Icon }
import extra/data_table
import ../drought { dry_record, least_safe_gain }
import ../field { Field }
import ../offers { Offer }
import ../plan { Plan, Sowing, plan_for }
import ../state/finder
import ../state/trial_data
import ../wording { euros, signed_tonnes, tonnes }
import ./forgone_line { ForgoneLine }
import ./marks { Gain }

live current = finder.chosen.current

pub view SowingPlan() {
  live plan = plan_for(trial_data.archive, trial_data.dry_years, finder.chosen)

  <section class="panel stack plan">
    <Summary plan={@plan}/>
    <FieldTable plan={@plan}/>
    <p class="muted basis">
      "Gains are in t/ha over {@current.label}. Worth is hectares × (gain × grain price − seed cost). A wheat qualifies on a field if it has a rank there, gains more than a tie and is worth more than €0."
      if finder.chosen.terms.only_proven {
        " It also needs a dry-year figure there of {signed_tonnes(least_safe_gain)} or better."
      }
    </p>
  </section>
}

view Summary(plan: Plan) {
  live orders = plan.orders()

  <div class="totals" role="status">
    <hgroup>
      if @orders.is_empty() {
        <h2>"There's nothing to order"</h2>
        <p>"Every field keeps {@current.label}, so the plan is worth €0."</p>
      } else {
        <h2>"This plan is worth {euros(plan.worth())}"</h2>
        <p>"That's from {tonnes(plan.extra())} t of extra grain, after paying for the seed."</p>
      }
      if finder.chosen.needs.has_filters() {
        <p class="filtered">
          <Icon name={icons.funnel}/>
          " Filters are set, so a new wheat has to pass them. They're in the Ranking tab."
        </p>
      }
    </hgroup>
    if not @orders.is_empty() {
      <ul class="orders" aria-label="Wheats to order">
        for order in @orders {
          <li>"Order {order.area.with_commas()} ha of "<b>{order.variety.label}</b></li>
        }
      </ul>
    }
  </div>
}

// The table doesn't sort, so a row only has to say which field it is.
data Row { id: Int, field: Text }

Row is fields.Fields

table Column | label: Str {
  field      | "Field"
  wheat      | "Wheat"
  rank       | "Rank"
  gain       | "Gain"
  shared     | "Trials"
  extra      | "Extra grain"
  worth      | "Worth"
  dry_gain   | "Driest years"
}

fn table_column(column: Column) -> data_table.Column {
  match column {
    :field => data_table.column(column.name, column.label, sortable: false)
    :wheat => data_table.column(column.name, column.label, has_data: false)
    :rank | :gain | :shared | :extra | :worth | :dry_gain => {
      data_table.column(column.name, column.label, numeric: true, has_data: false)
    }
  }
}

view FieldTable(plan: Plan) {
  live rows = plan.sowings.map(it => Row { id: it.field.id, field: it.field.name })
  live table = data_table.table(@rows, row => "{row.id}", Column.all.map(table_column))

  <data_table.Table table={@table} label="The plan for each field" class="in-pane sowings">
    view cell(row, name) {
      sowing = plan.sowings.first_where(it => it.field.id == row.id) else return
      column = Column.from_name(name) else panic("the table has no other columns")
      <Cell sowing={sowing} column={column}/>
    }
  </data_table.Table>
}

view Cell(sowing: Sowing, column: Column) {
  match (column, sowing.pick) {
    (:field, _) => <FieldCell field={sowing.field}/>
    (:wheat, _) => <WheatCell sowing={sowing}/>
    (:rank, some(offer)) => "{offer.rank}"
    (:gain, some(offer)) => <Gain gain={offer.gain}/>
    (:shared, some(offer)) => "{offer.shared}"
    (:extra, some(offer)) => "{tonnes(offer.extra)} t"
    (:worth, some(offer)) => <b>{euros(offer.worth)}</b>
    (:dry_gain, some(offer)) => if offer.dry_gain is some(gain) {
      <Gain gain={gain}/>
    } else {
      <span class="muted">"None"</span>
    }
    // A field that keeps its wheat has no figures.
    (_, none) => {}
  }
}

view FieldCell(field: Field) {
  <button
    class="link field-name"
    aria-current={finder.has_several_fields and field.id == finder.chosen_field.id}
    on.click={finder.choose_field(field.id)}
  >
    {field.name}
  </button>
  <small class="muted">" {field.area} ha"</small>
}

view WheatCell(sowing: Sowing) {
  <div class="wheat">
    if sowing.pick is some(offer) { <NewWheat offer={offer}/> } else { <Keeping sowing={sowing}/> }
  </div>
  if sowing.forgone is some(it) { <ForgoneLine forgone={it}/> }
}

view NewWheat(offer: Offer) {
  <b>{offer.variety.label}</b>
  match dry_record(offer.dry_gain) {
    :untried => <Warning text="It has no dry-year figure here."/>
    :fell_behind(_) => <Warning text="It fell behind in the driest years."/>
    :held_up(_) => {}
  }
}

view Keeping(sowing: Sowing) {
  <span class="keeping">"Keep {@current.label}"</span>
  <small class="muted">
    match sowing.reason_to_keep() {
      :nothing_ranked => " Nothing has a rank here."
      :nothing_qualifies => " Nothing qualifies here."
      :limit => " What qualifies here would go over your limit of {finder.chosen.terms.limit.with_noun("new wheat", "new wheats")}."
    }
  </small>
  if not finder.chosen.needs.allow(@current) {
    <Warning text="{@current.label} fails your filters."/>
  }
}

view Warning(text: Str) {
  <small class="warning"><Icon name={icons.triangle_alert}/>" {text}"</small>
}
