import fields
import icons { Icon }
import extra/data_table
import ../drought { dry_record, least_safe_gain }
import ../offers { Offer }
import ../plan { Plan, Sowing, plan_for }
import ../state/finder
import ../state/trial_data
import ../wording { euros, signed_tonnes, tonnes }
import ./forgone_line { ForgoneLine }
import ./marks { Gain }

live current = finder.chosen.current

pub view SowingPlan() {
  live plan = plan_for(trial_data.archive, trial_data.dry_years, finder.chosen)

  <section class="panel stack plan">
    <Summary plan={@plan}/>
    <FieldTable plan={@plan}/>
    <p class="muted basis">
      "Gains are in t/ha over {@current.label}. Worth is hectares × (gain × grain price − seed cost). A wheat qualifies on a field if it has a rank there, gains more than a tie and is worth more than €0."
      if finder.chosen.terms.only_proven {
        " It also needs a dry-year figure there of {signed_tonnes(least_safe_gain)} or better."
      }
    </p>
  </section>
}

view Summary(plan: Plan) {
  live orders = plan.orders()

  <div class="totals" role="status">
    <hgroup>
      if @orders.is_empty() {
        <h2>"There's nothing to order"</h2>
        <p>"Every field keeps {@current.label}, so the plan is worth €0."</p>
      } else {
        <h2>"This plan is worth {euros(plan.worth())}"</h2>
        <p>"That's from {tonnes(plan.extra())} t of extra grain, after paying for the seed."</p>
      }
      if finder.chosen.needs.has_filters() {
        <p class="filtered">
          <Icon name={icons.funnel}/>
          " Filters are set, so a new wheat has to pass them. They're in the Ranking tab."
        </p>
      }
    </hgroup>
    if not @orders.is_empty() {
      <ul class="orders" aria-label="Wheats to order">
        for order in @orders {
          <li>"Order {order.area.with_commas()} ha of "<b>{order.variety.label}</b></li>
        }
      </ul>
    }
  </div>
}

// The table doesn't sort, so a row only has to say which field it is.
data Row { id: Int, name: Text }

Row is fields.Fields

view FieldTable(plan: Plan) {
  fn figure(key: Str, label: Str) -> data_table.Column {
    data_table.column(key, label, numeric: true, has_data: false)
  }

  live columns = [
    data_table.column("name", "Field", sortable: false),
    data_table.column("wheat", "Wheat", has_data: false),
    figure("rank", "Rank"),
    figure("gain", "Gain"),
    figure("shared", "Trials"),
    figure("extra", "Extra grain"),
    figure("worth", "Worth"),
    figure("dry_gain", "Driest years"),
  ]
  live rows = plan.sowings.map(it => Row { id: it.field.id, name: it.field.name })
  live table = data_table.table(@rows, row => "{row.id}", @columns)

  <data_table.Table table={@table} label="The plan for each field" class="in-pane sowings">
    view cell(row, column) {
      sowing = plan.sowings.first_where(it => it.field.id == row.id) else return
      <Cell sowing={sowing} column={column}/>
    }
  </data_table.Table>
}

view Cell(sowing: Sowing, column: Str) {
  if column == "name" {
    <button
      class="link field-name"
      aria-current={finder.has_several_fields and sowing.field.id == finder.chosen_field.id}
      on.click={finder.choose_field(sowing.field.id)}
    >
      {sowing.field.name}
    </button>
    <small class="muted">" {sowing.field.area} ha"</small>
  } else if column == "wheat" {
    <div class="wheat">
      if sowing.pick is some(offer) {
        <OfferCell offer={offer} column={column}/>
      } else {
        <Keeping sowing={sowing}/>
      }
    </div>
    if sowing.forgone is some(it) { <ForgoneLine forgone={it}/> }
  } else if sowing.pick is some(offer) {
    <OfferCell offer={offer} column={column}/>
  }
}

view OfferCell(offer: Offer, column: Str) {
  match column {
    "wheat" => {
      <b>{offer.variety.label}</b>
      match dry_record(offer.dry_gain) {
        :untried => <Warning text="It has no dry-year figure here."/>
        :fell_behind(_) => <Warning text="It fell behind in the driest years."/>
        :held_up(_) => {}
      }
    }
    "rank" => "{offer.rank}"
    "gain" => <Gain gain={offer.gain}/>
    "shared" => "{offer.shared}"
    "extra" => "{tonnes(offer.extra)} t"
    "worth" => <b>{euros(offer.worth)}</b>
    else => if offer.dry_gain is some(gain) {
      <Gain gain={gain}/>
    } else {
      <span class="muted">"None"</span>
    }
  }
}

view Keeping(sowing: Sowing) {
  <span class="keeping">"Keep {@current.label}"</span>
  <small class="muted">
    match sowing.reason_to_keep() {
      :nothing_ranked => " Nothing has a rank here."
      :nothing_qualifies => " Nothing qualifies here."
      :limit => " What qualifies here would go over your limit of {finder.chosen.terms.limit.with_noun("new wheat", "new wheats")}."
    }
  </small>
  if not finder.chosen.needs.allow(@current) {
    <Warning text="{@current.label} fails your filters."/>
  }
}

view Warning(text: Str) {
  <small class="warning"><Icon name={icons.triangle_alert}/>" {text}"</small>
}
