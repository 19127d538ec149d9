// The list to work through at the bench.
import browser
import icons { Icon }
import extra/data_table
import ./accuracy
import ./bench_lines { Line }
import ./download
import ./dye { Swatch }
import ./family { max_tubes, stock }
import ./progress
import ./rack
import ./rounding
import ./store
import ./units { volume_text }
import ./wording
import ./worksheet

// Nothing can be sorted or hidden, since parents have to come first and no step may be missed.
fn column(field: Str, label: Str, numeric: Bool = false) -> data_table.Column {
  cell_class: HtmlName? = if field is "tube" | "parent_name" { "wrap" } else { none }
  data_table.column(field, label, sortable: false, numeric: numeric, cell_class: cell_class)
}

const one_page = data_table.Query { page_size: max_tubes }

fn make_again(number: Size) {
  progress.make_again(number)
  Window.focus("made-{number}")
}

pub view Bench() {
  live lines = bench_lines.lines_for(store.plan, store.steps)
  live columns = [
    column("tube", "Tube"),
    column("diluent", "First, {store.plan.diluent}"),
    column("transfer", "Then add"),
    column("parent_name", "From"),
    column("makes", "Makes", numeric: true),
    column("likely_error", "Likely error", numeric: true),
  ]
  live table = data_table.table(@lines, line => "{line.number}", @columns, one_page)
  live stock_step = store.steps[stock]

  <div class="bench stack">
    <header class="page-head">
      <hgroup>
        <h2>
          "{@stock_step.tube.name}, {store.plan.strength_text(@stock_step.tube.concentration)}"
        </h2>
        <p>"Work from the top, and mix each tube before you draw from it."</p>
      </hgroup>
      <button
        class="ghost"
        on.click={Files.download(File([download.as_csv(store.plan)], "bench-list.csv"))}
      >
        <Icon name={icons.download}/>"Download CSV"
      </button>
      <button class="primary" on.click={Window.print()}><Icon name={icons.printer}/>"Print"</button>
    </header>
    <Supplies/>
    if @stock_step.flags.has(:stock_short) {
      <p class="alert danger">{wording.stock_short_text(@stock_step, store.plan)}</p>
    }
    <data_table.Table
      table={@table}
      label="Bench list"
      empty="Add some tubes to the plan, and their steps will be here."
    >
      view cell(line, field) { <Cell line={line} field={field}/> }
    </data_table.Table>
    if not rack.is_clear(store.plan.family) {
      <div class="row tally">
        <progress aria-label="Tubes made" value={progress.made_count} max={@lines.size}></progress>
        <span role="status">"{progress.made_count} of {@lines.size} made"</span>
        <button class="ghost small" on.click={store.start_without_ticks(store.plan)}>
          "Clear ticks"
        </button>
      </div>
    }
    <p class="footnote">
      "Errors build up from the stock, which is taken to be exact. The likely error treats the measurements as independent. At worst, every one is off by its pipette's whole tolerance."
    </p>
  </div>
}

view Supplies() {
  live vessels = bench_lines.vessels_to_set_out(store.steps)

  <dl class="supplies card">
    <div><dt>"Stock"</dt><dd>{volume_text(store.steps[stock].recipe.make)}</dd></div>
    <div>
      <dt>{store.plan.diluent}</dt>
      <dd>{volume_text(rounding.tidy_up(worksheet.total_diluent(store.steps)))}</dd>
    </div>
    <div>
      <dt>"Largest likely error"</dt>
      <dd>
        {worksheet.largest_error(store.steps).map(it => accuracy.error_text(it)) else "unknown"}
      </dd>
    </div>
    <div class="vessels">
      <dt>"Set out"</dt>
      <dd>
        if @vessels.is_empty() { "Nothing" } else { {@vessels.join(", ")} }
      </dd>
    </div>
  </dl>
}

view Cell(line: Line, field: Str) {
  match field {
    // It isn't a label, since a click on the words, as to copy them, mustn't tick or untick.
    "tube" => <div class="labeled" class.made={line.is_made}>
      <input
        type="checkbox"
        id="made-{line.number}"
        aria-label="Made tube {line.number}"
        checked={line.is_made}
        on.change={progress.set_made(line.number, checked)}
      />
      <Swatch family={store.plan.family} at={line.number}/>
      <div class="figure">
        <strong id="name-{line.number}">"{line.tube}, {line.concentration}"</strong>
        <small>{line.vessel}</small>
        if not line.warnings.is_empty() {
          <small class="warnings"><Icon name={icons.triangle_alert}/>{line.warnings}</small>
        }
      </div>
    </div>
    "diluent" => <Figure main={line.diluent} note={line.diluent_tool}/>
    "transfer" => <Figure main={line.transfer} note={line.transfer_tool}/>
    "parent_name" => <div class="labeled">
      <Swatch family={store.plan.family} at={line.parent_number}/>{line.parent_name}
    </div>
    "makes" => <div>
      <div class="amount">{line.makes}</div>
      if line.is_made {
        <button
          class="small again"
          aria-describedby="name-{line.number}"
          on.click={make_again(line.number)}
        >
          "Make again"
        </button>
      }
    </div>
    else => <div class="figure">
      <span>{line.likely_error}</span>
      if line.worst_error != line.likely_error {
        <small class="amount">"at worst {line.worst_error}"</small>
      }
    </div>
  }
}

view Figure(main: Str, note: Str) {
  <div class="figure"><strong class="amount large">{main}</strong><small>{note}</small></div>
}
