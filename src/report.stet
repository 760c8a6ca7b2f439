// Lays out the comparison of the rules.
import unicode { Align }
import ./events { Refusal }
import ./plan { Plan, Positive }
import ./summary { Doses, Standby, Summary }

pub fn render(plan: Plan, summaries: [Summary], seed: Int, days: Positive) -> Text {
  heading = "{days.with_noun("day", "days")} from seed {seed}. Counts are for an average day.\n"
  sections = [
    heading,
    overview(summaries, days),
    winners(summaries),
    extremes(summaries),
    people(plan, summaries, days),
    standby(summaries, days),
    doses(plan, summaries, days),
  ]

  sections.filter(section => not section.is_empty()).join("\n")
}

fn overview(summaries: [Summary], days: Positive) -> Text {
  rows = summaries.map(summary => {
    given = summary.given()
    discarded = summary.discarded()
    row(summary, [
      per_day(given, days),
      summary.waits.mean().map(mean => "{mean.to_fixed(1)} min") else "-",
      per_day(discarded, days),
      percent(discarded, given + discarded),
      per_day(summary.turned_away.total(), days),
    ])
  })

  columns(["Rule", "Vaccinated", "Mean wait", "Discarded", "Waste", "Turned away"], rows)
}

fn winners(summaries: [Summary]) -> Text {
  rows: List<List<Text>> = [
    ["Shortest wait:", lowest(summaries, summary => summary.waits.mean())],
    ["Fewest discarded:", lowest(summaries, summary => F64(summary.discarded()))],
    ["Fewest turned away:", lowest(summaries, summary => F64(summary.turned_away.total()))],
  ]

  unicode.format_table(rows, [])
}

// Names every rule that has the lowest score.
fn lowest(summaries: [Summary], score: fn(Summary) -> F64?) -> Text {
  best = summaries.filter_map(summary => score(summary)).min_by(value => value) else return "-"
  names = summaries.filter(summary => score(summary) == best).map(summary => summary.rule)
  if names.size > 1 and names.size == summaries.size { "all the same" } else { names.join("; ") }
}

fn extremes(summaries: [Summary]) -> Text {
  rows = summaries.map(summary => {
    waits = [90, 100].map(share => summary.waits.percentile(share).map(n => "{n} min") else "-")
    row(summary, waits + ["{summary.most_discarded}", "{summary.most_turned_away}"])
  })

  columns(["Extremes", "90% within", "Longest wait", "Most discarded", "Most turned away"], rows)
}

table column_title(refusal: Refusal) -> Text {
  :gave_up => "Gave up"
  :no_dose => "No dose"
  :too_few => "Too few"
  :closed  => "At closing"
}

// Only a rule with `last_vials` can turn people away as too few.
fn possible_refusals(plan: Plan) -> List<Refusal> {
  has_last_vials = plan.rules.any(rule => rule.last_vials is not none)
  Refusal.all.filter(refusal => refusal is not :too_few or has_last_vials)
}

// A column for each reason that the plan could give for turning someone away.
fn people(plan: Plan, summaries: [Summary], days: Positive) -> Text {
  refusals = possible_refusals(plan)
  rows = summaries.map(summary => {
    away = summary.turned_away
    averages(summary, refusals.map(refusal => away.count(refusal)) + [away.booked], days)
  })

  columns(["Turned away"] + refusals.map(column_title) + ["Of whom booked"], rows)
}

// This is empty if no rule called anyone.
fn standby(summaries: [Summary], days: Positive) -> Text {
  rows = summaries.filter(summary => summary.standby.called > 0).map(summary => {
    Standby { called, vaccinated, turned_away } = summary.standby
    averages(summary, [called, vaccinated, turned_away], days)
  })

  if rows.is_empty() { return "" }
  columns(["Standby list", "Called", "Vaccinated", "Turned away"], rows)
}

// A table for each product.
fn doses(plan: Plan, summaries: [Summary], days: Positive) -> Text {
  var tables = List<Text>()
  for index, product in plan.products {
    rows = summaries.map(summary => {
      Doses { given, waste, in_stock } = summary.doses[index]
      averages(summary, [given, waste.expired, waste.left_open, waste.unopened, in_stock], days)
    })

    title = "Doses of {product.name}"
    tables.push(columns([title, "Given", "Expired", "Left open", "Unopened", "In stock"], rows))
  }

  tables.join("\n")
}

// The first column holds names, and the others hold numbers.
fn columns(header: List<Text>, rows: List<List<Text>>) -> Text {
  alignments = List.filled_by(header.size, column => if column == 0 { Align.left } else { :right })
  unicode.format_table([header] + rows, alignments)
}

fn row(summary: Summary, cells: List<Text>) -> List<Text> { [summary.rule] + cells }

fn averages(summary: Summary, totals: [Int], days: Positive) -> List<Text> {
  row(summary, totals.map(total => per_day(total, days)))
}

fn per_day(total: Int, days: Positive) -> Text { (F64(total) / F64(days)).to_fixed(1) }

fn percent(part: Int, whole: Int) -> Text {
  if whole == 0 { "-" } else { "{(100.0 * F64(part) / F64(whole)).to_fixed(1)}%" }
}
