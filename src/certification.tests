// These compare certificates with the words of README.md, on drawn histories of a short tunnel. The
// model counts lengths in steps of 0.25 m, and money in centimes.
import random
import ./billing { Percent }
import ./pricing { Station }
import ./samples
import ./shapes { paying }
import ./state { Survey }
import ./statement { Line }
import ./units { Francs, Metres, SquareMetres }

const steps = 16

// A survey of two sections, whose paid areas are in thousandths. `sent` is its turn in the history.
data Run { from: Int, to: Int, areas: (Int, Int), price: Int, sent: Int, is_accepted: Bool = false }
data Failure { step: Int, sent: Int }
data Entry { from: Int, to: Int, survey: Int, amount: Int }

data Bill {
  lines: List<Entry>,
  taken_back: List<Entry>,
  held: List<Entry>,
  amount: Int,
  total: Int,
  retention: Int,
  retained: Int,
  due: Int,
}

data Model { runs: List<Run> = [], failures: List<Failure> = [], bills: List<Bill> = [] }

fn Run.cost_up_to(self, step: Int) -> Int {
  (length, done) = (@to - @from, step - @from)
  swept = 2 * @areas.0 * done * length + (@areas.1 - @areas.0) * done * done
  litres = (swept + 4 * length) / (8 * length)
  (litres * @price + 500) / 1000
}

// One entry for each run of steps that has the same survey, where 0 is none.
fn Model.entries(self, survey_at: fn(Int) -> Int) -> List<Entry> {
  all_steps = List.filled_by(steps, step => step)
  all_steps.chunks_by(step => survey_at(step)).filter_map(chunk => {
    (from, to, survey) = (chunk[0], chunk[0] + chunk.size, survey_at(chunk[0]))
    run = try @runs.get(survey - 1)
    Entry { from, to, survey, amount: run.cost_up_to(to) - run.cost_up_to(from) }
  })
}

fn Model.payer(self, step: Int) -> Int {
  @runs.find_last_where(it => it.is_accepted and it.from <= step < it.to).map(i => i + 1) else 0
}

fn Model.certified_from(self, step: Int) -> Int {
  @bills.flat_map(it => it.lines).last_where(it => it.from <= step < it.to)?.survey else 0
}

fn Model.is_held(self, line: Entry) -> Bool {
  run = @runs[line.survey - 1]
  @failures.any(it => {
    is_cleared = run.sent > it.sent and min(it.step - run.from, run.to - it.step) <= 2
    line.from <= it.step <= line.to and not is_cleared
  })
}

// The survey that one of these lines would newly certify a step from, or 0.
fn Model.change(self, lines: [Entry], step: Int) -> Int {
  line = lines.first_where(it => it.from <= step < it.to) else return 0
  if line.survey == @certified_from(step) { 0 } else { line.survey }
}

fn Model.bill(self, from: Int, to: Int, new_retention: Int?) -> Bill {
  paid = @entries(step => if from <= step < to { @payer(step) } else { 0 })
  (stopped, free) = (paid.filter(it => @is_held(it)), paid.filter(it => not @is_held(it)))
  lines = @entries(step => @change(free, step))
  taken_back = @entries(step => if @change(free, step) > 0 { @certified_from(step) } else { 0 })
  held = @entries(step => @change(stopped, step))

  amount = lines.sum(it => it.amount) - taken_back.sum(it => it.amount)
  total = @bills.sum(it => it.amount) + amount
  retention = new_retention else @bills.last()?.retention else 0
  retained = (total * retention + 5000) / 10_000
  due = total - retained - @bills.sum(it => it.due)
  Bill { lines, taken_back, held, amount, total, retention, retained, due }
}

// ## The same history, as it's stored

fn place(step: Int) -> Chainage { Metres.units(250 * step - 1000) }

fn as_entry(line: Line) -> Entry {
  pricing.Estimate { from, to, amount, .. } = line.estimate.value
  (first, last) = ((from.units + 1000) / 250, (to.units + 1000) / 250)
  expect place(first) == from and place(last) == to
  Entry { from: first, to: last, survey: line.survey, amount: amount.units }
}

fn Draft.as_bill(self) -> Bill {
  Bill {
    lines: @entries.lines.map(as_entry),
    taken_back: @entries.taken_back.map(as_entry),
    held: @entries.held.map(as_entry),
    amount: @figures.amount.units,
    total: @figures.total.units,
    retention: @figures.retention.units,
    retained: @figures.retained.units,
    due: @figures.due.units,
  }
}

fn Run.survey(self) -> Survey {
  stations = [(@from, @areas.0), (@to, @areas.1)].map(((step, area)) => Station {
    section: "{@sent.zero_pad(3)} {step}",
    chainage: place(step),
    areas: paying(SquareMetres.units(area)),
  })

  Survey { ..samples.survey(stations), price: Francs.units(@price) }
}

fn Model.add_failure(edit self, edit stored: State, failure: Failure) {
  @failures.push(failure)
  section = samples.section(place(failure.step), [:rock_intrudes])
  stored.sections.put(("t", failure.sent.zero_pad(3)), Private("t", section))
}

// Surveys are accepted whatever they leave out, as they may be in older data.
fn Model.accept(edit self, edit stored: State, number: Int) {
  @runs[number - 1].is_accepted = true
  survey = @runs[number - 1].survey()
  stored.surveys.put(("t", number), Private("t", survey))
  samples.pay(edit stored, survey.piece(number))
}

fn Model.issue(edit self, edit stored: State, viewer: Viewer, from: Int, to: Int, retention: Int?) {
  drafted = draft(stored, viewer, place(from), place(to), retention.map(it => Percent.units(it)))
  bill = drafted.as_bill()
  expect bill == @bill(from, to, retention)
  @bills.push(bill)
  expect record(edit stored, viewer, drafted, samples.by_eva) == @bills.size

  if to - from == steps and bill.held.is_empty() {
    expect @bills.sum(it => it.due) + bill.retained
      == statement.between(stored, viewer, place(0), place(steps)).amount.units
  }
}

test "certificates agree with a plain model, and add up to the statement" (seed: Int) {
  var rng = random.new(seed), model = Model {}, stored = samples.staffed()
  viewer = samples.viewer(stored)
  for sent in 0..30 {
    from = rng.below(steps)
    to = from + 1 + rng.below(steps - from)
    retention: Int? = if rng.below(2) == 0 { rng.below(10_001) } else { none }
    match rng.below(10) {
      0 => model.add_failure(edit stored, Failure { step: rng.below(steps + 1), sent })
      1..=3 => {
        areas: (Int, Int) = (rng.below(2000), rng.below(2000))
        model.runs.push(Run { from, to, areas, price: rng.below(30_000), sent })
      }
      4..=6 => {
        waiting = List.filled_by(model.runs.size, i => i).filter(i => not model.runs[i].is_accepted)
        if rng.choice(waiting) is some(i) { model.accept(edit stored, i + 1) }
      }
      7 => model.issue(edit stored, viewer, 0, steps, retention)
      else => model.issue(edit stored, viewer, from, to, retention)
    }
  }
}
