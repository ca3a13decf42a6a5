// Any history of surveys, acceptances and redesigns, against a plain list of metres.
import server/scenarios { Reply, kill, start }
import ../main { with_server }
import ../shapes { measured, rectangle }
import ../units { Metres }
import ./fixtures { rectangular }
import ./site { Site, box_site }

// How far the left wall is in and the right wall is out, in a duct that's 1 m wide and 1 m high. So
// each millimetre is a litre in each metre of tunnel.
table Cut  | inward: Int | outward: Int | tolerated: Int | paid: Int | unpaid: Int {
  neat     | 0           | 60           | 60             | 0         | 0
  wide     | 10          | 240          | 100            | 140       | 0
  caved    | 20          | 750          | 100            | 200       | 450
  generous | 0           | 300          | 100            | 200       | 0
  tight    | 30          | 900          | 100            | 200       | 600
}

type Start = Int where 0 <= it <= 4
type Between = List<Cut> where it.size <= 3
type Cuts = (Cut, Between, Cut)  // one at each metre
const duct_length = 8

type Event =
  | survey(Start, Cuts)
  | accepted_survey(Start, Cuts)
  | accept(u8)
  | reclassify(Start)
  | crash

type History = List<Event> where it.size <= 12

// A tight section, with the price of the class that it was judged by. If two classes met there, it
// belongs to the metre of tunnel that had that one.
data Failure { metre: Int, price: Int, belongs_to: Int? }

data ModelSurvey {
  from: Int,
  cuts: List<Cut>,
  price: Int,
  is_accepted: Bool = false,
  later_failures: List<Failure> = [],  // It measures all the earlier ones again.
}

fn ModelSurvey.to(self) -> Int { @from + @cuts.size - 1 }

fn ModelSurvey.skips_failure(self) -> Bool {
  @later_failures.any(it => {
    belongs_elsewhere = it.belongs_to is some(metre) and not (@from <= metre < @to())
    @from <= it.metre <= @to() and not (belongs_elsewhere and it.price != @price)
  })
}

data Model { prices: List<Int> = List.filled(duct_length, 200), surveys: List<ModelSurvey> = [] }

fn Model.is_design_current(self, survey: ModelSurvey) -> Bool {
  @prices[survey.from..survey.to()].all(price => price == survey.price)
}

// The number of the last survey of this metre that's accepted.
fn Model.payer(self, metre: Int) -> Int? {
  found = @surveys.find_last_where(it => it.is_accepted and it.from <= metre < it.to())
  found.map(i => i + 1)
}

// The volumes in litres and the amount in centimes, in the order of `figure_names`.
fn Model.figures(self, metres: [Int]) -> List<Int> {
  var totals = List.filled(6, 0)
  for metre in metres {
    survey = @surveys[(@payer(metre) else continue) - 1]
    for cut in survey.cuts[metre - survey.from..metre - survey.from + 2] {
      excavated = 1000 - cut.inward + cut.outward
      amount = cut.paid * survey.price / 10
      for i, figure in [excavated, cut.inward, cut.tolerated, cut.paid, cut.unpaid, amount] {
        totals[i] += figure / 2
      }
    }
  }

  totals
}

const figure_names: List<Text> = [
  "volumes.excavated",
  "volumes.underbreak",
  "volumes.tolerated_excess",
  "volumes.paid_excess",
  "volumes.unpaid_excess",
  "amount",
]

fn figures(reply: Reply, prefix: Str) -> List<Int> {
  figure_names.map(name => {
    reply.json_at("{prefix}{name}").replace(".", "").to_int() else panic("a figure is a decimal")
  })
}

fn Model.submit(edit self, site: Site, from: Int, drawn: Cuts) {
  cuts: List<Cut> = [drawn.0] + drawn.1 + [drawn.2]
  ids = List.filled_by(cuts.size, i => {
    points = measured(rectangle(-500 + cuts[i].inward, 0, 500 + cuts[i].outward, 1000), 1000)
    site.send(:of(points), Metres(from + i), if i == 0 { "after" } else { "before" })
  })

  for i, cut in cuts {
    (metre, judged_as) = (from + i, from + max(i - 1, 0))
    classes_meet = 0 < metre < duct_length and @prices[metre - 1] != @prices[metre]
    belongs_to = if classes_meet { judged_as } else { none }
    failure = Failure { metre, price: @prices[judged_as], belongs_to }
    if cut is :tight {
      for edit earlier in @surveys { earlier.later_failures.push(failure) }
    }
  }

  survey = ModelSurvey { from, cuts, price: @prices[from] }
  reply = site.add_survey(ids.reversed())
  if @is_design_current(survey) {
    @surveys.push(survey)
    expect reply.int_at("number") == @surveys.size
  } else {
    expect reply.status() == 409
  }
}

fn Model.accept(edit self, site: Site, number: Int) {
  status = site.accept(number).status()
  survey = @surveys.get(number - 1) else {
    expect status == 404
    return
  }

  is_allowed = not survey.is_accepted
    and not survey.cuts.has(:tight)
    and @is_design_current(survey)
    and not survey.skips_failure()
  expect status == if is_allowed { 200 } else { 409 }
  if is_allowed { @surveys[number - 1].is_accepted = true }
}

fn Model.expect_statement(self, site: Site, from: Int, to: Int) {
  reply = site.read_statement("?from={from}&to={to}")
  paid = List.filled_by(to - from, i => from + i).filter(metre => @payer(metre) is not none)
  expect reply.json_at("length") == "{paid.size}.000" and figures(reply, "") == @figures(paid)

  runs = paid.chunks_by(metre => @payer(metre) else 0)
  expect reply.int_at("lines.size") == runs.size
  for i, run in runs {
    expect reply.int_at("lines.{i}.survey") == @payer(run[0])
    expect reply.json_at("lines.{i}.from") == "{run[0]}.000"
    expect reply.json_at("lines.{i}.to") == "{run[0] + run.size}.000"
    expect figures(reply, "lines.{i}.") == @figures(run)
  }
}

fn follow(history: History) {
  with_server(() => {
    site = box_site()
    expect site.add_outline(rectangular("duct", width: 1, height: 1)).status() == 201
    expect site.add_stretch(0, duct_length, "duct", "III").status() == 201

    var model = Model {}
    for event in history {
      match event {
        :survey(from, cuts) => model.submit(site, from, cuts)
        :accepted_survey(from, cuts) => {
          model.submit(site, from, cuts)
          model.accept(site, model.surveys.size)
        }
        :accept(choice) => model.accept(site, Int(choice) % (model.surveys.size + 1) + 1)
        :reclassify(from) => {
          (class, price) = if model.prices[from] == 200 { ("IV", 400) } else { ("III", 200) }
          expect site.add_stretch(from, duct_length, "duct", class).status() == 201
          for metre in from..duct_length { model.prices[metre] = price }
        }
        :crash => {
          kill()
          start([])
        }
      }

      model.expect_statement(site, 0, duct_length)
    }

    // Chance seldom accepts a survey after a later one that overlaps it.
    for number in reverse 1..model.surveys.size + 1 { model.accept(site, number) }
    model.expect_statement(site, 0, duct_length)
    model.expect_statement(site, 2, 5)
  })
}

test "the statement agrees with a plain list of metres" (history: History) with scenarios {
  set_time_limit(5m)
  follow(history)
}

// A quick run draws so few histories that it may have no survey at all.
test "a history with every kind of event" with scenarios {
  follow([
    :survey(0, (:wide, [:caved, :neat], :generous)),
    :accepted_survey(1, (:generous, [], :wide)),
    :crash,
    :accept(0),
    :survey(3, (:wide, [:wide], :caved)),
    :reclassify(4),
    :accepted_survey(4, (:tight, [], :wide)),
    :accepted_survey(4, (:caved, [], :wide)),
  ])
}
