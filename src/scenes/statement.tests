// What each length is paid.
import tasks
import server/scenarios
import ../main { with_server }
import ../shapes { measured, rectangle }
import ./site { box_site }

// In class III, a wall that's 200 mm out is paid 120 francs a metre, and one of 300 mm, 240.
const first_split_by_second: List<Text> = [
  "0.000 4.000 1 480.00",
  "4.000 6.000 2 480.00",
  "6.000 10.000 1 480.00",
]

test "a length is paid once, by its latest accepted survey" with scenarios {
  with_server(() => {
    site = box_site()
    (first, second) =
      (site.submit_pair(:wider_by(200), 0, 10), site.submit_pair(:wider_by(300), 4, 6))
    _ = site.submit_pair(:wider_by(300), 0, 20)  // This one is never accepted.
    expect site.read_statement().json_at("amount") == "0.00"
    _ = site.accept(first)
    expect site.paid_lines() == ["0.000 10.000 1 1200.00"]
    _ = site.accept(second)
    expect site.paid_lines() == first_split_by_second
    expect site.read_statement().json_at("amount") == "1440.00"
    expect site.read_statement().json_at("length") == "10.000"
    expect site.read_statement().json_at("volumes")
      == `{"excavated":493.200,"underbreak":0.000,`
        + `"tolerated_excess":6.000,"paid_excess":7.200,"unpaid_excess":0.000}`
    expect site.read_statement("?from=3.5&to=5").json_at("amount") == "300.00"
    expect site.read_statement("?from=5&to=3.5").status() == 400
  })
}

test "each of the statement's totals is that of its own column" with scenarios {
  with_server(() => {
    site = box_site()

    // The left wall is 10 mm in, which passes, and the right one is 650 mm out.
    points = measured(rectangle(-3990, 0, 4650, 6000), 1000)
    _ = site.add_survey(site.send_pair(:of(points), 0, 10))
    _ = site.accept(1)
    site.dig(:wider_by(200), 8, 12)
    expect site.read_statement().json_at("volumes")
      == `{"excavated":611.520,"underbreak":0.480,`
        + `"tolerated_excess":7.200,"paid_excess":12.000,"unpaid_excess":16.800}`
    expect site.read_statement().json_at("amount") == "2400.00"
  })
}

test "a later survey that finds no excess takes the payment away" with scenarios {
  with_server(() => {
    site = box_site()
    for extra in [300, 0] { site.dig(:wider_by(extra), 0, 10) }
    expect site.paid_lines() == ["0.000 10.000 2 0.00"]
  })
}

test "new terms change a length's price only through a new survey" with scenarios {
  with_server(() => {
    site = box_site()
    site.dig(:wider_by(200), 0, 10)
    site.lay("box", "IV", from: 5)
    expect site.paid_lines() == ["0.000 10.000 1 1200.00"]
    site.dig(:wider_by(200), 5, 10)
    expect site.paid_lines() == ["0.000 5.000 1 600.00", "5.000 10.000 2 1200.00"]
  })
}

test "surveys that are accepted at once, in any order, pay the same" with scenarios {
  set_time_limit(120s)
  with_server(() => {
    site = box_site()
    (first, second) =
      (site.submit_pair(:wider_by(200), 0, 10), site.submit_pair(:wider_by(300), 4, 6))
    statuses =
      simulate(only: [], () => tasks.map([second, first, second], it => site.accept(it).status()))
    expect statuses.sorted() == [200, 200, 409]
    expect site.paid_lines() == first_split_by_second
  })
}

// This runs many times, each with a crash, a power loss or a disk fault at a different moment.
test "whatever fails, an acknowledged acceptance is kept, and nothing is paid twice"
    with scenarios {
  set_time_limit(120s)
  with_server(() => {
    site = box_site()
    numbers = [site.submit_pair(:wider_by(200), 0, 10), site.submit_pair(:wider_by(300), 4, 6)]
    replies = simulate(() => tasks.map(numbers, number => site.accept(number)))
    for i, reply in replies {
      retried = site.accept(numbers[i])
      if reply.end is :status(200) { expect retried.text_at("error") == "already_accepted" }
    }

    expect site.paid_lines() == first_split_by_second
  })
}
