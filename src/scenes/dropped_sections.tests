// The paid sections that a survey would discard, which stop its acceptance.
import tasks
import server/scenarios
import ../main { with_server }
import ./replies { listed }
import ./site { gallery_site }

// ## Sections that were sent

test "figures that were replaced don't come back" with scenarios {
  with_server(() => {
    site = gallery_site()
    highs = site.send_pair(:high, 0, 4)
    expect site.put_forward(highs).status() == 200 and site.amount() == "400.00"
    lows = site.send_pair(:low, 0, 4)
    expect site.put_forward(lows).status() == 200 and site.amount() == "160.00"
    expect site.dropped_by(highs) == lows

    again = site.send(:high, 4)
    expect site.dropped_by([highs[0], again]) == [lows[0]]
    expect site.put_forward([lows[0], again]).status() == 200 and site.amount() == "280.00"
    for accepted in [1, 2, 5] {
      expect listed(site.read_survey(accepted), "dropped_sections").is_empty()
    }
  })
}

test "old figures don't come back over a shorter or a longer survey" with scenarios {
  with_server(() => {
    site = gallery_site()
    is_shorter = each(true, false)
    highs = if is_shorter { site.send_pair(:high, 0, 4) } else { site.send_pair(:high, 1, 3) }
    _ = site.put_forward(highs)
    lows = if is_shorter { site.send_pair(:low, 1, 3) } else { site.send_pair(:low, 0, 4) }
    _ = site.put_forward(lows)
    expect site.amount() == if is_shorter { "280.00" } else { "160.00" }
    expect site.dropped_by(highs) == lows
  })
}

test "replaced sections can come back between newer ones" with scenarios {
  with_server(() => {
    site = gallery_site()
    highs = site.send_pair(:high, 0, 0.5) + site.send_pair(:high, 3.5, 4)
    expect site.put_forward(highs).status() == 200 and site.amount() == "400.00"
    lows = site.send_pair(:low, 0, 4)
    expect site.put_forward(lows).status() == 200 and site.amount() == "160.00"
    expect site.put_forward(lows + highs[1..3]).status() == 200 and site.amount() == "370.00"
  })
}

test "a paid section is replaced only by a newer one that's nearest to it" with scenarios {
  with_server(() => {
    site = gallery_site()
    (first, low, last) = (site.send(:high, 0), site.send(:low, 2), site.send(:high, 4))
    expect site.put_forward([first, last]).status() == 200 and site.amount() == "400.00"
    expect site.put_forward([first, low, last]).status() == 200 and site.amount() == "280.00"
    expect site.dropped_by([first, last]) == [low]
    expect site.put_forward([first, site.send(:high, 4)]).status() == 200
    expect site.amount() == "400.00"
  })
}

test "a survey that takes over no length drops nothing" with scenarios {
  with_server(() => {
    site = gallery_site()
    (highs, lows) = (site.send_pair(:high, 0, 4), site.send_pair(:low, 0, 4))
    for sections in [highs, lows] { _ = site.add_survey(sections) }
    for number in [2, 1] { expect site.accept(number).status() == 200 }
    expect site.amount() == "160.00"
    expect site.put_forward([highs[1], site.send(:high, 8)]).status() == 200
    expect site.amount() == "560.00"
  })
}

test "of two acceptances at once, the second is judged by what the first left" with scenarios {
  set_time_limit(120s)
  with_server(() => {
    site = gallery_site()
    (highs, lows) = (site.send_pair(:high, 0, 4), site.send_pair(:low, 0, 4))
    for sections in [lows, highs] { _ = site.add_survey(sections) }
    statuses = simulate(only: [], () => tasks.map([1, 2], it => site.accept(it).status()))
    expect statuses == [200, 409] or statuses == [200, 200]
    expect site.amount() == if statuses[1] == 200 { "400.00" } else { "160.00" }
    expect listed(site.read_survey(2), "dropped_sections")
      == if statuses[1] == 200 { [] } else { lows }
  })
}

// ## Sections that were reassessed

test "figures that were replaced don't come back by being reassessed" with scenarios {
  with_server(() => {
    site = gallery_site()
    var highs = site.send_pair(:high, 0, 4)
    _ = site.put_forward(highs)
    lows = site.send_pair(:low, 0, 4)
    _ = site.put_forward(lows)
    for class in ["B", "A"] {
      site.lay("gallery", class)
      highs = site.reassess_all(highs)
      expect site.dropped_by(highs) == lows
    }

    // Nor once the paid sections are reassessed ones too.
    site.lay_q()
    paid = site.reassess_all(lows)
    expect site.put_forward(paid).status() == 200 and site.amount() == "120.00"
    expect site.dropped_by(site.reassess_all(highs)) == paid
  })
}

test "a paid section isn't replaced by reassessing its neighbours" with scenarios {
  with_server(() => {
    site = gallery_site()
    low = site.send(:low, 2)
    highs = site.send_pair(:high, 0, 4)
    _ = site.put_forward(highs + [low])
    site.lay_q()
    ends = site.reassess_all(highs)
    expect site.dropped_by(ends) == [low]
    expect site.put_forward(ends + site.reassess_all([low])).status() == 200
    expect site.amount() == "240.00"
  })
}

test "repricing part of a paid span can need a scan to be sent again" with scenarios {
  with_server(() => {
    site = gallery_site()
    (first, middle, last) = (site.send(:high, 0), site.send(:high, 2), site.send(:high, 4))
    expect site.put_forward([first, last]).status() == 200 and site.amount() == "400.00"
    site.lay_q(to: 2)
    reassessed = site.reassess_all([first]) + site.reassess_all([middle], `{"side":"before"}`)
    expect site.dropped_by(reassessed) == [last]
    expect site.put_forward([reassessed[0], site.send(:high, 2, "before")]).status() == 200
    expect site.amount() == "380.00"
  })
}

test "newer points replace a paid section, whenever they or their neighbours are reassessed"
    with scenarios {
  with_server(() => {
    site = gallery_site()
    (first, low, last) = (site.send(:high, 0), site.send(:low, 2), site.send(:high, 4))
    _ = site.put_forward([first, low, last])
    newer = site.send(:high, 4)
    site.lay_q()
    expect site.put_forward(site.reassess_all([newer, first])).status() == 200
    expect site.amount() == "360.00"
  })
}

test "a later measurement replaces old points that were reassessed after it" with scenarios {
  with_server(() => {
    site = gallery_site()
    highs = site.send_pair(:high, 0, 4)
    site.lay_q()
    lows = site.send_pair(:low, 0, 4)
    _ = site.add_survey(lows)
    reassessed = site.reassess_all(highs)
    _ = site.add_survey(reassessed)
    for number in [2, 1] { expect site.accept(number).status() == 200 }
    expect site.amount() == "360.00"
    expect site.put_forward(lows).status() == 200 and site.amount() == "120.00"
    expect site.dropped_by(reassessed) == lows
  })
}

test "a paid section's own points can be used as they are, once the design is back" with scenarios {
  with_server(() => {
    site = gallery_site()
    highs = site.send_pair(:high, 0, 4)
    site.lay_q()
    expect site.put_forward(site.reassess_all(highs)).status() == 200 and site.amount() == "360.00"
    site.lay("gallery", "A")
    expect site.put_forward(highs).status() == 200 and site.amount() == "400.00"
  })
}
