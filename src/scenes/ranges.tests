// Which routes refuse a range that has no length, and where that comes among their refusals.
import server/scenarios
import ../main { with_server }
import ./replies { refusal, rows }
import ./site { Site, gallery_site, join }

test "the statement checks its range before the caller, and a draft after" with scenarios {
  with_server(() => {
    (site, outsider) = (gallery_site(), join("bo"))
    _ = site.send(:high, 4)
    statement = "{site.path}/statement?from=4&to=4"
    expect refusal(site.crew.get(statement)) == "400 no_length"
    expect refusal(outsider.get(statement)) == "400 no_length"

    draft = "{site.path}/certificates/draft?from=4&to=4"
    expect refusal(site.crew.get(draft)) == "400 no_length"
    expect refusal(outsider.get(draft)) == "404 not_found"
  })
}

test "sections can be listed for one place, or for a range that runs backward" with scenarios {
  with_server(() => {
    site = gallery_site()
    high = site.send(:high, 4)
    expect rows(site.crew.get("{site.path}/sections?from=4&to=4"), "items", ["id"]) == [high]
    backward = site.crew.get("{site.path}/sections?from=9&to=1")
    expect backward.status() == 200 and backward.int_at("items.size") == 0
  })
}

test "a write checks the caller's role, then its range, and then the rest" with scenarios {
  with_server(() => {
    site = gallery_site()
    by_crew = Site { ..site, engineer: site.crew }
    expect refusal(by_crew.add_stretch(5, 5, "oval", "V")) == "403 not_allowed"
    expect refusal(site.add_stretch(5, 5, "oval", "V")) == "400 no_length"
    expect refusal(site.add_stretch(5, 6, "oval", "V")) == "400 no_outline"

    expect refusal(by_crew.issue(`{"from":5,"to":5}`)) == "403 not_allowed"
    expect refusal(site.issue(`{"from":5,"to":5}`)) == "400 no_length"
  })
}
