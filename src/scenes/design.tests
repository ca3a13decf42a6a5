// Storing outlines and rock classes, and laying them as stretches.
import server/scenarios
import ../main { with_server }
import ../units { Metres }
import ./fixtures { Class, Outline, Place, box, class_three, rectangular }
import ./replies { rows }
import ./site { box_site, new_site }

test "outlines and rock classes are stored, and can't be replaced" with scenarios {
  with_server(() => {
    site = new_site()
    expect site.add_outline(box).status() == 201
    expect site.add_rock_class(class_three).status() == 201
    expect site.add_outline(rectangular("box", width: 8, height: 7)).text_at("error")
      == "name_taken"
    expect site.add_rock_class(Class { ..class_three, price: 900 }).text_at("error") == "name_taken"
    expect site.crew.get("{site.path}/outlines").json_at("items.0.segments.1.to.y") == "6.000"
    expect site.crew.get("{site.path}/rock-classes").json_at("items.0.price") == "200.00"
  })
}

test "a design that makes no sense is refused" with scenarios {
  with_server(() => {
    site = new_site()
    open = Outline { ..box, start: Place { x: -3, y: 0 } }
    expect site.add_outline(open).text_at("error") == "not_closed"
    expect site.add_outline(rectangular("box", width: 8, height: 50.001)).status() == 400
    expect site.add_rock_class(Class { ..class_three, pay_limit: 0.099 }).status() == 400
    expect site.add_rock_class(Class { ..class_three, price: -1 }).status() == 400
  })
}

test "a new rock class's underbreak tolerance is at most 0.1 m" with scenarios {
  with_server(() => {
    site = new_site()
    for underbreak_tolerance in [Metres(2), 0.101, 20] {
      reply = site.add_rock_class(Class { ..class_three, underbreak_tolerance })
      expect reply.status() == 400
      expect reply.text_at("message") == "underbreak_tolerance: must be 0 to 0.1, in metres"
    }

    expect site.crew.get("{site.path}/rock-classes").int_at("items.size") == 0
    widest = Class {
      ..class_three,
      underbreak_tolerance: 0.1,
      overbreak_tolerance: 5,
      pay_limit: 5,
    }

    expect site.add_rock_class(widest).status() == 201
  })
}

test "a stretch takes the place of what it overlaps" with scenarios {
  with_server(() => {
    site = box_site()
    expect site.add_stretch(40, 60, "box", "IV").status() == 201
    expect site.add_stretch(5, 5, "box", "IV").text_at("error") == "no_length"
    expect site.add_stretch(0, 5, "oval", "IV").text_at("error") == "no_outline"
    expect site.add_stretch(0, 5, "box", "V").text_at("error") == "no_rock_class"
    expect rows(site.crew.get("{site.path}/stretches"), "items", ["from", "to", "rock_class"])
      == ["0.000 40.000 III", "40.000 60.000 IV", "60.000 100.000 III"]
  })
}
