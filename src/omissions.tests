// These compare both lists with the words of README.md, on drawn histories of a short tunnel. The
// model knows a section's age by its place in a list, and counts lengths in steps of 0.25 m.
import random
import ./samples
import ./state { Design, Side }

const last_step = 8

type Terms = usual | other_outline | other_class

// One that was reassessed has the place of its `source`.
data Sent { step: Int, is_failed: Bool, terms: Terms, side: Side?, source: Int? = none }

// Sections are by their place in `World.sent`, in order along the tunnel.
data Run { sections: List<Int>, is_accepted: Bool }

data World { sent: List<Sent>, runs: List<Run> }

fn World.step(self, section: Int) -> Int { @sent[section].step }

// The section that its points came with.
fn World.original(self, section: Int) -> Int {
  @original(@sent[section].source else return section)
}

fn World.covers(self, run: Run, step: Int) -> Bool {
  @step(run.sections[0]) <= step < @step(run.sections[run.sections.size - 1])
}

fn World.in_order(self, is_listed: fn(Int) -> Bool) -> List<Int> {
  List.filled_by(@sent.size, i => i).filter(is_listed).sorted_by(it => @step(it))
}

fn World.unresolved_failures(self, run: Run) -> List<Int> {
  (from, to) = (@step(run.sections[0]), @step(run.sections[run.sections.size - 1]))
  @in_order(section => {
    Sent { step, is_failed, terms, side, .. } = @sent[section]
    away: Side = if step == from { :before } else { :after }
    is_excepted = (step == from or step == to) and side == away and terms is not :usual
    is_cleared = run.sections.any(it => {
      has_newer_points = @original(it) > @original(section)
      is_later_verdict = @original(it) == @original(section) and it > section
      (has_newer_points or is_later_verdict) and (@step(it) - step).abs() <= 2
    })

    is_failed
      and not run.sections.has(section)
      and from <= step <= to
      and not is_excepted
      and not is_cleared
  })
}

fn World.has_points(self, run: Run, section: Int) -> Bool {
  run.sections.any(it => @original(it) == @original(section))
}

fn World.is_replaced(self, section: Int, run: Run, other: Run) -> Bool {
  for distance in 0..=last_step {
    as_near = run.sections.filter(it => (@step(it) - @step(section)).abs() == distance)
    newest = as_near.map(it => @original(it)).max() else continue
    return newest > @original(section) and not @has_points(other, newest)
  }

  panic("a run has sections")
}

fn World.dropped_sections(self, index: Int) -> List<Int> {
  run = @runs[index]
  var dropped = Set<Int>()
  for step in 0..last_step {
    payer = @runs.find_last_where(it => it.is_accepted and @covers(it, step)) else continue
    if payer >= index or not @covers(run, step) { continue }
    other = @runs[payer]
    end = other.sections.count(it => @step(it) <= step)
    for section in other.sections[end - 1..end + 1] {
      if not @has_points(run, section) and not @is_replaced(section, run, other) {
        dropped.add(section)
      }
    }
  }

  @in_order(it => dropped.has(it))
}

// Its surveys are accepted whatever they leave out, as they may be in older data.
fn World.drawn(seed: Int) -> World {
  var rng = random.new(seed)
  var sent = List.filled_by(16, _ => {
    terms: Terms = match rng.below(8) {
      0 => :other_outline
      1 => :other_class
      else => :usual
    }

    side: Side? = match rng.below(3) {
      0 => :before
      1 => :after
      else => none
    }

    Sent { step: rng.below(last_step + 1), is_failed: rng.below(3) == 0, terms, side }
  })

  // From none of them to about half are reassessed.
  for _ in 0..rng.below(12) {
    later = 1 + rng.below(sent.size - 1)
    sent[later].source = rng.below(later)
  }

  for i in 0..sent.size { sent[i].step = sent[sent[i].source else continue].step }

  var runs = List<Run>()
  for _ in 0..8 {
    var sections = List.filled_by(2 + rng.below(4), _ => rng.below(sent.size))
    sections.retain(it => sent[it].terms is :usual)
    sections.sort_by(it => sent[it].step)
    sections.dedup_by(it => sent[it].step)
    if sections.size >= 2 { runs.push(Run { sections, is_accepted: rng.below(2) == 0 }) }
  }

  World { sent, runs }
}

// ## The same world, as it's stored

fn id_of(section: Int) -> Text { section.zero_pad(32) }
fn World.chainage(self, section: Int) -> Chainage { Metres.units(250 * @step(section) - 1000) }

fn World.original_id(self, section: Int) -> Text? {
  @sent[section].source.map(source => id_of(@original(source)))
}

table design_of(terms: Terms) -> Design {
  :usual         => samples.design
  :other_outline => Design { ..samples.design, outline: "box" }
  :other_class   => Design { ..samples.design, rock_class: "IV" }
}

fn World.survey(self, run: Run) -> Survey {
  stations = run.sections.map(it => {
    Station { ..samples.station(id_of(it), @chainage(it)), original: @original_id(it) }
  })

  failing_sections = run.sections.filter(it => @sent[it].is_failed).map(id_of)
  Survey { ..samples.survey(stations), failing_sections }
}

fn World.stored(self) -> State {
  var stored = samples.staffed()
  for i, sent in @sent {
    section = Section {
      ..samples.section(@chainage(i), if sent.is_failed { [:rock_intrudes] } else { [] }),
      design: design_of(sent.terms),
      reassessed_from: sent.source.map(id_of),
      original: @original_id(i),
      side: sent.side,
    }

    // The tunnels on either side of it in the index have a failure at the same place.
    stored.sections.put(("t", id_of(i)), Private("t", section))
    for tunnel in ["s", "u"] {
      stored.sections.put((tunnel, "other {i}"), Private(tunnel, Section {
        ..section,
        faults: [:gap_too_wide],
      }))
    }
  }

  for i, run in @runs {
    survey = @survey(run)
    stored.surveys.put(("t", i + 1), Private("t", survey))
    if run.is_accepted { samples.pay(edit stored, survey.piece(i + 1)) }
  }

  stored
}

fn World.omissions(self, sections: [Int]) -> List<Omission> {
  sections.map(it => Omission { chainage: @chainage(it), section: id_of(it) })
}

test "both lists agree with a plain model" (seed: Int) {
  world = World.drawn(seed)
  stored = world.stored()
  viewer = samples.viewer(stored)
  for i, run in world.runs {
    survey = world.survey(run)
    expect unresolved_failures(stored, viewer, survey)
      == world.omissions(world.unresolved_failures(run))
    expect dropped_sections(stored, viewer, i + 1, survey)
      == world.omissions(world.dropped_sections(i))
  }
}
