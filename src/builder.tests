import sim
import tasks
import ./model

// The event that a collision should have, from the spec's words.
fn expected_event(parts: [Part], collision: Int) -> Event {
  var cells = List<u16>(), number = 0
  for index, part in parts {
    for link in 0..part.links {
      source = Source { link: number, bits: part.bits }
      for tick in collision - part.before..=collision + part.after {
        var flags = List<u16>()
        for channel in 0..part.channels {
          sample = model.Sample { channel: model.Channel { part: index, link, channel }, tick }
          cells.push(if sample.is_empty(parts) { 0 } else { source.sample(tick, channel) })
          flags.push(if sample.is_empty(parts) { 0 } else { 1 })
        }

        if not part.link_hits.is_empty() { cells.extend(flags) }
      }

      number += 1
    }
  }

  Event { collision, cells }
}

test "each accepted trigger gets its whole window, and no sample is sent twice" (seed: Int) {
  for world in model.worlds(seed) { check_events(world) }
}

fn check_events(world: model.World) {
  modeled = model.run(world)
  var expected = List<Event>()
  for number, outcome in modeled.outcomes {
    collision = world.triggers[number].collision
    if outcome.is_accepted() { expected.push(expected_event(world.parts, collision)) }
  }

  for batch_size in [1, 3, 100] {
    var events = List<Event>()
    traffic = run_in_batches(world.parts, world.depth, world.triggers, batch_size, built => {
      events.push(built)
    })

    expect events == expected
    expect traffic == Traffic {
      events: expected.size,
      samples_in_events: expected.size * world.samples_in_event(),
      samples_sent: modeled.samples_sent,
    }
  }
}

fn traffic_of(part: Part, depth: Depth, times: [(Int, Int)]) -> Traffic {
  offered = times.map(((collision, decision)) => Trigger { collision, decision })
  run([part], depth, offered, _ => {})
}

const single = Part { name: "a", links: 1, channels: 1, bits: 16, rate: 16, before: 2, after: 2 }

test "a late trigger between two others shares samples with both" {
  expect traffic_of(single, 30, [(10, 12), (16, 18), (13, 30), (13, 30)])
    == Traffic { events: 4, samples_in_events: 20, samples_sent: 11 }
}

test "a window can fill its ring, at the first tick and the last" {
  last = 1_000_000_000_000_000_000
  expect traffic_of(single, 5, [(0, 2), (1, 3), (last - 2, last)])
    == Traffic { events: 3, samples_in_events: 15, samples_sent: 11 }
}

test "a window that's longer than the rings gives no events" {
  expect traffic_of(Part { ..single, before: 100_000_000 }, 5, [(0, 2)])
    == Traffic { events: 0, samples_in_events: 0, samples_sent: 0 }
}

// Builds one event from two links. If they're crossed, each delivers the other's samples on time.
fn build_one(are_crossed: Bool) -> List<Event> {
  parts = [Part { ..single, links: 2 }]
  var decider = Gate.new(parts, 30), builder = Builder.new(parts, 30)
  trigger = Trigger { collision: 10, decision: 12 }
  :accepted(order) = decider.decide(trigger) else return []
  if are_crossed { builder.lanes.swap(0, 1) }
  builder.build(parts, [order], proof_only([]))
  builder.events
}

test "the builder checks each event, and panics if it has the wrong samples" {
  expect build_one(are_crossed: false) == [expected_event([Part { ..single, links: 2 }], 10)]
  sim.allow_panics(1)
  expect tasks.isolated(() => build_one(are_crossed: true)) fails _
}
