// Oil changes, plug cleanings and new filters.

import ./helpers { flown }
import ./model/counts { Whereabouts }
import ./model/design { Design }
import ./model/report { FilterReport, PlugReport }
import ./model/samples { cruise, idle, ring, sure_filter, sure_plug }
import ./model/traps { Filter }

test "after an oil change the damage remains, and the sludge dirties the new oil" {
  var gearbox = flown(ring(), [cruise(600), idle(1)])
  damage_mm2 = gearbox.report().parts[0].damage_mm2
  afloat = gearbox.particles().count(particle => particle.state is :suspended(_))
  gearbox.change_oil()
  expect not gearbox.particles().any(particle => particle.state is :suspended(_))

  gearbox.fly([idle(600)])
  expect gearbox.particles().any(particle => particle.state is :suspended(_))
  expect afloat > 0 and gearbox.particles().count(particle => particle.state is :drained) == afloat
  expect gearbox.report().parts[0].damage_mm2 == damage_mm2
}

test "a warning outlasts an oil change, ends when the plug is cleaned, and comes back" {
  var gearbox = flown(Design { ..ring(), plugs: [sure_plug(0)] }, [cruise(100), idle(600)])
  gearbox.change_oil()
  before = gearbox.report().plugs[0]
  expect before.is_warning

  gearbox.clean_plug(0)
  expect gearbox.report().plugs[0] == PlugReport { ..before, is_warning: false, caught: [] }
  expect gearbox.report().parts[0].shed == Whereabouts { drained: 31 }

  gearbox.fly([cruise(100)])
  expect gearbox.report().plugs[0].warning_times is [first, second] and first < 100 and second > 700
}

test "a new filter catches again" {
  filter = Filter { ..sure_filter(0), capacity_mm2: 0.3 }
  var gearbox = flown(Design { ..ring(), filters: [filter] }, [cruise(100)])
  gearbox.replace_filter(0)
  expect gearbox.report().filters == [FilterReport { load_mm2: 0.0, bypassed_at: none, caught: [] }]

  gearbox.fly([cruise(100)])
  expect gearbox.report().parts[0].shed is Whereabouts { in_filters: 10, drained: 10, .. }
}
