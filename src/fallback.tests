import ./fixtures { catalog_of, channel_names, channel_settings, channels_at, setup_of }

// The shutter can only close once each of four stages is back in, and they move in order. The
// channels are tied to them by rules that add nothing, and are too many to search.
test "the way back is retraced where a search for one gives up" {
  set_time_limit(120s)
  all_on = channels_at(58, "on")
  rules = catalog_of("""
    {channel_settings(58, 1)}
    setting shutter 10 closed open
    {["w", "x", "y", "z"].map(name => "setting {name} 10 out in").join("\n")}
    forbid shutter=closed w=out
    forbid w=in x=out
    forbid x=in y=out
    forbid y=in z=out
    forbid shutter=closed w=out {all_on}
    forbid shutter=closed w=out {channels_at(58, "off")}
    """)

  var position = setup_of("w=in x=in y=in z=in {all_on}"), trail = Trail()
  rules.fill_defaults(edit position)
  for setting, value in setup_of("shutter=open w=out x=out y=out z=out") {
    trail.note_accepted(Choice { setting, value }, position[setting])
    position[setting] = value
  }

  goals = home_values(rules, position, trail)
  expect route.plan_to_any(rules, position, goals, []) fails :too_hard

  // It may give way after any change, and then goes on from there.
  for setting, value in setup_of("z=in y=in x=in w=in shutter=closed") {
    expect not is_finished(rules, position, trail)
    step = Choice { setting, value }
    expect next_steps(rules, position, trail).first() == step
    trail.note_accepted(step, position[setting])
    position[setting] = value
  }

  expect next_steps(rules, position, trail)
    == channel_names(58).map(setting => Choice { setting, value: "off" })
}
