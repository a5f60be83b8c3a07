import ./fixtures { catalog_of, light_meter, setup_of }

fn verdict(text: Str) -> Text {
  meter = catalog_of(light_meter)
  var wanted = setup_of(text)
  meter.fill_defaults(edit wanted)
  meter.problem(wanted)?.describe() else setup.format("fine", wanted)
}

expect verdict("") == "fine range=high filter=clear shutter=closed units=lux"
expect verdict("shutter=open") == "fine shutter=open range=high filter=clear units=lux"
expect verdict("shutter=open range=low") == "forbidden range=low filter=clear shutter=open"
expect verdict("shutter=open filter=gap") == "forbidden filter=gap shutter=open"
expect verdict("range=huge") == "unknown-value range=huge"
expect verdict("rnage=low") == "unknown-setting rnage"
expect catalog_of(light_meter).problem(setup_of("range=low")) == :missing_setting("filter")

expect catalog_of(light_meter).lines() == light_meter.lines().map(line => "{line}")

test "a faulty line is refused, with the reason" {
  (line, reason) = each([
    ("setting gain 5", "bad-line"),
    ("setting gain 5 a=b", "bad-line"),
    ("setting range 5 low", "repeated-setting range"),
    ("setting gain 5 1 10 1", "repeated-value gain"),
    ("setting gain -5 1", "bad-change-time gain"),
    ("setting gain 86400001 1", "bad-change-time gain"),
    ("setting gain 99999999999999999999 1", "bad-change-time gain"),
    ("forbid", "bad-line"),
    ("forbid range=low range=high", "bad-line"),
    ("forbid range=lo shutter=open", "unknown-value range=lo"),
    ("forbid gain=1", "unknown-setting gain"),
    ("measure", "bad-line"),
  ])
  var meter = catalog_of(light_meter)
  expect meter.add_line(line) fails e and e.reason == reason
}

test "a table has at most 64 settings" {
  var full = catalog_of(List.filled_by(64, i => "setting s{i} 0 on").join("\n"))
  expect full.add_line("setting another 0 on") fails e and e.reason == "too-many-settings"
}
