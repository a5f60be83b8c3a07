// Tables and setups for the other tests.
import ./catalog { Catalog }
import ./setup { Setup }

// The sensitive range burns out if light reaches it unfiltered, and the filter wheel is clear for a
// moment as it passes `gap`.
pub const light_meter = """
  setting range 200 high low
  setting filter 1000 clear dark gap
  setting shutter 50 closed open
  setting units 10 lux watts
  forbid range=low filter=clear shutter=open
  forbid filter=gap shutter=open
  """

pub fn catalog_of(text: Str) -> Catalog {
  var built = Catalog()
  for line in text.lines() {
    built.add_line(line) catch e { panic("not a table: {e.reason}") }
  }

  built
}

pub fn setup_of(text: Str) -> Setup { setup.parse(text.words().list()) else panic("not a setup") }
