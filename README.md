# An Instrument for Everyone

A relay that lets several scripts each believe they own one laboratory instrument.
