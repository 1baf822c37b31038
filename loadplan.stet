// Plans pallets across a convoy's refrigerated trailers.

pub module

// A panic would end the dispatcher's program.
must not panic

import ./src/axles
import ./src/floor
