// Plans pallets across a convoy's refrigerated trailers.

pub module
