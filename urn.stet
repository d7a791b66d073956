// An urn that draws items in exact proportion to their integer weights.

pub module
