# urn
A Stet package: an urn that draws items in exact proportion to their integer weights.
