# Station Record Homogenizer

A command that finds artificial jumps in monthly temperature records, and adjusts for them.
