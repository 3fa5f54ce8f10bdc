# Dictionaries on Call

`oncall` starts memory-hungry dictionary programs when they're first needed, and retires idle ones
without dropping a lookup.
