// Builds cohort retention tables from activity events.

pub module
