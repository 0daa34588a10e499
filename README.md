# cohorts

A Stet package that builds cohort retention tables from activity events.
