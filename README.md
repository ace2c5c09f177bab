# A Welsh paper's growing index

An HTTP service that publishes a community paper's cumulative index.
