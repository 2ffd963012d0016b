# Storm Repair Material Closeout

An HTTP service, on Postgres, that matches the materials issued to visiting line crews against the poles that they rebuilt.
