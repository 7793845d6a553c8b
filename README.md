# Prepaid Data Quota Slicer

An HTTP service on Postgres that grants prepaid data to mobile sessions in slices. SPEC.md describes it.
