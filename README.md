# Supported Configurations Table

An HTTP service that turns private test results into a short public table of supported combinations of host, guest system and product version. SPEC.md describes it.
