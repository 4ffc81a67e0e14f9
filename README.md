# Protected tree consent register

An HTTP service on Postgres that handles consent to prune protected trees. SPEC.md describes it.
