# Continuing Education Renewal Office

An HTTP service on Postgres, where reviewers credit professionals' course hours toward the renewal
of their certificates.
