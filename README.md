# Client Site Template Rollout

An HTTP service that merges a new standard configuration into customized client sites.
