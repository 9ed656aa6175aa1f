# A budget for interruptions
A call screener that spends a sales representative's few daily interruptions on the callers who are worth most. SPEC.md describes it.
