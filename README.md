# Shrinking Warning Allowance

An HTTP service that lets an old codebase keep its compiler warnings while it refuses new ones.
