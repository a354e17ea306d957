# Drain Callback Report

An HTTP service on Postgres that decides which emergency drain visits were repeats of a failed fix,
and compares crews fairly given the kinds of blockage they faced.
