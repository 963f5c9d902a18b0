# stitch

Combines the results of running a function over overlapping windows of a long list.
