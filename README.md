# Sewer Robot Call Book

An HTTP service that traces overflow complaints down the pipe map to a likely shared blockage, and
books a sewer cleaning robot to clear it.
