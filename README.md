# The Sinkhole Garden
A shared garden at the bottom of a deep shaft, played a line at a time over TCP.
