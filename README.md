# dutylog

A driver's duty recorder for Linux, which survives power cuts and a wrong clock.
