# retarget

A Stet package that adjusts a whole-number difficulty, so that randomly timed events keep a target pace.
