# Club Ground Pitch Planner

A full-screen terminal program that fits soccer pitches onto one field, and prices the turf that they wear out.
