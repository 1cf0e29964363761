# tangents

A Stet package that constructs circles touching three points, lines or circles, lines touching two circles, and taut belts around pulleys.
