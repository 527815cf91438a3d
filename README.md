# pulses
A package that decodes infrared remote controls from the lengths of their pulses and gaps.
