// Decodes infrared remote controls from the lengths of their pulses and gaps.

pub module
