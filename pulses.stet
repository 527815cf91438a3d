// Decodes infrared remote controls from the lengths of their pulses and gaps.

pub module

import ./protocol

pub type Protocol = protocol.Protocol
pub type Coding = protocol.Coding
pub type Direction = protocol.Direction
pub type BitOrder = protocol.BitOrder
pub type BitCount = protocol.BitCount
pub type Length = protocol.Length
pub type Percent = protocol.Percent
