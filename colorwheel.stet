// Simulates a projector that shows one color at a time, with mirrors that are either on or off.

pub module

import ./console/color
import ./console/wheel

pub type Color = color.Color

pub type Ticks = wheel.Ticks
pub type Segment = wheel.Segment
pub type Window = wheel.Window
pub type Wheel = wheel.Wheel
pub type WheelError = wheel.WheelError
