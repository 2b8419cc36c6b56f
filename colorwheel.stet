// Simulates a projector that shows one color at a time, with mirrors that are either on or off.

pub module

import ./console/color
import ./console/eye
import ./console/frame
import ./console/motion
import ./console/pass
import ./console/picture
import ./console/planes
import ./console/scene
import ./console/schedule
import ./console/wheel

pub type Depth = planes.Depth
pub type Bit = planes.Bit

pub type Color = color.Color
pub type Rgb = color.Rgb
pub type Side = picture.Side
pub type Picture = picture.Picture
pub type WrongSize = picture.WrongSize

pub type Ticks = wheel.Ticks
pub type Segment = wheel.Segment
pub type Window = wheel.Window
pub type Wheel = wheel.Wheel
pub type WheelError = wheel.WheelError

pub type Flash = pass.Flash
pub type Pass = pass.Pass
pub type Schedule = schedule.Schedule
pub type NoTime = schedule.NoTime
pub type DimError = schedule.DimError

pub type Velocity = motion.Velocity
pub type Sprite = scene.Sprite
pub type Scene = scene.Scene

pub type SpriteMotion = frame.SpriteMotion
pub type Frame = frame.Frame

pub type Eye = eye.Eye
pub type Exposure = eye.Exposure
