// Which part of the board is in its frame.
import extra/gestures { Placement }
import ./rules/layout { Area }

pub const least_scale = 0.15
pub const most_scale = 2.0

const margin = 28.0

pub data Frame { width: F64, height: F64 }

// Puts all of `content` in the middle of the frame, at no more than its real size.
pub fn fitting(content: Area, frame: Frame) -> Placement {
  across = (frame.width - 2.0 * margin) / content.width
  down = (frame.height - 2.0 * margin) / content.height
  scale = min(across, down).clamp(least_scale, 1.0)
  Placement {
    x: (frame.width - content.width * scale) / 2.0 - content.x * scale,
    y: (frame.height - content.height * scale) / 2.0 - content.y * scale,
    scale,
  }
}

// Slides the board no further than it takes to bring `area` into the frame.
pub fn revealing(place: Placement, area: Area, frame: Frame) -> Placement {
  Placement {
    ..place,
    x: slide(place.x, area.x * place.scale, area.width * place.scale, frame.width),
    y: slide(place.y, area.y * place.scale, area.height * place.scale, frame.height),
  }
}

fn slide(offset: F64, start: F64, length: F64, room: F64) -> F64 {
  if offset + start < 0.0 { return margin - start }
  if offset + start + length > room { room - margin - length - start } else { offset }
}

expect [-50.0, 0.0, 250.0].map(start => slide(10.0, start, 100.0, 300.0)) == [78.0, 10.0, -78.0]

expect fitting(
  Area { x: 100.0, y: 0.0, width: 800.0, height: 100.0 },
  Frame { width: 456.0, height: 250.0 },
) == Placement { x: -22.0, y: 100.0, scale: 0.5 }
