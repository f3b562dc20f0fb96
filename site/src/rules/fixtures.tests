import time { Date }
import ./route { Reader, ReaderId, Route, StopId }

pub const ford = StopId(1)
pub const mill = StopId(2)
pub const ridge = StopId(3)
pub const lake = StopId(4)

pub const ann = ReaderId(1)
pub const bo = ReaderId(2)
pub const cy = ReaderId(3)
pub const di = ReaderId(4)
pub const ed = ReaderId(5)

pub fn january(day: Int) -> Date { Date.of(2027, 1, day) else panic("January has that day") }

// Ford, Mill and Ridge are today, and Lake is next week. Ann lives at Ford and Ed at Ridge. Bo, Cy
// and Di live at Mill, and their alternates are Ridge, Ford and Lake.
pub fn valley() -> Route {
  var roads = Route(january(8))
  for (name, day) in [("Ford", 8), ("Mill", 8), ("Ridge", 8), ("Lake", 15)] {
    _ = roads.add_stop(name, "", january(day))
  }

  roads.put_reader(ann, Reader { name: "Ann", home: ford })
  roads.put_reader(bo, Reader { name: "Bo", home: mill, alternate: ridge })
  roads.put_reader(cy, Reader { name: "Cy", home: mill, alternate: ford })
  roads.put_reader(di, Reader { name: "Di", home: mill, alternate: lake })
  roads.put_reader(ed, Reader { name: "Ed", home: ridge })
  roads
}
