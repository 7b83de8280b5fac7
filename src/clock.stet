// The day passes in turns of ten minutes, and a curtain rises on each hour from noon.
import ./plot { Scene }

pub const turns_per_hour = 6

// Times count the turns since 11:00.
pub const opening = 3
pub const closing = turns_per_hour * Scene.all.size

pub type Time = Int where opening <= it <= closing

pub fn curtain(scene: Scene) -> Time { turns_per_hour * (Int(scene) + 1) }

// Returns the first scene whose curtain is still to rise.
pub fn next_scene(now: Time) -> Scene? {
  claim (result is none) == (now == closing)
  claim if result is some(scene) { now < curtain(scene) <= now + turns_per_hour }

  Scene.all.get(now / turns_per_hour)
}

// Returns the time on a twelve-hour clock, as in "1:20".
pub fn show(time: Int) -> Text {
  hour = (10 + time / turns_per_hour) % 12 + 1
  "{hour}:{time % turns_per_hour}0"
}
