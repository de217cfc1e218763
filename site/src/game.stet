// The state of play.
import ./rules/frame { Frame }
import ./rules/road { Layout }
import ./worksite { Worksite }

pub var frame = Frame(1280, 800)
pub var site = Worksite(Layout { shape: :straight })

pub fn resize(width: Int, height: Int) {
  @frame = Frame(width.clamp(0, 100_000), height.clamp(0, 100_000))
}
