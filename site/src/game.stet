// Where the truck is, and what's going on there.
import ./rules/frame { Frame }
import ./rules/road { Layout }
import ./rules/score { Landings }
import ./worksite { Worksite }

pub type Phase = painting | rising(Landings) | reviewing(Landings)

pub var phase = Phase.painting
pub var frame = Frame(1280, 800)
pub var site = Worksite(Layout { shape: :straight })

pub live is_painting = @phase is :painting

pub fn enter(phase: Phase) { @phase = phase }

pub fn resize(width: Int, height: Int) {
  @frame = Frame(width.clamp(0, 100_000), height.clamp(0, 100_000))
}
