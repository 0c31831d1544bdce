// What the tests of several modules set up in the same way. The plain model is in model.tests.
import tasks
import ./board { Board }
import ./routes { Routes }
import ./search { Guide }
import ./tables { Grouping, Tables }

// `effort` is for the routes. A guide only borrows its parts, so it can't be returned.
pub fn with_guide(board: Board, groups: Grouping, effort: Size, use: fn(Guide)) {
  (allowed, built) = (Routes.new(board, effort), Tables.new(board, groups))
  use(Guide.new(board, allowed, built))
}

// The runtime stops a call that holds more than it's allowed, and a test counts that as a panic.
pub fn fits_in<R: Owned + Copy>(memory: Int, work: fn() -> R) -> Bool {
  _ = tasks.isolated(limits: tasks.Limits { memory }, work) catch tasks.StopReport(_) {
    return false
  }

  true
}

// The runtime counts memory in blocks, and a little of it doesn't grow with the groups or the list.
pub const leeway = 384 << 10
